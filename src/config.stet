// Reads the text of the configuration files. README.md gives their format.
part config_rules

import addr { Addr }
import ./config/lines {
  BadLine, Mistake, Problem, Section, for_each_line, has_good_headings, is_blank_or_comment,
  lines_of, lines_under, split_sections,
}
import ./config/records { add_record, blanks, first_word, has_records_of }
import ./config/shared_file { parse_shared }
import ./directory { Developer, Directory }
import ./files { Contents, File }
import ./layer { Layer }
import ./view { Overrides }

// The result has no preview names yet.
pub fn parse(files: Contents) -> Directory fails Mistake {
  claim never panics
  claim terminates
  claim if succeeds {
    parse_shared(files.shared) returns parsed
      and identical(result.common, parsed)
      and has_overrides_of(result, lines_of(files.teams), lines_of(files.people))
  }

  // No other mistake under a developer's heading refuses the load.
  claim succeeds
    == (parse_shared(files.shared) succeeds
      and parse_teams(files.teams) succeeds
      and has_clear_owners(lines_of(files.people)))

  common = parse_shared(files.shared) catch bad { fail bad.in_file(:shared) }
  teams = parse_teams(files.teams)
  People { personal, mistakes, developers } = parse_people(files.people, teams)
  Directory { common, teams, personal, mistakes, developers }
}

fn parse_teams(contents: [u8]) -> Map<Text, Overrides> fails Mistake {
  claim if succeeds {
    every team: Text { is_team_read(result, lines_of(contents), team) }
  }

  lines = lines_of(contents)
  var teams = Map<Text, Overrides>()
  sections = split_sections(lines) catch bad { fail bad.in_file(:teams) }
  for owner, section in sections {
    invariant every team: Text { _rest.has(team) or is_team_read(teams, lines, team) }

    layer = parse_team(section.lines) catch bad { fail bad.in_file(:teams, section.start) }
    teams[owner] = Overrides { owner, layer }
  }

  teams
}

fn parse_team(lines: [[u8]]) -> Layer fails BadLine {
  claim if succeeds { has_records_of(result, lines, []) }

  var layer = Layer.new()
  for_each_line(lines, (index, line) => {
    invariant has_records_of(layer, lines[..index], [])

    add_record(edit layer, line)
  })

  layer
}

data People {
  personal: Map<Text, Overrides>,
  mistakes: Map<Text, Mistake>,
  developers: Map<Addr, Frozen<Developer>>,
}

// This only fails if it's unclear whose a line or an address is.
fn parse_people(contents: [u8], teams: Map<Text, Overrides>) -> People fails Mistake {
  claim succeeds == has_clear_owners(lines_of(contents))
  claim if succeeds { are_people_read(result, teams, lines_of(contents)) }

  spec lines = lines_of(contents)
  sections = split_sections(lines_of(contents)) catch bad { fail bad.in_file(:people) }
  prove every owner: Text {
    every address: Addr {
      lists(lines, owner, address)
        == (sections.get(owner) is some(section) and gives(section.lines, address))
    }
  }

  developers = list_developers(sections)
  prove has_clear_owners(lines)
  prove every owner: Text { has_own_addresses(developers, lines, owner) }
  prove every address, developer in developers { is_listed(lines, address, developer) }

  var personal = Map<Text, Overrides>(), mistakes = Map<Text, Mistake>()
  for owner, section in sections {
    invariant every other: Text {
      if _rest.has(other) {
        not mistakes.has(other)
      } else {
        is_person_read(personal, mistakes, teams, lines, other)
      }
    }

    layer = parse_person(section.lines, has_team(teams, team_in(section.lines))) catch bad {
      mistakes[owner] = bad.in_file(:people, section.start)
      continue
    }

    personal[owner] = Overrides { owner, layer }
  }

  People { personal, mistakes, developers }
}

fn list_developers(sections: Map<Text, Section>) -> Map<Addr, Frozen<Developer>> fails Mistake {
  claim if succeeds {
    every owner, section in sections { is_assigned(result, owner, section.lines) }
  }

  claim if succeeds {
    every address, developer in result { is_from(sections, address, developer) }
  }

  claim if fails {
    any owner, section in sections {
      not are_addresses_together(section.lines) or any other, theirs in sections {
        other != owner and any address: Addr {
          gives(section.lines, address) and gives(theirs.lines, address)
        }
      }
    }
  }

  var developers = Map<Addr, Frozen<Developer>>()
  for owner, section in sections {
    invariant every other, done in sections {
      _rest.has(other) or is_assigned(developers, other, done.lines)
    }

    invariant every address, listed in developers {
      is_from(sections, address, listed) and not _rest.has(listed.name)
    }

    developer = Frozen.of(Developer { name: owner, team: team_in(section.lines) })
    {
      check_addresses_are_together(section.lines)
      assign_addresses(edit developers, addresses_in(section.lines), developer)
    } catch bad {
      fail bad.in_file(:people, section.start)
    }
  }

  developers
}

fn has_team(teams: Map<Text, Overrides>, team: Str?) -> Bool {
  team is some(name) and teams.has(name)
}

// Addresses that are apart may be those of two developers, who mustn't share their overrides.
fn check_addresses_are_together(lines: [[u8]]) fails BadLine {
  claim succeeds == are_addresses_together(lines)

  var has_begun = false, has_ended = false
  for index, line in lines {
    // An address line can only break this once the run of them has ended.
    invariant are_addresses_together(lines[..index])
    invariant has_begun == any first in 0..index { is_address_line(lines[first]) }
    invariant has_ended == any other in 0..index {
      not (is_address_line(lines[other]) or is_blank_or_comment(lines[other]))
        and any first in 0..other { is_address_line(lines[first]) }
    }

    if kind_of(line) is :address(_) {
      if has_ended {
        fail BadLine {
          index,
          reason: "this $address is apart from the one above, so a heading may be missing",
        }
      }

      has_begun = true
    } else if has_begun and not is_blank_or_comment(line) {
      has_ended = true
    }
  }
}

// Fails if one of them is already another developer's.
fn assign_addresses(
  edit developers: Map<Addr, Frozen<Developer>>,
  addresses: Map<Addr, AddressListing>,
  developer: Frozen<Developer>,
) fails BadLine {
  claim if fails {
    any address, _ in addresses { (old developers).has(address) }
  }

  claim if succeeds {
    every address: Addr {
      if addresses.has(address) {
        developers.get(address) == developer and not (old developers).has(address)
      } else {
        developers.get(address) == (old developers).get(address)
      }
    }
  }

  for address, listing in addresses {
    if developers.get(address) is some(other) {
      fail BadLine {
        index: listing.index,
        reason: "{listing.word} already belongs to {other.name}",
      }
    }

    developers[address] = developer
  }
}

// Where and how a section lists an address, for the mistake if another section has it too.
data AddressListing { index: Size, word: Text }

// Each address that can be read, whatever mistakes are around it.
fn addresses_in(lines: [[u8]]) -> Map<Addr, AddressListing> {
  claim has_addresses_of(result, lines)

  var addresses = Map<Addr, AddressListing>()
  for index, line in lines {
    invariant has_addresses_of(addresses, lines[..index])

    if kind_of(line) is :address(given) and given.address() is some(address) {
      listing = AddressListing { index, word: given.word.utf8_lossy() }
      _ = addresses.get_or_insert(address.unmapped(), listing)
    }
  }

  addresses
}

// What a line under a developer's heading is.
type LineKind = address(AddressLine) | team(name: Str) | other

// `value` is all that follows `$address`, and `word` is the part that's meant as the address.
data AddressLine { value: [u8], word: [u8] }

fn AddressLine.address(self) -> Addr? { addr.parse(@word) }

const address_ends = ascii_set(" \t#")

// This works on bytes, since an address is its section's even if what follows it isn't UTF-8.
fn kind_of(line: [u8]) -> LineKind {
  claim (result is :address(_)) == is_address_line(line)
  claim address_on(line)
    == if result is :address(given) { given.address()?.unmapped() } else { none }
  claim value_of(line, "$team") == if result is :team(team) { team } else { none }
  claim if value_of(line, "$address") is some(value) {
    result is :address(given) and given.value == value.bytes
  }

  trimmed = line.trim()
  if not trimmed.starts_with("$") { return :other }  // This is nearly every line.
  (keyword, rest) = trimmed.cut_in(blanks)
  if keyword == "$address".bytes {
    value = (rest else "").trim()
    return :address(AddressLine { value, word: value.cut_in(address_ends).0 })
  }

  if line.utf8() is some(text) and first_word(text.trim()) is ("$team", team) { return :team(team) }
  :other
}

// Fails unless the line has an address, and nothing after it.
fn AddressLine.check(self) fails Problem {
  claim succeeds == (addr.parse(@value) is not none)

  if addr.parse(@value) is not none { return }
  if @address() is some(address) {
    fail Problem { reason: "nothing may follow {address} on its line, not even a comment" }
  }

  fail Problem { reason: "`{@value.utf8_lossy()}` isn't an IP address" }
}

fn team_in(lines: [[u8]]) -> Str? {
  claim result is none or any line in lines { value_of(line, "$team") == result }

  :team(team) = kind_of(try lines.first_where(line => kind_of(line) is :team(_))) else return none
  team
}

// This is given nothing but one developer's lines and whether their team exists, so nobody else's
// lines can change its layer or its first mistake.
fn parse_person(lines: [[u8]], is_team_known: Bool) -> Layer fails BadLine {
  claim if succeeds { has_records_of(result, lines, ["$address", "$team"]) }
  claim if succeeds { is_team_known or team_in(lines) is none }
  claim if succeeds { has_only_bare_addresses(lines) }
  claim if succeeds {
    every team: Text {
      (team_in(lines) == team) == any line in lines { value_of(line, "$team") == team }
    }
  }

  var layer = Layer.new(), has_seen_team = false
  for_each_line(lines, (index, line) => {
    invariant has_records_of(layer, lines[..index], ["$address", "$team"])
    invariant has_only_bare_addresses(lines[..index])
    invariant is_team_known or not has_seen_team  // So an unknown team can't get past the loop.
    invariant every earlier in lines[..index] {
      if value_of(earlier, "$team") is some(team) { has_seen_team and team_in(lines) == team }
    }

    match kind_of(lines[index]) {
      :address(given) => given.check()
      :team(team) => {
        if has_seen_team { fail Problem { reason: "a developer has only one team" } }
        if not is_team_known {
          fail Problem { reason: "{File.teams.file_name} has no [{team}]" }
        }

        has_seen_team = true
      }
      :other => add_record(edit layer, line)
    }
  })

  layer
}
