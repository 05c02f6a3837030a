// Reads the text of the configuration files. README.md gives their format.
part config_rules

import addr { Addr }
import ./config/lines {
  BadLine, Mistake, Problem, Section, for_each_line, has_good_headings, is_blank_or_comment,
  lines_of, lines_under, split_sections,
}
import ./config/person { address_on, is_address_line, kind_of, parse_person, team_in }
import ./config/shared_file { parse_shared }
import ./config/teams_file { has_layer, is_team_read, parse_teams }
import ./directory { Developer, Directory }
import ./files { Contents, File }
import ./view { Overrides }

// The result has no preview names yet.
pub fn parse(files: Contents) -> Directory fails Mistake {
  claim never panics
  claim terminates
  claim if succeeds {
    parse_shared(files.shared) returns parsed
      and identical(result.common, parsed)
      and has_overrides_of(result, lines_of(files.teams), lines_of(files.people))
  }

  // No other mistake under a developer's heading refuses the load.
  claim succeeds
    == (parse_shared(files.shared) succeeds
      and parse_teams(files.teams) succeeds
      and has_clear_owners(lines_of(files.people)))

  common = parse_shared(files.shared) catch bad { fail bad.in_file(:shared) }
  teams = parse_teams(files.teams)
  People { personal, mistakes, developers } = parse_people(files.people, teams)
  Directory { common, teams, personal, mistakes, developers }
}

data People {
  personal: Map<Text, Overrides>,
  mistakes: Map<Text, Mistake>,
  developers: Map<Addr, Frozen<Developer>>,
}

// This only fails if it's unclear whose a line or an address is.
fn parse_people(contents: [u8], teams: Map<Text, Overrides>) -> People fails Mistake {
  claim succeeds == has_clear_owners(lines_of(contents))
  claim if succeeds { are_people_read(result, teams, lines_of(contents)) }

  spec lines = lines_of(contents)
  sections = split_sections(lines_of(contents)) catch bad { fail bad.in_file(:people) }
  prove every owner: Text {
    every address: Addr {
      lists(lines, owner, address)
        == (sections.get(owner) is some(section) and gives(section.lines, address))
    }
  }

  developers = list_developers(sections)
  prove has_clear_owners(lines)
  prove every owner: Text { has_own_addresses(developers, lines, owner) }
  prove every address, developer in developers { is_listed(lines, address, developer) }

  var personal = Map<Text, Overrides>(), mistakes = Map<Text, Mistake>()
  for owner, section in sections {
    invariant every other: Text {
      if _rest.has(other) {
        not mistakes.has(other)
      } else {
        is_person_read(personal, mistakes, teams, lines, other)
      }
    }

    layer = parse_person(section.lines, has_team(teams, team_in(section.lines))) catch bad {
      mistakes[owner] = bad.in_file(:people, section.start)
      continue
    }

    personal[owner] = Overrides { owner, layer }
  }

  People { personal, mistakes, developers }
}

fn list_developers(sections: Map<Text, Section>) -> Map<Addr, Frozen<Developer>> fails Mistake {
  claim if succeeds {
    every owner, section in sections { is_assigned(result, owner, section.lines) }
  }

  claim if succeeds {
    every address, developer in result { is_from(sections, address, developer) }
  }

  claim if fails {
    any owner, section in sections {
      not are_addresses_together(section.lines) or any other, theirs in sections {
        other != owner and any address: Addr {
          gives(section.lines, address) and gives(theirs.lines, address)
        }
      }
    }
  }

  var developers = Map<Addr, Frozen<Developer>>()
  for owner, section in sections {
    invariant every other, done in sections {
      _rest.has(other) or is_assigned(developers, other, done.lines)
    }

    invariant every address, listed in developers {
      is_from(sections, address, listed) and not _rest.has(listed.name)
    }

    developer = Frozen.of(Developer { name: owner, team: team_in(section.lines) })
    {
      check_addresses_are_together(section.lines)
      assign_addresses(edit developers, addresses_in(section.lines), developer)
    } catch bad {
      fail bad.in_file(:people, section.start)
    }
  }

  developers
}

fn has_team(teams: Map<Text, Overrides>, team: Str?) -> Bool {
  team is some(name) and teams.has(name)
}

// Addresses that are apart may be those of two developers, who mustn't share their overrides.
fn check_addresses_are_together(lines: [[u8]]) fails BadLine {
  claim succeeds == are_addresses_together(lines)

  var has_begun = false, has_ended = false
  for index, line in lines {
    // An address line can only break this once the run of them has ended.
    invariant are_addresses_together(lines[..index])
    invariant has_begun == any first in 0..index { is_address_line(lines[first]) }
    invariant has_ended == any other in 0..index {
      not (is_address_line(lines[other]) or is_blank_or_comment(lines[other]))
        and any first in 0..other { is_address_line(lines[first]) }
    }

    if kind_of(line) is :address(_) {
      if has_ended {
        fail BadLine {
          index,
          reason: "this $address is apart from the one above, so a heading may be missing",
        }
      }

      has_begun = true
    } else if has_begun and not is_blank_or_comment(line) {
      has_ended = true
    }
  }
}

// Fails if one of them is already another developer's.
fn assign_addresses(
  edit developers: Map<Addr, Frozen<Developer>>,
  addresses: Map<Addr, AddressListing>,
  developer: Frozen<Developer>,
) fails BadLine {
  claim if fails {
    any address, _ in addresses { (old developers).has(address) }
  }

  claim if succeeds {
    every address: Addr {
      if addresses.has(address) {
        developers.get(address) == developer and not (old developers).has(address)
      } else {
        developers.get(address) == (old developers).get(address)
      }
    }
  }

  for address, listing in addresses {
    if developers.get(address) is some(other) {
      fail BadLine {
        index: listing.index,
        reason: "{listing.word} already belongs to {other.name}",
      }
    }

    developers[address] = developer
  }
}

// Where and how a section lists an address, for the mistake if another section has it too.
data AddressListing { index: Size, word: Text }

// Each address that can be read, whatever mistakes are around it.
fn addresses_in(lines: [[u8]]) -> Map<Addr, AddressListing> {
  claim has_addresses_of(result, lines)

  var addresses = Map<Addr, AddressListing>()
  for index, line in lines {
    invariant has_addresses_of(addresses, lines[..index])

    if kind_of(line) is :address(given) and given.address() is some(address) {
      listing = AddressListing { index, word: given.word.utf8_lossy() }
      _ = addresses.get_or_insert(address.unmapped(), listing)
    }
  }

  addresses
}
