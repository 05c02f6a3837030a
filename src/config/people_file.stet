// Reads people.txt, where a mistake under a developer's heading is theirs alone.
import addr { Addr }
import ../directory { Developer }
import ../view { Overrides }
import ./addresses { are_addresses_together, gives, list_developers }
import ./lines { Mistake, has_good_headings, lines_of, lines_under, split_sections }
import ./person { parse_person, team_in }
import ./teams_file { has_layer }

pub data People {
  personal: Map<Text, Overrides>,
  mistakes: Map<Text, Mistake>,
  developers: Map<Addr, Frozen<Developer>>,
}

// This only fails if it's unclear whose a line or an address is.
pub fn parse_people(contents: [u8], teams: Map<Text, Overrides>) -> People fails Mistake {
  claim succeeds == has_clear_owners(lines_of(contents))
  claim if succeeds { are_people_read(result, teams, lines_of(contents)) }

  spec lines = lines_of(contents)
  sections = split_sections(lines_of(contents)) catch bad { fail bad.in_file(:people) }
  prove every owner: Text {
    every address: Addr {
      lists(lines, owner, address)
        == (sections.get(owner) is some(section) and gives(section.lines, address))
    }
  }

  developers = list_developers(sections)
  prove has_clear_owners(lines)
  prove every owner: Text { has_own_addresses(developers, lines, owner) }
  prove every address, developer in developers { is_listed(lines, address, developer) }

  var personal = Map<Text, Overrides>(), mistakes = Map<Text, Mistake>()
  for owner, section in sections {
    invariant every other: Text {
      if _rest.has(other) {
        not mistakes.has(other)
      } else {
        is_person_read(personal, mistakes, teams, lines, other)
      }
    }

    layer = parse_person(section.lines, has_team(teams, team_in(section.lines))) catch bad {
      mistakes[owner] = bad.in_file(:people, section.start)
      continue
    }

    personal[owner] = Overrides { owner, layer }
  }

  People { personal, mistakes, developers }
}

fn has_team(teams: Map<Text, Overrides>, team: Str?) -> Bool {
  team is some(name) and teams.has(name)
}

// It's clear whose each line and each address is, whatever else is wrong with them.
pub spec fn has_clear_owners(lines: [[u8]]) -> Bool {
  has_good_headings(lines)
    and (every owner: Text {
      if lines_under(lines, owner) is some(own) { are_addresses_together(own) }
    })
    and every address: Addr {
      every one: Text {
        every other: Text {
          if lists(lines, one, address) and lists(lines, other, address) { one == other }
        }
      }
    }
}

// Each developer has the layer or the mistake, the team and the addresses that their own lines
// give.
pub spec fn are_people_read(people: People, teams: Map<Text, Overrides>, lines: [[u8]]) -> Bool {
  (every owner: Text {
    is_person_read(people.personal, people.mistakes, teams, lines, owner)
      and has_own_addresses(people.developers, lines, owner)
  }) and every address, developer in people.developers { is_listed(lines, address, developer) }
}

spec fn is_person_read(
  personal: Map<Text, Overrides>,
  mistakes: Map<Text, Mistake>,
  teams: Map<Text, Overrides>,
  lines: [[u8]],
  owner: Text,
) -> Bool {
  own = lines_under(lines, owner) else return true
  is_team_known = team_in(own) is some(team) and teams.has(team)
  if mistakes.get(owner) is some(mistake) {
    parse_person(own, is_team_known) fails bad and bad.reason == mistake.reason
  } else {
    parse_person(own, is_team_known) returns layer and has_layer(personal, owner, layer)
  }
}

spec fn has_own_addresses(
  developers: Map<Addr, Frozen<Developer>>,
  lines: [[u8]],
  owner: Text,
) -> Bool {
  every address: Addr {
    if lists(lines, owner, address) { developers.get(address)?.name == owner }
  }
}

pub spec fn is_listed(lines: [[u8]], address: Addr, developer: Developer) -> Bool {
  lists(lines, developer.name, address)
    and lines_under(lines, developer.name) is some(own)
    and developer.team == team_in(own)
}

// A line under the owner's heading gives this address.
pub spec fn lists(lines: [[u8]], owner: Text, address: Addr) -> Bool {
  lines_under(lines, owner) is some(own) and gives(own, address)
}
