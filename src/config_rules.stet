// What it means for the files to have been read rightly. Only claims use this.
part of config

pub spec fn has_overrides_of(directory: Directory, teams: [[u8]], people: [[u8]]) -> Bool {
  are_people_read(people_in(directory), directory.teams, people)
    and every team: Text { is_team_read(directory.teams, teams, team) }
}

// It's clear whose each line and each address is, whatever else is wrong with them.
spec fn has_clear_owners(lines: [[u8]]) -> Bool {
  has_good_headings(lines)
    and (every owner: Text {
      if lines_under(lines, owner) is some(own) { are_addresses_together(own) }
    })
    and every address: Addr {
      every one: Text {
        every other: Text {
          if lists(lines, one, address) and lists(lines, other, address) { one == other }
        }
      }
    }
}

spec fn are_addresses_together(lines: [[u8]]) -> Bool {
  every last in 0..lines.size {
    every between in 0..last {
      every first in 0..between {
        if is_address_line(lines[first]) and is_address_line(lines[last]) {
          is_address_line(lines[between]) or is_blank_or_comment(lines[between])
        }
      }
    }
  }
}

// Each developer has the layer or the mistake, the team and the addresses that their own lines
// give.
spec fn are_people_read(people: People, teams: Map<Text, Overrides>, lines: [[u8]]) -> Bool {
  (every owner: Text {
    is_person_read(people.personal, people.mistakes, teams, lines, owner)
      and has_own_addresses(people.developers, lines, owner)
  }) and every address, developer in people.developers { is_listed(lines, address, developer) }
}

spec fn people_in(directory: Directory) -> People {
  People {
    personal: directory.personal,
    mistakes: directory.mistakes,
    developers: directory.developers,
  }
}

spec fn is_person_read(
  personal: Map<Text, Overrides>,
  mistakes: Map<Text, Mistake>,
  teams: Map<Text, Overrides>,
  lines: [[u8]],
  owner: Text,
) -> Bool {
  own = lines_under(lines, owner) else return true
  is_team_known = team_in(own) is some(team) and teams.has(team)
  if mistakes.get(owner) is some(mistake) {
    parse_person(own, is_team_known) fails bad and bad.reason == mistake.reason
  } else {
    parse_person(own, is_team_known) returns layer and has_layer(personal, owner, layer)
  }
}

spec fn has_own_addresses(
  developers: Map<Addr, Frozen<Developer>>,
  lines: [[u8]],
  owner: Text,
) -> Bool {
  every address: Addr {
    if lists(lines, owner, address) { developers.get(address)?.name == owner }
  }
}

spec fn is_listed(lines: [[u8]], address: Addr, developer: Developer) -> Bool {
  lists(lines, developer.name, address)
    and lines_under(lines, developer.name) is some(own)
    and developer.team == team_in(own)
}

// A line under the owner's heading gives this address.
pub spec fn lists(lines: [[u8]], owner: Text, address: Addr) -> Bool {
  lines_under(lines, owner) is some(own) and gives(own, address)
}

spec fn gives(lines: [[u8]], address: Addr) -> Bool {
  any line in lines { address_on(line) == address }
}

spec fn is_assigned(developers: Map<Addr, Frozen<Developer>>, owner: Text, own: [[u8]]) -> Bool {
  are_addresses_together(own) and every address: Addr {
    if gives(own, address) { developers.get(address)?.name == owner }
  }
}

spec fn is_from(sections: Map<Text, Section>, address: Addr, developer: Developer) -> Bool {
  sections.get(developer.name) is some(section)
    and gives(section.lines, address)
    and developer.team == team_in(section.lines)
}

spec fn has_addresses_of(addresses: Map<Addr, AddressListing>, lines: [[u8]]) -> Bool {
  every address: Addr { addresses.has(address) == gives(lines, address) }
}

pub proof fn same_lines_give_same_person(
  was: Directory,
  before: [u8],
  now: Directory,
  after: [u8],
  address: Addr,
  developer: Developer,
) {
  require are_people_read(people_in(was), was.teams, lines_of(before))
  require are_people_read(people_in(now), now.teams, lines_of(after))
  require was.developers.get(address) == developer
  require lines_under(lines_of(before), developer.name)
    == lines_under(lines_of(after), developer.name)
  require if developer.team is some(team) { now.teams.has(team) == was.teams.has(team) }

  claim now.developers.get(address) == developer
  claim now.mistakes.get(developer.name)?.reason == was.mistakes.get(developer.name)?.reason
  claim if not was.mistakes.has(developer.name) {
    identical(now.personal.get(developer.name), was.personal.get(developer.name))
  }

  prove is_listed(lines_of(before), address, developer)
  prove now.developers.get(address) is some(found)
    and found.name == developer.name
    and is_listed(lines_of(after), address, found)
}

pub proof fn same_lines_give_same_team(
  was: Directory,
  before: [u8],
  now: Directory,
  after: [u8],
  team: Text,
) {
  require is_team_read(was.teams, lines_of(before), team)
    and is_team_read(now.teams, lines_of(after), team)
  require lines_under(lines_of(before), team) == lines_under(lines_of(after), team)

  claim identical(now.teams.get(team), was.teams.get(team))
}
