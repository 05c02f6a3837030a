// Reads the text of the configuration files, with the modules in config/. README.md gives their
// format. Only claims use the spec functions there, which say what it means to read rightly.
import addr { Addr }
import ./config/lines { Mistake, lines_of, lines_under }
import ./config/people_file { People, are_people_read, has_clear_owners, is_listed, parse_people }
import ./config/shared_file { parse_shared }
import ./config/teams_file { is_team_read, parse_teams }
import ./directory { Developer, Directory }
import ./files { Contents }
import ./view { Common }

// The result has no preview names yet, since branches.txt is read separately.
pub fn parse(files: Contents) -> Directory fails Mistake {
  claim never panics
  claim terminates
  claim if succeeds {
    parse_shared(files.shared) returns parsed
      and identical(result.common, parsed)
      and has_overrides_of(result, lines_of(files.teams), lines_of(files.people))
  }

  // No other mistake under a developer's heading refuses the load.
  claim succeeds
    == (parse_shared(files.shared) succeeds
      and parse_teams(files.teams) succeeds
      and has_clear_owners(lines_of(files.people)))

  common = parse_shared(files.shared) catch bad { fail bad.in_file(:shared) }
  teams = parse_teams(files.teams)
  People { personal, mistakes, developers } = parse_people(files.people, teams)
  Directory { common, teams, personal, mistakes, developers }
}

pub spec fn has_overrides_of(directory: Directory, teams: [[u8]], people: [[u8]]) -> Bool {
  are_people_read(people_in(directory), directory.teams, people)
    and every team: Text { is_team_read(directory.teams, teams, team) }
}

spec fn people_in(directory: Directory) -> People {
  People {
    personal: directory.personal,
    mistakes: directory.mistakes,
    developers: directory.developers,
  }
}

pub proof fn same_lines_give_same_person(
  was: Directory,
  before: [u8],
  now: Directory,
  after: [u8],
  address: Addr,
  developer: Developer,
) {
  require are_people_read(people_in(was), was.teams, lines_of(before))
  require are_people_read(people_in(now), now.teams, lines_of(after))
  require was.developers.get(address) == developer
  require lines_under(lines_of(before), developer.name)
    == lines_under(lines_of(after), developer.name)
  require if developer.team is some(team) { now.teams.has(team) == was.teams.has(team) }

  claim now.developers.get(address) == developer
  claim now.mistakes.get(developer.name)?.reason == was.mistakes.get(developer.name)?.reason
  claim if not was.mistakes.has(developer.name) {
    identical(now.personal.get(developer.name), was.personal.get(developer.name))
  }

  prove is_listed(lines_of(before), address, developer)
  prove now.developers.get(address) is some(found)
    and found.name == developer.name
    and is_listed(lines_of(after), address, found)
}

pub proof fn same_lines_give_same_team(
  was: Directory,
  before: [u8],
  now: Directory,
  after: [u8],
  team: Text,
) {
  require is_team_read(was.teams, lines_of(before), team)
    and is_team_read(now.teams, lines_of(after), team)
  require lines_under(lines_of(before), team) == lines_under(lines_of(after), team)

  claim identical(now.teams.get(team), was.teams.get(team))
}

// What was read of teams.txt and people.txt holds beside any shared records and previews.
pub proof fn overrides_ignore_common(files: Contents, common: Common) {
  require parse(files) succeeds

  spec swapped = Directory { ..parse(files), common }
  claim has_overrides_of(swapped, lines_of(files.teams), lines_of(files.people))
}
