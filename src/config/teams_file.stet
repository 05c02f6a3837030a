// Reads teams.txt.
import ../layer { Layer }
import ../view { Overrides }
import ./lines { BadLine, Mistake, for_each_line, lines_of, lines_under, split_sections }
import ./records { add_record, has_records_of }

pub fn parse_teams(contents: [u8]) -> Map<Text, Overrides> fails Mistake {
  claim if succeeds {
    every team: Text { is_team_read(result, lines_of(contents), team) }
  }

  lines = lines_of(contents)
  var teams = Map<Text, Overrides>()
  sections = split_sections(lines) catch bad { fail bad.in_file(:teams) }
  for owner, section in sections {
    invariant every team: Text { _rest.has(team) or is_team_read(teams, lines, team) }

    layer = parse_team(section.lines) catch bad { fail bad.in_file(:teams, section.start) }
    teams[owner] = Overrides { owner, layer }
  }

  teams
}

fn parse_team(lines: [[u8]]) -> Layer fails BadLine {
  claim if succeeds { has_records_of(result, lines, []) }

  var layer = Layer.new()
  for_each_line(lines, (index, line) => {
    invariant has_records_of(layer, lines[..index], [])

    add_record(edit layer, line)
  })

  layer
}

// The team has the layer that its own lines give.
pub spec fn is_team_read(teams: Map<Text, Overrides>, lines: [[u8]], team: Text) -> Bool {
  own = lines_under(lines, team) else return not teams.has(team)
  parse_team(own) returns layer and has_layer(teams, team, layer)
}

pub spec fn has_layer(by_owner: Map<Text, Overrides>, owner: Text, layer: Layer) -> Bool {
  by_owner.get(owner) is some(found) and found.owner == owner and identical(found.layer, layer)
}
