import ./shared_file { parse_shared }

const preview_line = "$preview p.acme A 10.0.0.9"

test "every line of the branch list is a branch, even if it isn't UTF-8" {
  listed = concat(["\u{FEFF}main\r\n\n  #12-fix\ncafé\ncaf", [0xE9]])
  expect parse_branches(listed, parse_shared(preview_line))
    == ["main", "#12-fix", "café", `caf\xe9`]
}

// What editors and shells put in a list, and a byte that isn't UTF-8 with its escape.
const list_pieces: List<List<u8>> = [
  [],
  ['a'],
  [' '],
  ['\r'],
  [0],
  [0xEF, 0xBB, 0xBF],
  [0xE9],
  ['\\', 'x', 'e', '9'],
]

fn lines_of_pieces() -> List<List<u8>> {
  list_pieces.flat_map(first => list_pieces.map(second => first + second))
}

// Returns none if the list is a mistake.
fn branches_in(lines: [List<u8>]) -> List<Text>? {
  common = parse_shared(preview_line) catch _ { panic("the preview line is valid") }
  parse_branches(lines.join(['\n']), common) catch _ { return none }
}

test "a line is the same branch, whatever is added before or after it" {
  for first in lines_of_pieces() {
    for second in lines_of_pieces() {
      both = branches_in([first, second]) else continue
      expect both == (branches_in([first]) else []) + (branches_in([second]) else [])
    }
  }
}

test "two lines are one branch only if they're the same, apart from the blanks around them" {
  for first in lines_of_pieces() {
    for second in lines_of_pieces() {
      // The file's own byte-order mark is left out, by starting with a blank line.
      if branches_in([[], first, second]) is some([one, other]) {
        expect (one == other) == (first.trim() == second.trim())
      }
    }
  }
}

test "branches need a preview zone, and names that can be saved" {
  expect parse_branches("\n", parse_shared("")) == []
  expect parse_branches("\nmain", parse_shared("")) fails Mistake { line_number: 2, .. }
  expect parse_branches("x".repeat(8001), parse_shared(preview_line)) fails Mistake {
    line_number: 1,
    ..,
  }
}
