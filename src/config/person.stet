// Reads the lines under one developer's heading.
import addr { Addr }
import ../files { File }
import ../layer { Layer }
import ./lines { BadLine, Problem, for_each_line }
import ./records { add_record, blanks, first_word, has_records_of }

// This is given nothing but one developer's lines and whether their team exists, so nobody else's
// lines can change its layer or its first mistake.
pub fn parse_person(lines: [[u8]], is_team_known: Bool) -> Layer fails BadLine {
  claim if succeeds { has_records_of(result, lines, ["$address", "$team"]) }
  claim if succeeds { is_team_known or team_in(lines) is none }
  claim if succeeds { has_only_bare_addresses(lines) }
  claim if succeeds {
    every team: Text {
      (team_in(lines) == team) == any line in lines { value_of(line, "$team") == team }
    }
  }

  var layer = Layer.new(), has_seen_team = false
  for_each_line(lines, (index, line) => {
    invariant has_records_of(layer, lines[..index], ["$address", "$team"])
    invariant is_team_known or not has_seen_team  // So an unknown team can't get past the loop.
    invariant every earlier in lines[..index] {
      if value_of(earlier, "$team") is some(team) { has_seen_team and team_in(lines) == team }
    }

    if address_line(lines[index]) is some(given) {
      given.check()
    } else if team_on(lines[index]) is some(team) {
      if has_seen_team { fail Problem { reason: "a developer has only one team" } }
      if not is_team_known {
        fail Problem { reason: "{File.teams.file_name} has no [{team}]" }
      }

      has_seen_team = true
    } else {
      add_record(edit layer, line)
    }
  })

  layer
}

pub fn team_in(lines: [[u8]]) -> Str? {
  claim result is none or any line in lines { value_of(line, "$team") == result }

  team_on(try lines.first_where(line => team_on(line) is not none))
}

// Returns none unless it's a `$team` line in UTF-8.
fn team_on(line: [u8]) -> Str? {
  claim result == value_of(line, "$team")

  if after_keyword(line, "$team") is none { return none }  // Most lines needn't be decoded.
  line.utf8()?.trim().strip_prefix("$team")?.trim()
}

// `value` is all that follows `$address`.
pub data AddressLine { value: [u8] }

// The part that's meant as the address.
pub fn AddressLine.word(self) -> [u8] { @value.cut_in(address_ends).0 }

pub fn AddressLine.address(self) -> Addr? { addr.parse(@word()) }

// Fails unless the line has an address, and nothing after it.
fn AddressLine.check(self) fails Problem {
  claim succeeds == (addr.parse(@value) is not none)

  if addr.parse(@value) is not none { return }
  if @address() is some(address) {
    fail Problem { reason: "nothing may follow {address} on its line, not even a comment" }
  }

  fail Problem { reason: "`{@value.utf8_lossy()}` isn't an IP address" }
}

// This works on bytes, since an address is its section's even if what follows it isn't UTF-8.
pub fn address_line(line: [u8]) -> AddressLine? {
  claim (result is not none) == is_address_line(line)
  claim result?.address()?.unmapped() == address_on(line)
  claim if value_of(line, "$address") is some(value) { result?.value == value.bytes }

  AddressLine { value: try after_keyword(line, "$address") }
}

const address_ends = ascii_set(" \t#")

// The rest of a line, or none unless this is its first word.
inline fn after_keyword(line: [u8], keyword: Str) -> [u8]? {
  from line

  rest = try line.trim().strip_prefix(keyword)
  if rest.is_empty() or blanks.has(rest[0]) { rest.trim() } else { none }
}

// This is so even if the rest of the line can't be read.
pub spec fn is_address_line(line: [u8]) -> Bool { line.trim().cut_in(blanks).0 == "$address".bytes }

// The address ends at the first space, tab or #, and it doesn't matter what bytes follow.
pub spec fn address_on(line: [u8]) -> Addr? {
  (first, rest) = line.trim().cut_in(blanks)
  if first != "$address".bytes { return none }
  value = (try rest).trim()
  end = value.find_where(byte => byte is ' ' | '\t' | '#') else value.size
  addr.parse(value[..end])?.unmapped()
}

// Each `$address` line has an address, and nothing after it.
spec fn has_only_bare_addresses(lines: [[u8]]) -> Bool {
  every line in lines {
    if value_of(line, "$address") is some(value) { addr.parse(value) is not none }
  }
}

// Only claims use this, to check `address_line` and `team_on`.
fn value_of(line: [u8], keyword: Str) -> Str? {
  from line

  (first, rest) = first_word(try line.utf8()?.trim())
  if first == keyword { rest } else { none }
}
