// Reads the lines under one developer's heading.
import addr { Addr }
import ../files { File }
import ../layer { Layer }
import ./lines { BadLine, Problem, for_each_line }
import ./records { add_record, blanks, first_word, has_records_of }

// This is given nothing but one developer's lines and whether their team exists, so nobody else's
// lines can change its layer or its first mistake.
pub fn parse_person(lines: [[u8]], is_team_known: Bool) -> Layer fails BadLine {
  claim if succeeds { has_records_of(result, lines, ["$address", "$team"]) }
  claim if succeeds { is_team_known or team_in(lines) is none }
  claim if succeeds { has_only_bare_addresses(lines) }
  claim if succeeds {
    every team: Text {
      (team_in(lines) == team) == any line in lines { value_of(line, "$team") == team }
    }
  }

  var layer = Layer.new(), has_seen_team = false
  for_each_line(lines, (index, line) => {
    invariant has_records_of(layer, lines[..index], ["$address", "$team"])
    invariant has_only_bare_addresses(lines[..index])
    invariant is_team_known or not has_seen_team  // So an unknown team can't get past the loop.
    invariant every earlier in lines[..index] {
      if value_of(earlier, "$team") is some(team) { has_seen_team and team_in(lines) == team }
    }

    match kind_of(lines[index]) {
      :address(given) => given.check()
      :team(team) => {
        if has_seen_team { fail Problem { reason: "a developer has only one team" } }
        if not is_team_known {
          fail Problem { reason: "{File.teams.file_name} has no [{team}]" }
        }

        has_seen_team = true
      }
      :other => add_record(edit layer, line)
    }
  })

  layer
}

pub fn team_in(lines: [[u8]]) -> Str? {
  claim result is none or any line in lines { value_of(line, "$team") == result }

  :team(team) = kind_of(try lines.first_where(line => kind_of(line) is :team(_))) else return none
  team
}

// What a line under a developer's heading is.
pub type LineKind = address(AddressLine) | team(name: Str) | other

// `value` is all that follows `$address`, and `word` is the part that's meant as the address.
pub data AddressLine { value: [u8], word: [u8] }

pub fn AddressLine.address(self) -> Addr? { addr.parse(@word) }

// Fails unless the line has an address, and nothing after it.
fn AddressLine.check(self) fails Problem {
  claim succeeds == (addr.parse(@value) is not none)

  if addr.parse(@value) is not none { return }
  if @address() is some(address) {
    fail Problem { reason: "nothing may follow {address} on its line, not even a comment" }
  }

  fail Problem { reason: "`{@value.utf8_lossy()}` isn't an IP address" }
}

const address_ends = ascii_set(" \t#")

// This works on bytes, since an address is its section's even if what follows it isn't UTF-8.
pub fn kind_of(line: [u8]) -> LineKind {
  claim (result is :address(_)) == is_address_line(line)
  claim address_on(line)
    == if result is :address(given) { given.address()?.unmapped() } else { none }
  claim value_of(line, "$team") == if result is :team(team) { team } else { none }
  claim if value_of(line, "$address") is some(value) {
    result is :address(given) and given.value == value.bytes
  }

  trimmed = line.trim()
  if not trimmed.starts_with("$") { return :other }  // This is nearly every line.
  (keyword, rest) = trimmed.cut_in(blanks)
  if keyword == "$address".bytes {
    value = (rest else "").trim()
    return :address(AddressLine { value, word: value.cut_in(address_ends).0 })
  }

  if line.utf8() is some(text) and first_word(text.trim()) is ("$team", team) { return :team(team) }
  :other
}

// This is so even if the rest of the line can't be read.
pub spec fn is_address_line(line: [u8]) -> Bool { line.trim().cut_in(blanks).0 == "$address".bytes }

// The address ends at the first space, tab or #, and it doesn't matter what bytes follow.
pub spec fn address_on(line: [u8]) -> Addr? {
  (first, rest) = line.trim().cut_in(blanks)
  if first != "$address".bytes { return none }
  value = (try rest).trim()
  end = value.find_where(byte => byte is ' ' | '\t' | '#') else value.size
  addr.parse(value[..end])?.unmapped()
}

// Each `$address` line has an address, and nothing after it.
spec fn has_only_bare_addresses(lines: [[u8]]) -> Bool {
  every line in lines {
    if value_of(line, "$address") is some(value) { addr.parse(value) is not none }
  }
}

// Only claims use this, to check `kind_of`.
fn value_of(line: [u8], keyword: Str) -> Str? {
  from line

  (first, rest) = first_word(try line.utf8()?.trim())
  if first == keyword { rest } else { none }
}
