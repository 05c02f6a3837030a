// The lines and headings that the configuration files are made of.
import ../files { File }

pub const byte_order_mark = "\u{FEFF}"

// What's wrong with a line.
pub data Problem { reason: Text }

pub data Mistake { file: File, line_number: Int, reason: Text }

pub Mistake is Shown {
  fn text(self) -> Text { "{@file.file_name}:{@line_number}: {@reason}" }
}

// A line stays as bytes until it's read, so that one that isn't UTF-8 spoils no other. A tool may
// have added a byte-order mark to a file that already had one.
pub fn lines_of(contents: [u8]) -> List<[u8]> { without_mark(without_mark(contents)).lines() }

pub fn without_mark(contents: [u8]) -> [u8] { contents.strip_prefix(byte_order_mark) else contents }

const not_utf8 = "this line isn't UTF-8"

// A problem, and which of the lines that were being read has it.
pub data BadLine { index: Size, reason: Text }

// `start` is how many of the file's lines come before those that were being read.
pub fn BadLine.in_file(self, file: File, start: Size = 0) -> Mistake {
  Mistake { file, line_number: start + @index + 1, reason: @reason }
}

pub fn is_blank_or_comment(line: [u8]) -> Bool {
  trimmed = line.trim()
  trimmed.is_empty() or trimmed.starts_with("#")
}

// Skips blank lines and comments, and passes each other line with its index.
pub fn for_each_line(lines: [[u8]], read_line: fn(Int, Str) fails Problem) fails BadLine {
  for index, line in lines {
    text = line.utf8() else fail BadLine { index, reason: not_utf8 }
    if is_blank_or_comment(text) { continue }
    read_line(index, text.trim()) catch problem { fail BadLine { index, reason: problem.reason } }
  }
}

// The lines between a heading such as [ann] and the next one, and where they start in their file.
pub data Section { start: Size, lines: [[u8]] }

// The lines between an owner's heading and the next, or none if there's no such heading.
pub spec fn lines_under(lines: [[u8]], owner: Str) -> [[u8]]? {
  claim if result is some(own) {
    own.size <= lines.size and every line in own { lines.has(line) }
  }

  at = try lines.find_where(line => is_heading_of(line, owner))
  rest = lines[at + 1..]
  rest[..rest.find_where(line => line.trim().starts_with("[")) else rest.size]
}

spec fn is_heading_of(line: [u8], owner: Str) -> Bool { line.trim() == ['['] + owner.bytes + [']'] }

// Each heading is one word in brackets, none is repeated, and only blank lines and comments come
// before the first.
pub spec fn has_good_headings(lines: [[u8]]) -> Bool {
  every at in 0..lines.size { is_well_placed(lines, at) }
}

spec fn is_well_placed(lines: [[u8]], at: Int) -> Bool {
  line = lines.get(at) else return true
  if line.trim().starts_with("[") {
    line.utf8() is some(heading)
      and parse_heading(heading.trim()) is some(owner)
      and every earlier in 0..at { not is_heading_of(lines[earlier], owner) }
  } else {
    is_ignored(line) or any earlier in 0..at { lines[earlier].trim().starts_with("[") }
  }
}

spec fn is_ignored(line: [u8]) -> Bool { line.utf8() is some(text) and is_blank_or_comment(text) }

// Returns each owner's section.
pub fn split_sections(lines: [[u8]]) -> Map<Text, Section> fails BadLine {
  claim succeeds == has_good_headings(lines)
  claim if succeeds {
    every owner: Text { result.get(owner)?.lines == lines_under(lines, owner) }
  }

  var sections = Map<Text, Section>(), at = next_heading(lines, 0)
  prove every early in 0..at { is_well_placed(lines, early) == is_ignored(lines[early]) }
  check_preamble(lines[..at])
  while at < lines.size {
    invariant every done in 0..at { is_well_placed(lines, done) }
    invariant every other: Text {
      if sections.get(other) is some(section) {
        lines_under(lines, other) == section.lines
          and any done in 0..at { is_heading_of(lines[done], other) }
      } else {
        every done in 0..at { not is_heading_of(lines[done], other) }
      }
    }

    prove lines[at].trim().starts_with("[")
    prove if has_good_headings(lines) { is_well_placed(lines, at) }
    heading = lines[at].utf8() else fail BadLine { index: at, reason: not_utf8 }
    owner = parse_heading(heading.trim())
      else fail BadLine { index: at, reason: "a heading is one word in brackets" }
    if sections.has(owner) {
      prove any earlier in 0..at { is_heading_of(lines[earlier], owner) }
      prove not is_well_placed(lines, at)
      fail BadLine { index: at, reason: "there's already a [{owner}]" }
    }

    end = next_heading(lines, at + 1)
    sections[owner] = Section { start: at + 1, lines: lines[at + 1..end] }
    prove is_well_placed(lines, at)
    prove every own in at + 1..end { is_well_placed(lines, own) }
    at = end
  }

  sections
}

// The lines before the first heading are nobody's.
fn check_preamble(lines: [[u8]]) fails BadLine {
  claim succeeds == every line in lines { is_ignored(line) }

  for_each_line(lines, (_, _) => fail Problem { reason: "expected a [name] first" })
}

fn next_heading(lines: [[u8]], start: Size) -> Size {
  start + (lines[start..].find_where(line => line.trim().starts_with("[")) else lines.size - start)
}

fn parse_heading(line: Str) -> Str? {
  owner = try line.strip_prefix("[")?.strip_suffix("]")
  if owner.words().list() == [owner] { owner } else { none }
}
