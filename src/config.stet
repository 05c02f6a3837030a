// Reads the text of the configuration files. README.md gives their format.
import addr
import ./layer { Entry, Layer, TextValue, max_text_size }
import ./name { Name }
import ./view { Common }
import ./zones { Zones }

// What's wrong with a line.
type Problem { reason: Text }

pub data Mistake { file: Text, line_number: Int, reason: Text }

pub Mistake is Shown {
  fn text(self) -> Text { "{@file}:{@line_number}: {@reason}" }
}

pub fn parse_shared(text: Str) -> Common fails Mistake {
  var zones = Zones.new(), shared = Layer.new()
  for_each_line("shared.txt", text, line => {
    match first_word(line) {
      ("$zone", top) => zones.add(parse_name(top))
      else => add_record(edit shared, line)
    }
  })

  Common { zones, shared }
}

// Skips blank lines and comments, and says where any problem is.
fn for_each_line(file: Str, text: Str, read_line: fn(Str) fails Problem) fails Mistake {
  for index, untrimmed in text.trim_prefix("\u{FEFF}").lines() {
    line = untrimmed.trim()
    if line.is_empty() or line.starts_with("#") { continue }
    read_line(line) catch problem {
      fail Mistake { file, line_number: index + 1, reason: problem.reason }
    }
  }
}

const blanks = ascii_set(" \t")

// Returns the first word of a trimmed line, and the rest.
fn first_word(line: Str) -> (Str, Str) {
  end = line.find_in(blanks) else line.size
  (line[..end], line[end..].trim())
}

fn parse_name(word: Str) -> Name fails Problem {
  name.parse(word) else fail Problem { reason: "`{word}` isn't a domain name" }
}

fn add_record(edit layer: Layer, line: Str) fails Problem {
  (owner, rest) = first_word(line)
  layer.add(parse_name(owner), parse_entry(rest))
}

// Reads what follows the name on a line, such as "A 10.0.0.1".
fn parse_entry(text: Str) -> Entry fails Problem {
  (kind, value) = first_word(text)
  match (kind.upper_ascii()[..], addr.parse(value)) {
    ("A", some(:v4(bits))) => :records([:address(:v4(bits))])
    ("A", _) => fail Problem { reason: "`{value}` isn't an IPv4 address" }
    ("AAAA", some(:v6(high, low))) => :records([:address(:v6(high, low))])
    ("AAAA", _) => fail Problem { reason: "`{value}` isn't an IPv6 address" }
    ("TXT", _) => :records([:text(parse_text(value))])
    else => fail Problem { reason: "expected A, AAAA or TXT after the name" }
  }
}

fn parse_text(value: Str) -> TextValue fails Problem {
  unquoted = value.strip_prefix(`"`)?.strip_suffix(`"`) else value
  TextValue.of(unquoted) else fail Problem { reason: "a text has at most {max_text_size} bytes" }
}
