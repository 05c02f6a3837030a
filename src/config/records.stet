// Reads a line such as "www.acme.test A 10.0.0.1", which any file but branches.txt may have.
import addr
import ../layer { Conflict, Entry, Layer, max_records }
import ../name { Name, max_name_size, why_label }
import ./lines { Problem }

// A text of this size fits in the largest reply, whatever its name.
const max_text_size = 3000

// This leaves room to ask for the name's explanation.
pub const max_owner_size = max_name_size - why_label.size - 1

pub const blanks = ascii_set(" \t")

// Returns the first word of a trimmed line, and the rest.
pub fn first_word(line: Str) -> (Str, Str) {
  end = line.find_in(blanks) else line.size
  (line[..end], line[end..].trim())
}

pub fn parse_name(word: Str) -> Name fails Problem {
  name.parse(word) else fail Problem { reason: "`{word}` isn't a domain name" }
}

// Reads a name that's to have records.
fn parse_owner(word: Str) -> Name fails Problem {
  owner = parse_name(word)
  if owner.size() > max_owner_size {
    fail Problem { reason: "a name has at most {max_owner_size} bytes" }
  }

  if owner.without_first_label(why_label) is not none {
    fail Problem { reason: "names that begin with {why_label} are kept for explanations" }
  }

  owner
}

pub fn add_record(edit into: Layer, line: Str) fails Problem {
  claim if succeeds {
    record_on(line) is some(record) and into.has_added(old into, record.0, record.1)
  }

  (owner, rest) = first_word(line)
  into.add(parse_owner(owner), parse_entry(rest)) catch Conflict(conflict) {
    fail problem_with(owner, conflict)
  }
}

pub fn problem_with(owner: Str, conflict: Conflict) -> Problem {
  reason = match conflict {
    :must_be_alone => "`{owner}` can't have CNAME or HIDE beside another record"
    :too_many_records => "`{owner}` can't have more than {max_records} records"
  }

  Problem { reason }
}

// Reads what follows the name on a line, such as "A 10.0.0.1".
pub fn parse_entry(text: Str) -> Entry fails Problem {
  (kind, value) = first_word(text)
  match (kind.upper_ascii()[..], addr.parse(value)) {
    ("A", some(:v4(bits))) => :records([:address(:v4(bits))])
    ("A", _) => fail Problem { reason: "`{value}` isn't an IPv4 address" }
    ("AAAA", some(:v6(high, low))) => :records([:address(:v6(high, low))])
    ("AAAA", _) => fail Problem { reason: "`{value}` isn't an IPv6 address" }
    ("TXT", _) => :records([:text(parse_text(value))])
    ("CNAME", _) => :alias(parse_name(value))
    ("HIDE", _) if value.is_empty() => :hidden
    else => fail Problem { reason: "expected A, AAAA, TXT, CNAME or a bare HIDE after the name" }
  }
}

fn parse_text(value: Str) -> Text fails Problem {
  unquoted = value.strip_prefix(`"`)?.strip_suffix(`"`) else value
  if unquoted.size > max_text_size {
    fail Problem { reason: "a text has at most {max_text_size} bytes" }
  }

  unquoted
}

// The layer has each record that these lines give, and no other name. A line that starts with one
// of the keywords isn't a record.
pub spec fn has_records_of(layer: Layer, lines: [[u8]], keywords: [Str]) -> Bool {
  (every line in lines {
    line.utf8() is some(text)
      and if is_record(text, keywords) {
        record_on(text.trim()) is some((owner, entry)) and layer.says(owner, entry)
      }
  })
    and every owner: Name {
      if layer.entries.has(owner) {
        any line in lines {
          line.utf8() is some(text)
            and is_record(text, keywords)
            and record_on(text.trim())?.0 == owner
        }
      }
    }
}

spec fn is_record(line: Str, keywords: [Str]) -> Bool {
  trimmed = line.trim()
  not (trimmed.is_empty() or trimmed.starts_with("#") or keywords.has(first_word(trimmed).0))
}

// Only claims use this.
pub fn record_on(line: Str) -> (Name, Entry)? {
  (owner, rest) = first_word(line)
  (parse_owner(owner), parse_entry(rest)) catch _ { return none }
}
