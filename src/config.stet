// Reads the text of the configuration files. README.md gives their format.
import addr { Addr }
import codec
import ./directory { Developer, Directory }
import ./explain
import ./layer { Conflict, Entry, Layer, max_records }
import ./name { Name, Target, max_label_size, max_name_size }
import ./previews { Previews }
import ./registry { max_branch_size }
import ./view { Common, Overrides }
import ./zones { Zones }

// A text of this size fits in the largest reply, whatever its name.
const max_text_size = 3000

// This leaves room to ask for the name's explanation.
const max_owner_size = max_name_size - explain.label.size - 1

const max_preview_zone_size = max_owner_size - max_label_size - 1

const byte_order_mark = "\u{FEFF}"

// What's wrong with a line.
type Problem { reason: Text }

pub data Mistake { file: Text, line_number: Int, reason: Text }

pub Mistake is Shown {
  fn text(self) -> Text { "{@file}:{@line_number}: {@reason}" }
}

pub data Files { shared: Text, teams: Text = "", people: Text = "" }

// The result has no preview names yet.
pub fn parse(files: Files) -> Directory fails Mistake {
  claim never panics
  claim terminates

  common = parse_shared(files.shared)
  teams = parse_teams(files.teams)
  People { personal, developers } = parse_people(files.people, teams)
  Directory { common, teams, personal, developers }
}

fn parse_shared(text: Str) -> Common fails Mistake {
  previews = parse_previews(text)
  var zones = Zones.new(), shared = Layer.new()
  if previews?.zone is some(zone) { zones.add(zone) }
  for_each_line("shared.txt", text, line => {
    match first_word(line) {
      ("$zone", top) => zones.add(parse_name(top))
      ("$preview", _) => {}
      (owner, _) => {
        // Such a record would hide some branch's preview from everyone.
        if previews?.zone is some(zone) and parse_name(owner).ancestors().has(zone) {
          fail Problem { reason: "the names under {zone} are kept for previews" }
        }

        add_record(edit shared, line)
      }
    }
  })

  Common { zones, shared, previews }
}

// Reads just the lines of shared.txt such as "$preview preview.acme.test A 10.0.0.9".
fn parse_previews(text: Str) -> Previews? fails Mistake {
  var found: Previews? = none
  for_each_line("shared.txt", text, line => {
    ("$preview", rest) = first_word(line) else return
    (word, record) = first_word(rest)
    zone = parse_name(word)
    if zone.size() > max_preview_zone_size {
      fail Problem { reason: "a preview zone has at most {max_preview_zone_size} bytes" }
    }

    if not zone.is_host_name() {
      fail Problem { reason: "`{word}` isn't a host name, so no preview name would be" }
    }

    entry = parse_entry(record)
    if entry is :hidden {
      fail Problem { reason: "previews need a record, and not HIDE" }
    }

    edit previews = found else {
      found = Previews(zone, entry)
      return
    }

    if zone != previews.zone {
      fail Problem { reason: "the preview zone is already {previews.zone}" }
    }

    previews.entry.merge(entry) catch conflict { fail problem_with(word, conflict) }
  })

  found
}

// Each line is a branch. There are no comments, since a branch's name may begin with #. Nor need it
// be UTF-8, and then it's escaped with backslashes, which git doesn't allow in any other name.
pub fn parse_branches(contents: [u8], common: Common) -> List<Text> fails Mistake {
  claim never panics
  claim terminates

  var branches = List<Text>()
  for index, untrimmed in (contents.strip_prefix(byte_order_mark) else contents).split('\n')
      .list() {
    line = untrimmed.trim()
    if line.is_empty() { continue }
    branch: Text = line.utf8() else codec.escape_bytes(line)
    if branch.size > max_branch_size {
      fail branch_mistake(index, "a branch's name has at most {max_branch_size} bytes")
    }

    if common.previews is none {
      fail branch_mistake(index, "shared.txt has no $preview line")
    }

    branches.push(branch)
  }

  branches
}

fn branch_mistake(index: Int, reason: Str) -> Mistake {
  Mistake { file: "branches.txt", line_number: index + 1, reason }
}

fn parse_teams(text: Str) -> Map<Text, Overrides> fails Mistake {
  parse_sections("teams.txt", text, (section, line) => add_record(edit section.layer, line))
}

data People { personal: Map<Text, Overrides>, developers: Map<Addr, Developer> }

fn parse_people(text: Str, teams: Map<Text, Overrides>) -> People fails Mistake {
  var owners = Map<Addr, Text>(), team_of = Map<Text, Text>()
  personal = parse_sections("people.txt", text, (section, line) => {
    match first_word(line) {
      ("$address", word) => {
        address = addr.parse(word) else fail Problem { reason: "`{word}` isn't an IP address" }
        owner = owners.get_or_insert(address.unmapped(), section.owner)
        if owner != section.owner { fail Problem { reason: "{word} already belongs to {owner}" } }
      }
      ("$team", team) => {
        if not teams.has(team) { fail Problem { reason: "teams.txt has no [{team}]" } }
        if team_of.has(section.owner) { fail Problem { reason: "a developer has only one team" } }
        team_of[section.owner] = team
      }
      else => add_record(edit section.layer, line)
    }
  })

  var developers = Map<Addr, Developer>()
  for address, owner in owners {
    developers[address] = Developer { name: owner, team: team_of.get(owner) }
  }

  People { personal, developers }
}

// Reads a file in which each owner's lines follow a heading such as [ann].
fn parse_sections(
  file: Str,
  text: Str,
  read_line: fn(edit Overrides, Str) fails Problem,
) -> Map<Text, Overrides> fails Mistake {
  var sections = Map<Text, Overrides>(), current = ""
  for_each_line(file, text, line => {
    if line.starts_with("[") {
      current = parse_heading(line)
      if sections.has(current) { fail Problem { reason: "there's already a [{current}]" } }
      sections[current] = Overrides { owner: current, layer: Layer.new() }
    } else {
      edit section = sections.get(current) else fail Problem { reason: "expected a [name] first" }
      read_line(edit section, line)
    }
  })

  sections
}

fn parse_heading(line: Str) -> Text fails Problem {
  if line.strip_prefix("[")?.strip_suffix("]") is some(owner) and owner.words().list() == [owner] {
    return owner
  }

  fail Problem { reason: "a heading is one word in brackets" }
}

// Skips blank lines and comments, and says where any problem is.
fn for_each_line(file: Str, text: Str, read_line: fn(Str) fails Problem) fails Mistake {
  for index, untrimmed in text.trim_prefix(byte_order_mark).lines() {
    line = untrimmed.trim()
    if line.is_empty() or line.starts_with("#") { continue }
    read_line(line) catch problem {
      fail Mistake { file, line_number: index + 1, reason: problem.reason }
    }
  }
}

const blanks = ascii_set(" \t")

// Returns the first word of a trimmed line, and the rest.
fn first_word(line: Str) -> (Str, Str) {
  end = line.find_in(blanks) else line.size
  (line[..end], line[end..].trim())
}

fn parse_name(word: Str) -> Target fails Problem {
  name.parse(word) else fail Problem { reason: "`{word}` isn't a domain name" }
}

// Reads a name that's to have records.
fn parse_owner(word: Str) -> Name fails Problem {
  owner = parse_name(word)
  if owner.size() > max_owner_size {
    fail Problem { reason: "a name has at most {max_owner_size} bytes" }
  }

  if owner.without_first_label(explain.label) is not none {
    fail Problem { reason: "names that begin with {explain.label} are kept for explanations" }
  }

  owner
}

fn add_record(edit into: Layer, line: Str) fails Problem {
  (owner, rest) = first_word(line)
  into.add(parse_owner(owner), parse_entry(rest)) catch Conflict(conflict) {
    fail problem_with(owner, conflict)
  }
}

fn problem_with(owner: Str, conflict: Conflict) -> Problem {
  reason = match conflict {
    :must_be_alone => "`{owner}` can't have CNAME or HIDE beside another record"
    :too_many_records => "`{owner}` can't have more than {max_records} records"
  }

  Problem { reason }
}

// Reads what follows the name on a line, such as "A 10.0.0.1".
fn parse_entry(text: Str) -> Entry fails Problem {
  (kind, value) = first_word(text)
  match (kind.upper_ascii()[..], addr.parse(value)) {
    ("A", some(:v4(bits))) => :records([:address(:v4(bits))])
    ("A", _) => fail Problem { reason: "`{value}` isn't an IPv4 address" }
    ("AAAA", some(:v6(high, low))) => :records([:address(:v6(high, low))])
    ("AAAA", _) => fail Problem { reason: "`{value}` isn't an IPv6 address" }
    ("TXT", _) => :records([:text(parse_text(value))])
    ("CNAME", _) => :alias(parse_name(value))
    ("HIDE", _) if value.is_empty() => :hidden
    else => fail Problem { reason: "expected A, AAAA, TXT, CNAME or a bare HIDE after the name" }
  }
}

fn parse_text(value: Str) -> Text fails Problem {
  unquoted = value.strip_prefix(`"`)?.strip_suffix(`"`) else value
  if unquoted.size > max_text_size {
    fail Problem { reason: "a text has at most {max_text_size} bytes" }
  }

  unquoted
}
