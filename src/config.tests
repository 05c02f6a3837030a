import ./fixture { contents_of }

// A mistake that doesn't refuse the whole load comes after its developer's name.
fn mistake_in(files: Contents) -> Text {
  directory = parse(files) catch mistake { return "{mistake}" }
  if directory.mistakes.is_empty() { return "no mistake" }
  directory.mistakes.map((developer, mistake) => "only {developer}: {mistake}").join("\n")
}

fn shared_mistake(shared: Str) -> Text { mistake_in(contents_of(shared)) }

fn people_mistake(people: Str) -> Text {
  mistake_in(contents_of("", teams: "[web]\n[ops]", people: people))
}

test "a mistake in a record is reported with its file and line" {
  expect shared_mistake("# sites\n\nwww A 10.0.0.256")
    == "shared.txt:3: `10.0.0.256` isn't an IPv4 address"
  expect shared_mistake("www A ::1") == "shared.txt:1: `::1` isn't an IPv4 address"
  expect shared_mistake("www AAAA 10.0.0.1") == "shared.txt:1: `10.0.0.1` isn't an IPv6 address"
  expect shared_mistake("*.acme A 10.0.0.1") == "shared.txt:1: `*.acme` isn't a domain name"
  expect shared_mistake("$zone a b") == "shared.txt:1: `a b` isn't a domain name"
  expect shared_mistake(each("www", "www MX 10 mail")).starts_with("shared.txt:1: expected A, ")
}

test "a text has at most 3,000 bytes" {
  expect shared_mistake("www TXT {"x".repeat(3000)}") == "no mistake"
  expect shared_mistake("www TXT {"x".repeat(3001)}")
    == "shared.txt:1: a text has at most 3000 bytes"
}

test "tabs, CR LF, a byte-order mark and lower-case types are accepted" {
  expect shared_mistake("\u{FEFF}$zone\tacme\r\n  www.acme.\ta\t10.0.0.1 \r\n") == "no mistake"
  expect people_mistake("\u{FEFF}\u{FEFF}[ann]\r\n") == "no mistake"
}

test "a heading, a record or a comment that isn't UTF-8 is a mistake" {
  (before, after) = each(("[caf", "]"), ("www TXT caf", ""), ("# caf", ""))
  teams = concat(["[web]\n", before, [0xE9], after])
  expect mistake_in(contents_of("", teams)) == "teams.txt:2: this line isn't UTF-8"
}

test "two developers can't have the same address, however it's written" {
  second = each("10.0.0.1", "::ffff:10.0.0.1")
  expect people_mistake("[ann]\n$address 10.0.0.1\n[bob]\n$address {second}")
    == "people.txt:4: {second} already belongs to ann"
}

test "a shared address refuses the load, whatever other mistakes come before it" {
  (anns, bobs) = (each("", "www A", "$team qa"), each("", "www A", "$address laptop"))
  expect people_mistake("[ann]\n{anns}\n$address 10.0.0.1\n[bob]\n{bobs}\n$address 10.0.0.1")
    == "people.txt:6: 10.0.0.1 already belongs to ann"
}

test "a line that isn't UTF-8 is still a heading, a comment or an address" {
  (text, expected) = each(
    ("[ann]\n$address ::1\n[b~b]", "people.txt:3: this line isn't UTF-8"),
    ("[ann]\n$address ::1\n# ~\n$address ::2", "only ann: people.txt:3: this line isn't UTF-8"),
    ("[ann]\n$address ::1\n$address ~\n$address ::2", "only ann: people.txt:3: this line isn't"),
    ("[ann]\n$address ::1\n~\n$address ::2", "people.txt:4: this $address is apart"),
    ("[ann]\n$address ::1\nwww HIDE\n$address ~", "people.txt:4: this $address is apart"),
  )
  people = text.bytes.replace("~", [0xE9])
  expect mistake_in(contents_of("", people: people)).starts_with(expected)
}

test "a line can't end up in the wrong developer's section" {
  expect people_mistake("www A 10.0.0.1") == "people.txt:1: expected a [name] first"
  expect people_mistake("[ann]\n[bob]\n[ann]") == "people.txt:3: there's already a [ann]"
  expect people_mistake("[ann]\n{each("[bob", "[]", "[b b]", "[ bob]", "[bob] x")}")
    == "people.txt:2: a heading is one word in brackets"
  expect people_mistake("[ann]\nbob]") == "only ann: people.txt:2: `bob]` isn't a domain name"
}

table SampleLine | text: Str             | is_address: Bool | is_skipped: Bool {
  address        | "$address fd00::N"    | true             | false
  other_address  | " $address\tfd01::N"  | true             | false
  bad_address    | "$address"            | true             | false
  blank          | " "                   | false            | true
  comment        | " # $address fd02::N" | false            | true
  record         | "www A 10.0.0.N"      | false            | false
  team           | "$team web"           | false            | false
  typo           | "$addresses fd03::N"  | false            | false
}

fn section_text(lines: [SampleLine], number: Int) -> Text {
  lines.map(line => "{line.text}\n").join("").replace("N", "{number}")
}

// The index of the first address line that another kind of line parts from an earlier one.
fn parted_address(lines: [SampleLine]) -> Int? {
  first = try lines.find_where(line => line.is_address)
  gap = first + try lines[first..].find_where(line => not (line.is_address or line.is_skipped))
  gap + try lines[gap..].find_where(line => line.is_address)
}

const lost_heading = "a heading may be missing"

test "a section is taken for two exactly when its addresses are apart" (lines: List<SampleLine>) {
  message = people_mistake("[ann]\n{section_text(lines, 1)}")
  expect message.contains(lost_heading) == (parted_address(lines) is not none)
  if parted_address(lines) is some(index) { expect message.starts_with("people.txt:{index + 2}: ") }
}

test "a lost heading is noticed unless a side has no address, or their addresses meet" (
  anns: List<SampleLine>,
  bobs: List<SampleLine>,
) {
  do_addresses_meet = anns.last_where(line => not line.is_skipped)?.is_address == true
    and bobs.first_where(line => not line.is_skipped)?.is_address == true
  if anns.any(line => line.is_address) and bobs.any(line => line.is_address) {
    for heading in ["", "#[bob]\n", "bob]\n"] {
      if do_addresses_meet and heading != "bob]\n" { continue }
      expect people_mistake("[ann]\n{section_text(anns, 1)}{heading}{section_text(bobs, 2)}")
        .contains(lost_heading)
    }
  }
}

test "a developer has real addresses and at most one team, and can't add a zone" {
  expect people_mistake("[ann]\n$address laptop")
    == "only ann: people.txt:2: `laptop` isn't an IP address"
  expect people_mistake("[ann]\n$address ::1{each(" # laptop", "#", "\t::2")}")
    == "only ann: people.txt:2: nothing may follow ::1 on its line, not even a comment"
  expect people_mistake("[ann]\n$team qa") == "only ann: people.txt:2: teams.txt has no [qa]"
  expect people_mistake("[ann]\n$team web\n$team ops")
    == "only ann: people.txt:3: a developer has only one team"
  expect people_mistake("[ann]\n$zone acme")
    == "only ann: people.txt:2: `$zone` isn't a domain name"
}

test "a mistake under a later heading has its line in the whole file" {
  first = "# people\n\n[ann]\n$address 10.0.0.1\n$address 10.0.0.1\n\n  [bob] \n# his\n"
  expect people_mistake(first) == "no mistake"
  expect people_mistake(first + each("www A", "$team qa")).starts_with("only bob: people.txt:9: ")
  expect people_mistake(first + each("$address 10.0.0.1", "[ann]", "["))
    .starts_with("people.txt:9: ")
  expect mistake_in(contents_of("", teams: "\n[web]\n[ops]\n\nwww A")).starts_with("teams.txt:5: ")
}

test "one layer can't both hide a name and give it records" {
  teams = each("[web]\nwww HIDE\nwww A 10.0.0.1", "[web]\nwww A 10.0.0.1\nwww HIDE")
  expect mistake_in(contents_of("", teams)).starts_with("teams.txt:3: `www` can't have ")
  expect people_mistake("[ann]\nwww HIDE A").starts_with("only ann: people.txt:2: expected A, ")
}

test "an alias is its name's only record in a layer" {
  expect shared_mistake("www CNAME a\nwww {each("CNAME b", "A 10.0.0.1", "HIDE")}")
    == "shared.txt:2: `www` can't have CNAME or HIDE beside another record"
  expect shared_mistake("www CNAME a\nwww CNAME A.") == "no mistake"
}

test "a name can't take an explanation's place, or be too long to have one" {
  expect shared_mistake("_WHY.www TXT hello")
    == "shared.txt:1: names that begin with _why are kept for explanations"
  expect shared_mistake("_why A 1.2.3.4") == "no mistake"
  expect shared_mistake("{List.filled(5, "x".repeat(49)).join(".")} A 10.0.0.1")
    == "shared.txt:1: a name has at most 248 bytes"
}

const preview_line = "$preview p.acme A 10.0.0.9"

test "there's one preview zone, and no shared record is under it" {
  expect shared_mistake("{preview_line}\n$preview p.acme AAAA ::1\np.acme TXT top") == "no mistake"
  expect shared_mistake("main.p.acme A 10.0.0.1\n{preview_line}")
    == "shared.txt:1: the names under p.acme are kept for previews"
  expect shared_mistake("{preview_line}\n$preview q.acme A 10.0.0.9")
    == "shared.txt:2: the preview zone is already p.acme"
  expect shared_mistake("{preview_line}\n$preview p.acme CNAME www")
    .contains("beside another record")
  expect shared_mistake("$preview p HIDE") == "shared.txt:1: previews need a record, and not HIDE"
  expect shared_mistake("$preview {List.filled(3, "x".repeat(61)).join(".")} A 10.0.0.9")
    == "shared.txt:1: a preview zone has at most 184 bytes"
}

test "the preview zone has to be legal in a host name" {
  zone = each("my_previews.acme", "p._acme", "-p.acme", "p-.acme")
  expect shared_mistake("$preview {zone} A 10.0.0.9")
    == "shared.txt:1: `{zone}` isn't a host name, so no preview name would be"
  expect shared_mistake("$preview My-2.xn--80ak6aa92e. A 10.0.0.9") == "no mistake"
}

test "every line of the branch list is a branch, even if it isn't UTF-8" {
  listed = concat(["\u{FEFF}main\r\n\n  #12-fix\ncafé\ncaf", [0xE9]])
  expect parse_branches(listed, parse_shared(preview_line))
    == ["main", "#12-fix", "café", `caf\xe9`]
}

// What editors and shells put in a list, and a byte that isn't UTF-8 with its escape.
const list_pieces: List<List<u8>> = [
  [],
  ['a'],
  [' '],
  ['\r'],
  [0],
  [0xEF, 0xBB, 0xBF],
  [0xE9],
  ['\\', 'x', 'e', '9'],
]

fn lines_of_pieces() -> List<List<u8>> {
  list_pieces.flat_map(first => list_pieces.map(second => first + second))
}

// Returns none if the list is a mistake.
fn branches_in(lines: [List<u8>]) -> List<Text>? {
  common = parse_shared(preview_line) catch _ { panic("the preview line is valid") }
  parse_branches(lines.join(['\n']), common) catch _ { return none }
}

test "a line is the same branch, whatever is added before or after it" {
  for first in lines_of_pieces() {
    for second in lines_of_pieces() {
      both = branches_in([first, second]) else continue
      expect both == (branches_in([first]) else []) + (branches_in([second]) else [])
    }
  }
}

test "two lines are one branch only if they're the same, apart from the blanks around them" {
  for first in lines_of_pieces() {
    for second in lines_of_pieces() {
      // The file's own byte-order mark is left out, by starting with a blank line.
      if branches_in([[], first, second]) is some([one, other]) {
        expect (one == other) == (first.trim() == second.trim())
      }
    }
  }
}

test "branches need a preview zone, and names that can be saved" {
  expect parse_branches("\n", parse_shared("")) == []
  expect parse_branches("\nmain", parse_shared("")) fails Mistake { line_number: 2, .. }
  expect parse_branches("x".repeat(8001), parse_shared(preview_line)) fails Mistake {
    line_number: 1,
    ..,
  }
}

test "a name has at most 500 records in a layer" {
  lines = List.filled_by(501, n => "www TXT {n}")
  expect shared_mistake(lines[..500].join("\n")) == "no mistake"
  expect shared_mistake(lines.join("\n"))
    == "shared.txt:501: `www` can't have more than 500 records"
}

const fragments: List<Text> = [
  "\n",
  " ",
  "[",
  "]",
  "ann",
  "web",
  "$team",
  "$address",
  "$zone",
  "$preview",
  "A",
  "TXT",
  "CNAME",
  "HIDE",
  "::1",
  "10.0.0.1",
  ".",
  `"`,
  "é",
]

// A panic during a reload would end the server.
test "any text is either accepted or reported as a mistake" (choices: List<u8>, other: Text) {
  text = choices.map(choice => fragments[choice % fragments.size]).join("") + other
  for files in [
    contents_of(text),
    contents_of("$preview {text}"),
    contents_of("", teams: "[web]\n{text}"),
    contents_of("", teams: "[web]", people: "[ann]\n{text}"),
  ] {
    message = mistake_in(files)
    expect message == "no mistake" or message.contains(".txt:")
  }
}

// So a line whose whole value is an address has nothing after that address.
expect addr.parse("{each("10.0.0.1", "fe80::1", "fe80::1%a")}{each(" ", "\t", "#")}b") is none
