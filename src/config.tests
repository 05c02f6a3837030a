import ./fixture { contents_of }

// A mistake that doesn't refuse the whole load comes after its developer's name.
pub fn mistake_in(files: Contents) -> Text {
  directory = parse(files) catch mistake { return "{mistake}" }
  if directory.mistakes.is_empty() { return "no mistake" }
  directory.mistakes.map((developer, mistake) => "only {developer}: {mistake}").join("\n")
}

pub fn shared_mistake(shared: Str) -> Text { mistake_in(contents_of(shared)) }

pub fn people_mistake(people: Str) -> Text {
  mistake_in(contents_of("", teams: "[web]\n[ops]", people: people))
}

test "tabs, CR LF, a byte-order mark and lower-case types are accepted" {
  expect shared_mistake("\u{FEFF}$zone\tacme\r\n  www.acme.\ta\t10.0.0.1 \r\n") == "no mistake"
  expect people_mistake("\u{FEFF}\u{FEFF}[ann]\r\n") == "no mistake"
}

test "a heading, a record or a comment that isn't UTF-8 is a mistake" {
  (before, after) = each(("[caf", "]"), ("www TXT caf", ""), ("# caf", ""))
  teams = concat(["[web]\n", before, [0xE9], after])
  expect mistake_in(contents_of("", teams)) == "teams.txt:2: this line isn't UTF-8"
}

test "two developers can't have the same address, however it's written" {
  second = each("10.0.0.1", "::ffff:10.0.0.1")
  expect people_mistake("[ann]\n$address 10.0.0.1\n[bob]\n$address {second}")
    == "people.txt:4: {second} already belongs to ann"
}

test "a shared address refuses the load, whatever other mistakes come before it" {
  (anns, bobs) = (each("", "www A", "$team qa"), each("", "www A", "$address laptop"))
  expect people_mistake("[ann]\n{anns}\n$address 10.0.0.1\n[bob]\n{bobs}\n$address 10.0.0.1")
    == "people.txt:6: 10.0.0.1 already belongs to ann"
}

test "a line that isn't UTF-8 is still a heading, a comment or an address" {
  (text, expected) = each(
    ("[ann]\n$address ::1\n[b~b]", "people.txt:3: this line isn't UTF-8"),
    ("[ann]\n$address ::1\n# ~\n$address ::2", "only ann: people.txt:3: this line isn't UTF-8"),
    ("[ann]\n$address ::1\n$address ~\n$address ::2", "only ann: people.txt:3: this line isn't"),
    ("[ann]\n$address ::1\n~\n$address ::2", "people.txt:4: this $address is apart"),
    ("[ann]\n$address ::1\nwww HIDE\n$address ~", "people.txt:4: this $address is apart"),
  )
  people = text.bytes.replace("~", [0xE9])
  expect mistake_in(contents_of("", people: people)).starts_with(expected)
}

test "a line can't end up in the wrong developer's section" {
  expect people_mistake("www A 10.0.0.1") == "people.txt:1: expected a [name] first"
  expect people_mistake("[ann]\n[bob]\n[ann]") == "people.txt:3: there's already a [ann]"
  expect people_mistake("[ann]\n{each("[bob", "[]", "[b b]", "[ bob]", "[bob] x")}")
    == "people.txt:2: a heading is one word in brackets"
  expect people_mistake("[ann]\nbob]") == "only ann: people.txt:2: `bob]` isn't a domain name"
}

table SampleLine | text: Str             | is_address: Bool | is_skipped: Bool {
  address        | "$address fd00::N"    | true             | false
  other_address  | " $address\tfd01::N"  | true             | false
  bad_address    | "$address"            | true             | false
  blank          | " "                   | false            | true
  comment        | " # $address fd02::N" | false            | true
  record         | "www A 10.0.0.N"      | false            | false
  team           | "$team web"           | false            | false
  typo           | "$addresses fd03::N"  | false            | false
}

fn section_text(lines: [SampleLine], number: Int) -> Text {
  lines.map(line => "{line.text}\n").join("").replace("N", "{number}")
}

// The index of the first address line that another kind of line parts from an earlier one.
fn parted_address(lines: [SampleLine]) -> Int? {
  first = try lines.find_where(line => line.is_address)
  gap = first + try lines[first..].find_where(line => not (line.is_address or line.is_skipped))
  gap + try lines[gap..].find_where(line => line.is_address)
}

const lost_heading = "a heading may be missing"

test "a section is taken for two exactly when its addresses are apart" (lines: List<SampleLine>) {
  message = people_mistake("[ann]\n{section_text(lines, 1)}")
  expect message.contains(lost_heading) == (parted_address(lines) is not none)
  if parted_address(lines) is some(index) { expect message.starts_with("people.txt:{index + 2}: ") }
}

test "a lost heading is noticed unless a side has no address, or their addresses meet" (
  anns: List<SampleLine>,
  bobs: List<SampleLine>,
) {
  do_addresses_meet = anns.last_where(line => not line.is_skipped)?.is_address == true
    and bobs.first_where(line => not line.is_skipped)?.is_address == true
  if anns.any(line => line.is_address) and bobs.any(line => line.is_address) {
    for heading in ["", "#[bob]\n", "bob]\n"] {
      if do_addresses_meet and heading != "bob]\n" { continue }
      expect people_mistake("[ann]\n{section_text(anns, 1)}{heading}{section_text(bobs, 2)}")
        .contains(lost_heading)
    }
  }
}

test "a developer has real addresses and at most one team, and can't add a zone" {
  expect people_mistake("[ann]\n$address laptop")
    == "only ann: people.txt:2: `laptop` isn't an IP address"
  expect people_mistake("[ann]\n$address ::1{each(" # laptop", "#", "\t::2")}")
    == "only ann: people.txt:2: nothing may follow ::1 on its line, not even a comment"
  expect people_mistake("[ann]\n$team qa") == "only ann: people.txt:2: teams.txt has no [qa]"
  expect people_mistake("[ann]\n$team web\n$team ops")
    == "only ann: people.txt:3: a developer has only one team"
  expect people_mistake("[ann]\n$zone acme")
    == "only ann: people.txt:2: `$zone` isn't a domain name"
}

test "a mistake under a later heading has its line in the whole file" {
  first = "# people\n\n[ann]\n$address 10.0.0.1\n$address 10.0.0.1\n\n  [bob] \n# his\n"
  expect people_mistake(first) == "no mistake"
  expect people_mistake(first + each("www A", "$team qa")).starts_with("only bob: people.txt:9: ")
  expect people_mistake(first + each("$address 10.0.0.1", "[ann]", "["))
    .starts_with("people.txt:9: ")
  expect mistake_in(contents_of("", teams: "\n[web]\n[ops]\n\nwww A")).starts_with("teams.txt:5: ")
}

const fragments: List<Text> = [
  "\n",
  " ",
  "[",
  "]",
  "ann",
  "web",
  "$team",
  "$address",
  "$zone",
  "$preview",
  "A",
  "TXT",
  "CNAME",
  "HIDE",
  "::1",
  "10.0.0.1",
  ".",
  `"`,
  "é",
]

// A panic during a reload would end the server.
test "any text is either accepted or reported as a mistake" (choices: List<u8>, other: Text) {
  text = choices.map(choice => fragments[choice % fragments.size]).join("") + other
  for files in [
    contents_of(text),
    contents_of("$preview {text}"),
    contents_of("", teams: "[web]\n{text}"),
    contents_of("", teams: "[web]", people: "[ann]\n{text}"),
  ] {
    message = mistake_in(files)
    expect message == "no mistake" or message.contains(".txt:")
  }
}

// So a line whose whole value is an address has nothing after that address.
expect addr.parse("{each("10.0.0.1", "fe80::1", "fe80::1%a")}{each(" ", "\t", "#")}b") is none
