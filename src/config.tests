import ./fixture { contents_of }

// A mistake that doesn't refuse the whole load comes after its developer's name.
pub fn mistake_in(files: Contents) -> Text {
  directory = parse(files) catch mistake { return "{mistake}" }
  if directory.mistakes.is_empty() { return "no mistake" }
  directory.mistakes.map((developer, mistake) => "only {developer}: {mistake}").join("\n")
}

pub fn shared_mistake(shared: Str) -> Text { mistake_in(contents_of(shared)) }

pub fn people_mistake(people: Str) -> Text {
  mistake_in(contents_of("", teams: "[web]\n[ops]", people: people))
}

test "tabs, CR LF, a byte-order mark and lower-case types are accepted" {
  expect shared_mistake("\u{FEFF}$zone\tacme\r\n  www.acme.\ta\t10.0.0.1 \r\n") == "no mistake"
  expect people_mistake("\u{FEFF}\u{FEFF}[ann]\r\n") == "no mistake"
}

test "a heading, a record or a comment that isn't UTF-8 is a mistake" {
  (before, after) = each(("[caf", "]"), ("www TXT caf", ""), ("# caf", ""))
  teams = concat(["[web]\n", before, [0xE9], after])
  expect mistake_in(contents_of("", teams)) == "teams.txt:2: this line isn't UTF-8"
}

test "a line can't end up in the wrong developer's section" {
  expect people_mistake("www A 10.0.0.1") == "people.txt:1: expected a [name] first"
  expect people_mistake("[ann]\n[bob]\n[ann]") == "people.txt:3: there's already a [ann]"
  expect people_mistake("[ann]\n{each("[bob", "[]", "[b b]", "[ bob]", "[bob] x")}")
    == "people.txt:2: a heading is one word in brackets"
  expect people_mistake("[ann]\nbob]") == "only ann: people.txt:2: `bob]` isn't a domain name"
}

test "a mistake under a later heading has its line in the whole file" {
  first = "# people\n\n[ann]\n$address 10.0.0.1\n$address 10.0.0.1\n\n  [bob] \n# his\n"
  expect people_mistake(first) == "no mistake"
  expect people_mistake(first + each("www A", "$team qa")).starts_with("only bob: people.txt:9: ")
  expect people_mistake(first + each("$address 10.0.0.1", "[ann]", "["))
    .starts_with("people.txt:9: ")
  expect mistake_in(contents_of("", teams: "\n[web]\n[ops]\n\nwww A")).starts_with("teams.txt:5: ")
}

const fragments: List<Text> = [
  "\n",
  " ",
  "[",
  "]",
  "ann",
  "web",
  "$team",
  "$address",
  "$zone",
  "$preview",
  "A",
  "TXT",
  "CNAME",
  "HIDE",
  "::1",
  "10.0.0.1",
  ".",
  `"`,
  "é",
]

// A panic during a reload would end the server.
test "any text is either accepted or reported as a mistake" (choices: List<u8>, other: Text) {
  text = choices.map(choice => fragments[choice % fragments.size]).join("") + other
  for files in [
    contents_of(text),
    contents_of("$preview {text}"),
    contents_of("", teams: "[web]\n{text}"),
    contents_of("", teams: "[web]", people: "[ann]\n{text}"),
  ] {
    message = mistake_in(files)
    expect message == "no mistake" or message.contains(".txt:")
  }
}
