import ../config { mistake_in, people_mistake }
import ../fixture { contents_of }

test "two developers can't have the same address, however it's written" {
  second = each("10.0.0.1", "::ffff:10.0.0.1")
  expect people_mistake("[ann]\n$address 10.0.0.1\n[bob]\n$address {second}")
    == "people.txt:4: {second} already belongs to ann"
}

test "a shared address refuses the load, whatever other mistakes come before it" {
  (anns, bobs) = (each("", "www A", "$team qa"), each("", "www A", "$address laptop"))
  expect people_mistake("[ann]\n{anns}\n$address 10.0.0.1\n[bob]\n{bobs}\n$address 10.0.0.1")
    == "people.txt:6: 10.0.0.1 already belongs to ann"
}

test "a line that isn't UTF-8 is still a heading, a comment or an address" {
  (text, expected) = each(
    ("[ann]\n$address ::1\n[b~b]", "people.txt:3: this line isn't UTF-8"),
    ("[ann]\n$address ::1\n# ~\n$address ::2", "only ann: people.txt:3: this line isn't UTF-8"),
    ("[ann]\n$address ::1\n$address ~\n$address ::2", "only ann: people.txt:3: this line isn't"),
    ("[ann]\n$address ::1\n~\n$address ::2", "people.txt:4: this $address is apart"),
    ("[ann]\n$address ::1\nwww HIDE\n$address ~", "people.txt:4: this $address is apart"),
  )
  people = text.bytes.replace("~", [0xE9])
  expect mistake_in(contents_of("", people: people)).starts_with(expected)
}

table SampleLine | text: Str             | is_address: Bool | is_skipped: Bool {
  address        | "$address fd00::N"    | true             | false
  other_address  | " $address\tfd01::N"  | true             | false
  bad_address    | "$address"            | true             | false
  blank          | " "                   | false            | true
  comment        | " # $address fd02::N" | false            | true
  record         | "www A 10.0.0.N"      | false            | false
  team           | "$team web"           | false            | false
  typo           | "$addresses fd03::N"  | false            | false
}

fn section_text(lines: [SampleLine], number: Int) -> Text {
  lines.map(line => "{line.text}\n").join("").replace("N", "{number}")
}

// The index of the first address line that another kind of line parts from an earlier one.
fn parted_address(lines: [SampleLine]) -> Int? {
  first = try lines.find_where(line => line.is_address)
  gap = first + try lines[first..].find_where(line => not (line.is_address or line.is_skipped))
  gap + try lines[gap..].find_where(line => line.is_address)
}

const lost_heading = "a heading may be missing"

test "a section is taken for two exactly when its addresses are apart" (lines: List<SampleLine>) {
  message = people_mistake("[ann]\n{section_text(lines, 1)}")
  expect message.contains(lost_heading) == (parted_address(lines) is not none)
  if parted_address(lines) is some(index) { expect message.starts_with("people.txt:{index + 2}: ") }
}

test "a lost heading is noticed unless a side has no address, or their addresses meet" (
  anns: List<SampleLine>,
  bobs: List<SampleLine>,
) {
  do_addresses_meet = anns.last_where(line => not line.is_skipped)?.is_address == true
    and bobs.first_where(line => not line.is_skipped)?.is_address == true
  if anns.any(line => line.is_address) and bobs.any(line => line.is_address) {
    for heading in ["", "#[bob]\n", "bob]\n"] {
      if do_addresses_meet and heading != "bob]\n" { continue }
      expect people_mistake("[ann]\n{section_text(anns, 1)}{heading}{section_text(bobs, 2)}")
        .contains(lost_heading)
    }
  }
}
