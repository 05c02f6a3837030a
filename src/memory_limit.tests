// The numbers here are README.md's.
import ./fixture { parse_files }
import ./registry { registry_after }

test "a line counts 25 for each byte and at least 700, and a heading or a text 400 more" {
  expect cost_of_records("www A 10.0.0.1\n\n# note\n") == 3 * 700
  expect cost_of_records("www CNAME {"x".repeat(30)}") == 25 * 40
  expect cost_of_records(each(" [ann]", "www txt a", "www\tTXT")) == 700 + 400
}

test "a domain counts as a line, once in each section" {
  expect cost_of_records("a.acme.test HIDE\nb.test HIDE\nc.acme.test HIDE") == (3 + 2) * 700
  expect cost_of_records("$zone acme.test") == 2 * 700
  expect cost_of_records("[a]\nwww.test HIDE\n[b]\nwww.test HIDE") == 2 * (1100 + 2 * 700)
}

test "a listed branch counts 13 for each byte and at least 800, and more for its zone" {
  expect cost_of_listed("main") == 800 and cost_of_listed("é".repeat(50)) == 1300
  expect cost_of_listed(List.filled(100, u8(0xE9))) == 4 * 1300
  directory = parse_files("$preview p.test A 10.0.0.9")
  expect cost_of_zone(directory.common.previews, 10) == 10 * 4 * 6
}

test "a saved name counts 8 for each byte and at least 500, however often it's listed" {
  saved = registry_after([["main", "gone"]])
  long = "x".repeat(100)
  expect cost_of_saved_names(saved) == 2 * 500
  expect cost_of_new_names(saved, ["main", long, long]) == 800
}

test "the server counts 8 MiB, and the names at least a 24th of the files" {
  expect Count { files: 2400, names: each(0, 100) }.limit_needed() == (8 << 20) + 2500
  expect Count { files: 2400, names: 101 }.limit_needed() == (8 << 20) + 2501
}

const lines: List<Text> = [
  "a.b.c A 1.1.1.1", "x.b.c TXT a", "b.c HIDE", "$zone d.b.c", "# e.f g", "",
]

test "moving or removing a line within a section never costs more" (drawn: List<u8>, gone: u8) {
  section = drawn.map(choice => "{lines[choice % lines.size]}\n")
  before = cost_of_records("[ann]\n" + section.join(""))
  var edited = section.sorted()
  expect cost_of_records("[ann]\n" + edited.join("")) == before
  if not edited.is_empty() { _ = edited.remove(gone % edited.size) }
  expect cost_of_records("[ann]\n" + edited.join("")) <= before
}
