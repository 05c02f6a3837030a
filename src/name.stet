// Domain names.
import ./label { Label }

pub const max_label_size = 63
pub const max_name_size = 253

// A query for a name with this label first asks for an explanation of the rest.
pub const why_label = "_why"

const escape_size = 4

// A name in its one spelling: lower case, with dots between its labels and none at the end. The
// root is empty. A byte that a host name can't have is written as in `\046`, so a label that holds
// a dot isn't mistaken for two.
pub type Name { text: Text }
  claim has_short_labels(@text)

spec fn has_short_labels(text: [u8]) -> Bool {
  every label in text.parts('.') { label.size <= escape_size * max_label_size }
}

pub Name is Equal

pub Name is Shown {
  fn text(self) -> Text { @text }
}

fn is_name_byte(byte: u8) -> Bool { byte is 'a'..='z' | '0'..='9' | '-' | '_' }

// Reads a name as a person writes it, in either case, with or without a final dot.
pub fn parse(written: Str) -> Name? {
  text = written.trim_suffix(".").lower_ascii()
  is_valid = text.size <= max_name_size and text.split('.').all(label => {
    1 <= label.size <= max_label_size and label.bytes.all(is_name_byte)
  })

  if is_valid { Name { text } } else { none }
}

// Makes a name from the labels in a message, which may hold any bytes.
pub fn from_labels(labels: [[u8]]) -> Name {
  proved require every label in labels { label.size <= max_label_size }

  var text = ""
  for index, label in labels {
    invariant has_short_labels(text) and (index > 0 or text.is_empty())

    spec before = text
    if index > 0 { text.push('.') }
    spec start = text
    for at, byte in label {
      invariant text.starts_with(start) and text.size <= start.size + escape_size * at

      lower = byte.lower_ascii()
      if is_name_byte(lower) { text.push(lower) } else { text.add("\\{byte.zero_pad(3)}") }
    }

    proof parts_join(before, '.', text.bytes[start.size..])
  }

  Name { text }
}

pub fn Name.size(self) -> Int { @text.size }

// Whether a URL or a certificate can have this name (RFC 1123).
pub fn Name.is_host_name(self) -> Bool {
  @text.size <= max_name_size and @text.split('.').all(label => is_host_label(label))
}

fn is_host_label(label: [u8]) -> Bool {
  1 <= label.size <= max_label_size
    and label.all(byte => byte is 'a'..='z' | '0'..='9' | '-')
    and not (label.starts_with("-") or label.ends_with("-"))
}

pub fn Name.child(self, first: Label) -> Name {
  claim result.is_child(first, self)
  claim if @is_host_name() and @size() <= 189 { result.is_host_name() }

  Name { text: "{first}.{@text}" }
}

pub spec fn Name.is_child(self, first: Label, parent: Name) -> Bool {
  @text.bytes == first.bytes + ['.'] + parent.text.bytes
}

pub fn Name.first_label(self) -> Str { @text.cut('.').0 }

// Returns none unless the name has this label first, and others after it.
pub fn Name.without_first_label(self, label: Str) -> Name? {
  (first, rest) = @text.cut('.')
  if first == label { Name { text: try rest } } else { none }
}

pub spec fn Name.is_under(self, above: Name) -> Bool {
  dot = @text.size - above.text.size - 1
  dot >= 0 and @text[dot] == '.' and @text.bytes[dot + 1..] == above.text.bytes
}

// The names above this one, nearest first, without the root.
pub fn Name.ancestors(self) -> List<Name> {
  claim every above: Name { result.has(above) == @is_under(above) }

  var found = List<Name>(), rest: Str = @text
  while rest.cut('.').1 is some(parent) {
    invariant rest.size <= @text.size and rest.bytes == @text.bytes[@text.size - rest.size..]
    invariant every above: Name {
      found.has(above) == (@is_under(above) and above.text.size >= rest.size)
    }

    found.push(Name { text: parent })
    rest = parent
  }

  found
}

// Each label after its size, and then a zero.
pub spec fn Name.on_the_wire(self) -> [u8] {
  if @text.is_empty() { return [0] }
  @text.parts('.').flat_map(label => [u8.wrap(unescaped(label).size)] + unescaped(label)) + [0]
}

pub fn Name.wire_form(self) -> List<u8> {
  claim result == @on_the_wire()

  if @text.is_empty() { return [0] }
  var out = List<u8>()
  for label in @text.split('.') {
    bytes = unescape(label)
    out.push(u8(bytes.size))
    out.extend(bytes)
  }

  out.push(0)
  out
}

spec fn unescaped(label: [u8]) -> [u8] {
  decreases label.size
  claim result.size <= label.size
  claim if not label.has('\\') { result == label }

  if label.size == 0 { return [] }
  if escaped_byte(label.first_items(4)) is some(byte) { return [byte] + unescaped(label[4..]) }
  [label[0]] + unescaped(label[1..])
}

fn unescape(label: [u8]) -> List<u8> {
  claim result == unescaped(label)

  if not label.has('\\') { return copy label }  // This is nearly every label.
  var out = List<u8>(), rest = label
  while not rest.is_empty() {
    escaped = escaped_byte(rest.first_items(escape_size))
    out.push(escaped else rest[0])
    rest = rest[if escaped is none { 1 } else { escape_size }..]
  }

  out
}

fn escaped_byte(text: [u8]) -> u8? {
  if text.size == escape_size and text[0] == '\\' { u8.of(try text[1..].to_int()) } else { none }
}

expect parse("WWW.Acme.") == from_labels(["www".bytes, "acme".bytes])
expect parse(each("", ".", "a..b", ".a", "a b", "*.a", "é.a", "x".repeat(64))) is none
expect parse("a.b.c")?.ancestors().map(above => "{above}") == ["b.c", "c"]
expect "{from_labels(["WWW".bytes, "Acme".bytes])}" == "www.acme"
expect "{from_labels(["www.acme".bytes])}" == `www\046acme`
expect "{from_labels([])}" == ""
expect from_labels([]).wire_form() == [0]
expect from_labels([`a\046`.bytes]).wire_form() == concat([[5], `a\046`, [0]])

test "a name is written as it was read, but in lower case" (drawn: List<List<u8>>) {
  labels = drawn.filter(label => not label.is_empty()).map(label => label.first_items(63))
  expect from_labels(labels).wire_form()
    == labels.flat_map(label => [u8(label.size)] + label.lower_ascii()) + [0]
}
