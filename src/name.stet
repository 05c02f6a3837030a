// Domain names.
import ./label { Label }

pub const max_label_size = 63
pub const max_name_size = 253

// A name in its one spelling: lower case, with dots between its labels and none at the end. The
// root is empty. A byte that a host name can't have is written as in `\046`, so a label that holds
// a dot isn't mistaken for two.
pub type Name { text: Text }

pub Name is Equal

pub Name is Shown {
  fn text(self) -> Text { @text }
}

// A name that a reply can spell out. One from a query may be longer, because of its escapes.
pub type Target = Name where it.size() <= max_name_size

fn is_name_byte(byte: u8) -> Bool { byte is 'a'..='z' | '0'..='9' | '-' | '_' }

// Reads a name as a person writes it, in either case, with or without a final dot.
pub fn parse(written: Str) -> Target? {
  text = written.trim_suffix(".").lower_ascii()
  is_valid = text.size <= max_name_size and text.split('.').all(label => {
    1 <= label.size <= max_label_size and label.bytes.all(is_name_byte)
  })

  if is_valid { Name { text } } else { none }
}

// Makes a name from the labels of a query, which may hold any bytes.
pub fn from_labels(labels: [[u8]]) -> Name {
  var text = ""
  for index, label in labels {
    if index > 0 { text.push('.') }
    for byte in label {
      lower = byte.lower_ascii()
      if is_name_byte(lower) { text.push(lower) } else { text.add("\\{byte.zero_pad(3)}") }
    }
  }

  Name { text }
}

pub fn Name.size(self) -> Int { @text.size }

// Whether a URL or a certificate can have this name (RFC 1123).
pub fn Name.is_host_name(self) -> Bool {
  @text.size <= max_name_size and @text.split('.').all(label => is_host_label(label))
}

fn is_host_label(label: [u8]) -> Bool {
  1 <= label.size <= max_label_size
    and label.all(byte => byte is 'a'..='z' | '0'..='9' | '-')
    and not (label.starts_with("-") or label.ends_with("-"))
}

pub fn Name.child(self, first: Label) -> Name {
  claim result.is_child(first, self)
  claim if @is_host_name() and @size() <= 189 { result.is_host_name() }

  Name { text: "{first}.{@text}" }
}

pub spec fn Name.is_child(self, first: Label, parent: Name) -> Bool {
  @text.bytes == first.bytes + ['.'] + parent.text.bytes
}

// Returns none unless the name has this label first, and others after it.
pub fn Name.without_first_label(self, label: Str) -> Name? {
  (first, rest) = @text.cut('.')
  if first == label { Name { text: try rest } } else { none }
}

pub spec fn Name.is_under(self, above: Name) -> Bool {
  dot = @text.size - above.text.size - 1
  dot >= 0 and @text[dot] == '.' and @text.bytes[dot + 1..] == above.text.bytes
}

// The names above this one, nearest first, without the root.
pub fn Name.ancestors(self) -> List<Name> {
  claim every above: Name { result.has(above) == @is_under(above) }

  var found = List<Name>(), rest: Str = @text
  while rest.cut('.').1 is some(parent) {
    invariant rest.size <= @text.size and rest.bytes == @text.bytes[@text.size - rest.size..]
    invariant every above: Name {
      found.has(above) == (@is_under(above) and above.text.size >= rest.size)
    }

    found.push(Name { text: parent })
    rest = parent
  }

  found
}

// Each label after its size, and then a zero.
pub spec fn Name.on_the_wire(self) -> [u8] {
  @text.parts('.').flat_map(label => [u8.wrap(label.size)] + label) + [0]
}

// This is for a name from `parse`, which has no escapes.
pub fn Name.wire_form(self) -> List<u8> {
  proved require @size() <= max_name_size
  claim result == @on_the_wire()

  var out = List<u8>()
  for label in @text.split('.') {
    out.push(u8(label.size))
    out.extend(label)
  }

  out.push(0)
  out
}

expect parse("WWW.Acme.") == from_labels(["www".bytes, "acme".bytes])
expect parse(each("", ".", "a..b", ".a", "a b", "*.a", "é.a", "x".repeat(64))) is none
expect parse("a.b.c")?.ancestors().map(above => "{above}") == ["b.c", "c"]
expect "{from_labels(["WWW".bytes, "Acme".bytes])}" == "www.acme"
expect "{from_labels(["www.acme".bytes])}" == `www\046acme`
expect "{from_labels([])}" == ""
