// Turns a branch's name into the first label of a preview name.
must only panic explicitly

import text_search

// One label of a host name (RFC 1123). It has no two hyphens in a row, since a browser would try to
// read a label such as xn--a as Punycode.
pub type Label = Text where is_legal(it)

fn is_legal(text: Str) -> Bool {
  1 <= text.size <= 63
    and text.bytes.all(byte => byte is 'a'..='z' | '0'..='9' | '-')
    and not (text.starts_with("-") or text.ends_with("-") or text.contains("--"))
}

// This leaves room for a hyphen and any u32.
const max_stem_size = 52

// The label that a branch gets if no other has it. Case and accents are dropped, and each run of
// other characters becomes a hyphen.
pub fn stem(branch: Str) -> Label {
  claim result.size <= max_stem_size

  var text = "", is_after_gap = false
  for byte in text_search.fold(branch).bytes {
    if byte is not 'a'..='z' | '0'..='9' {
      is_after_gap = not text.is_empty()
      continue
    }

    if text.size + (if is_after_gap { 2 } else { 1 }) > max_stem_size { break }
    if is_after_gap { text.push('-') }
    text.push(byte)
    is_after_gap = false
  }

  if text.is_empty() { "branch" } else { text }
}

// The labels to try for a stem are the stem itself, and then stem-2, stem-3 and so on.
pub fn numbered(stem: Label, number: u32) -> Label {
  proved require stem.size <= max_stem_size

  if number == 1 { stem } else { "{stem}-{number}" }
}
