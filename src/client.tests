// A DNS client for the tests, which shares no code with the server.
import addr

pub const a: u16 = 1
pub const cname: u16 = 5
pub const mx: u16 = 15
pub const txt: u16 = 16
pub const aaaa: u16 = 28
pub const any_type: u16 = 255

// A query with the id 0x1234 that asks for recursion, as a stub resolver's does.
pub fn query_for(name: Str, type_number: u16) -> List<u8> {
  var bytes: List<u8> = [0x12, 0x34, 1, 0, 0, 1, 0, 0, 0, 0, 0, 0]
  bytes.extend(spelled(name))
  bytes.put_be16(type_number)
  bytes.put_be16(1)
  bytes
}

pub fn spelled(name: Str) -> List<u8> {
  name.split('.').list().flat_map(label => [u8(label.size)] + label.bytes) + [0]
}

// A record as a resolver writes it.
pub fn record(owner: [u8], type_number: u16, contents: [u8], ttl: u32 = 300) -> List<u8> {
  size = u16(contents.size)
  concat([owner, type_number.be_bytes(), [0, 1], ttl.be_bytes(), size.be_bytes(), contents])
}

// A resolver's NOERROR reply to a query. `others` go in its additional section.
pub fn reply_with(query: [u8], answers: [List<u8>], others: [List<u8>] = []) -> List<u8> {
  var bytes = concat([query[..2], [0x81, 0x80, 0, 1]])
  for count in [answers.size, 0, others.size] { bytes.put_be16(u16(count)) }
  bytes.extend(query[12..name_at(query, 12).1 + 4])
  for written in answers + others { bytes.extend(written) }
  bytes
}

pub fn with_edns(take query: List<u8>, payload_size: u16, version: u8 = 0) -> List<u8> {
  query[11] += 1
  query.extend([0, 0, 41])
  query.put_be16(payload_size)
  query.extend([0, version, 0, 0, 0, 0])
  query
}

pub fn with_byte(take message: List<u8>, at: Int, byte: u8) -> List<u8> {
  message[at] = byte
  message
}

pub fn code_of(reply: [u8]) -> Str {
  ["NOERROR", "FORMERR", "SERVFAIL", "NXDOMAIN", "NOTIMP", "REFUSED"][reply[3] & 0xF]
}

pub fn is_truncated(reply: [u8]) -> Bool { (reply[2] & 2) != 0 }

pub fn is_authoritative(reply: [u8]) -> Bool { (reply[2] & 4) != 0 }

pub fn offers_recursion(reply: [u8]) -> Bool { (reply[3] & 0x80) != 0 }

// The name and the type that a message asks about.
pub fn question_of(message: [u8]) -> (Text, u16) {
  (name, end) = name_at(message, 12)
  (name, u16(number_at(message, end)))
}

fn number_at(reply: [u8], at: Int) -> Int { Int(reply[at]) * 256 + Int(reply[at + 1]) }

// Returns the name that starts at `start`, and where it ends.
fn name_at(reply: [u8], start: Int) -> (Text, Int) {
  size = Int(reply[start])
  if size == 0 { return ("", start + 1) }
  if size >= 0xC0 {
    return (name_at(reply, number_at(reply, start) - 0xC000).0, start + 2)
  }

  label = reply[start + 1..start + 1 + size].utf8_lossy()
  (rest, end) = name_at(reply, start + 1 + size)
  (if rest.is_empty() { label } else { "{label}.{rest}" }, end)
}

fn joined_strings(contents: [u8]) -> Text {
  var joined = List<u8>(), at = 0
  loop {
    end = at + 1 + Int(contents[at])
    joined.extend(contents[at + 1..end])
    if end == contents.size { return joined.utf8_lossy() }
    at = end
  }
}

// The answer section, with a line for each record, such as "www.acme.test A 10.0.0.1".
pub fn records_of(reply: [u8]) -> List<Text> {
  var records = List<Text>(), at = name_at(reply, 12).1 + 4
  for _ in 0..number_at(reply, 6) {
    (owner, fields) = name_at(reply, at)
    at = fields + 10 + number_at(reply, fields + 8)
    contents = reply[fields + 10..at]
    records.push(match (number_at(reply, fields), addr.from_bytes(contents)) {
      (1, some(address)) => "{owner} A {address}"
      (5, _) => "{owner} CNAME {name_at(reply, fields + 10).0}"
      (15, _) => "{owner} MX {number_at(contents, 0)} {name_at(reply, fields + 12).0}"
      (16, _) => "{owner} TXT {joined_strings(contents)}"
      (28, some(address)) => "{owner} AAAA {address}"
      else => panic("the record isn't of a known type")
    })
  }

  if reply.size != at + 11 * number_at(reply, 10) { panic("the reply has stray bytes") }
  records
}

pub fn summary(reply: [u8]) -> Text {
  var text: Text = code_of(reply)
  for line in records_of(reply) { text.add(", {line}") }
  text
}
