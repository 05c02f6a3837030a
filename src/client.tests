// A DNS client for the tests, which shares no code with the server.

pub const a: u16 = 1

// A query with the id 0x1234 that asks for recursion, as a stub resolver's does.
pub fn query_for(name: Str, type_number: u16) -> List<u8> {
  var bytes: List<u8> = [0x12, 0x34, 1, 0, 0, 1, 0, 0, 0, 0, 0, 0]
  for label in name.split('.') {
    bytes.push(u8(label.size))
    bytes.extend(label)
  }

  bytes.push(0)
  bytes.put_be16(type_number)
  bytes.put_be16(1)
  bytes
}

pub fn with_edns(take query: List<u8>, payload_size: u16, version: u8 = 0) -> List<u8> {
  query[11] += 1
  query.extend([0, 0, 41])
  query.put_be16(payload_size)
  query.extend([0, version, 0, 0, 0, 0])
  query
}

pub fn code_of(reply: [u8]) -> Str {
  ["NOERROR", "FORMERR", "SERVFAIL", "NXDOMAIN", "NOTIMP", "REFUSED"][reply[3] & 0xF]
}
