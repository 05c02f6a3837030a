// Writes DNS replies.
import ./query { Header, Query, Type, opcode_mask, response_flag }

pub const max_datagram_size = 4096

// Recursion desired and checking disabled, which a reply repeats.
const repeated_flags: u16 = 0x0110

pub table Code    | number: u16 {
  format_error    | 1
  not_implemented | 4
  refused         | 5
  bad_version     | 16
}

// The low four bits of a code go in the header, and the rest in the OPT record.
fn reply_flags(header: Header, code: Code) -> u16 {
  response_flag | (header.flags & (opcode_mask | repeated_flags)) | (code.number & 0xF)
}

// The reply to a message whose question couldn't be read.
pub fn header_only(header: Header, code: Code) -> List<u8> {
  var out = List<u8>()
  out.put_be16(header.id)
  out.put_be16(reply_flags(header, code))
  out.grow_by(8, 0)
  out
}

pub fn encode(query: Query, code: Code) -> List<u8> {
  var out = List<u8>()
  out.put_be16(query.header.id)
  out.put_be16(reply_flags(query.header, code))
  out.put_be16(1)
  out.put_be16(0)
  out.put_be16(0)
  out.put_be16(if query.edns is none { 0 } else { 1 })
  out.extend(query.question)
  if query.edns is not none { put_opt(edit out, code) }
  out
}

fn put_opt(edit out: List<u8>, code: Code) {
  out.push(0)
  out.put_be16(Type.opt.number)
  out.put_be16(max_datagram_size)
  out.put_be32(u32(code.number >> 4) << 24)
  out.put_be16(0)
}
