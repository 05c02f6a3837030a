// Reads DNS queries (RFC 1035), with the size that EDNS adds (RFC 6891).
import cursor { Cursor }
import ./name { Name, max_label_size }

pub const header_size = 12
pub const response_flag: u16 = 0x8000
pub const opcode_mask: u16 = 0x7800
pub const internet_class: u16 = 1
pub const any_class: u16 = 255
pub const max_wire_name_size = 255

// The types of record and of question that get special treatment.
pub table Type | number: u16 {
  a            | 1
  cname        | 5
  txt          | 16
  aaaa         | 28
  opt          | 41
  ixfr         | 251
  axfr         | 252
  all_types    | 255
}

pub data Header { id: u16, flags: u16 }

// What a client's OPT record says: its version of EDNS, and the largest reply that it can receive.
pub data Edns { version: u8, payload_size: u16 }

pub data Query {
  header: Header,
  question: List<u8>,  // as it was sent, since a client may check that its letter case comes back
  name: Name,
  type_number: u16,
  class: u16,
  edns: Edns?,
} where question.size <= max_wire_name_size + 4

pub type Message = query(Query) | malformed(Header) | unknown_opcode(Header) | ignored

type Malformed {}

// A response is ignored, since two servers that replied to each other's would never stop.
pub fn parse(datagram: [u8]) -> Message {
  claim never panics
  claim if result is :query(asked) {
    end = 12 + asked.question.size
    datagram.be16(0) == asked.header.id
      and appears_at(datagram, asked.question, 12)
      and datagram.be16(end - 4) == asked.type_number
      and datagram.be16(end - 2) == asked.class
  }

  var input = cursor.new(datagram)
  header = (Header { id: input.be16(), flags: input.be16() }) catch _ { return :ignored }
  if datagram.size < header_size or (header.flags & response_flag) != 0 { return :ignored }
  if (header.flags & opcode_mask) != 0 { return :unknown_opcode(header) }
  query = read_query(header, edit input) catch _ { return :malformed(header) }
  :query(query)
}

fn read_query(header: Header, edit input: Cursor) -> Query {
  if input.be16() != 1 { fail Malformed {} }
  record_count = Int(input.be16()) + Int(input.be16()) + Int(input.be16())

  from_question = input.rest
  name = read_name(edit input)
  type_number = input.be16()
  class = input.be16()
  question = copy from_question[..from_question.size - input.remaining()]

  prove question.be16(question.size - 4) == type_number
  prove question.be16(question.size - 2) == class

  edns = read_edns(edit input, record_count)
  if not input.is_at_end() { fail Malformed {} }
  Query { header, question, name, type_number, class, edns }
}

// The question's name comes first in a message, so it has nothing to point back to.
fn read_name(edit input: Cursor) -> Name {
  var labels = List<[u8]>(), wire_size = 1
  loop {
    size = Int(input.u8())
    if size == 0 { return name.from_labels(labels) }
    wire_size += 1 + size
    if size > max_label_size or wire_size > max_wire_name_size { fail Malformed {} }
    labels.push(input.bytes(size))
  }
}

// Reads past the records that follow the question, and returns what the OPT among them says. Its
// options are skipped, so a client can't choose another view by naming a subnet there.
fn read_edns(edit input: Cursor, record_count: Int) -> Edns? {
  var edns: Edns? = none
  for _ in 0..record_count {
    skip_name(edit input)
    type_number = input.be16()
    class = input.be16()
    ttl = input.bytes(4)
    _ = input.bytes(input.be16())
    if type_number == Type.opt.number {
      if edns is not none { fail Malformed {} }
      edns = Edns { version: ttl[1], payload_size: class }
    }
  }

  edns
}

fn skip_name(edit input: Cursor) {
  loop {
    match input.u8() {
      0 => return
      0xC0..=0xFF => {
        _ = input.u8()  // A pointer has two bytes, and ends the name.
        return
      }
      size if size <= max_label_size => _ = input.bytes(size)
      else => fail Malformed {}
    }
  }
}
