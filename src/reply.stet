// Writes DNS replies.
import ./layer { Record }
import ./name { Name }
import ./query { Header, Query, Type, header_size, opcode_mask, response_flag }
import ./wire {
  alias_records, answer_section, data_records, last_name_at, resource_record, strings_of,
}

pub const max_datagram_size = 4096

const size_without_edns = 512
const opt_size = 11
const max_string_size = 255

// It's short, so that an edited override takes effect soon.
const ttl_seconds: u32 = 5

const authoritative_flag: u16 = 0x0400
pub const truncated_flag: u16 = 0x0200
pub const recursion_desired_flag: u16 = 0x0100
const recursion_available_flag: u16 = 0x0080

// Recursion desired and checking disabled, which a reply repeats.
const repeated_flags: u16 = 0x0110

pub table Code    | number: u16 | is_authoritative: Bool {
  no_error        | 0           | true
  format_error    | 1           | false
  server_failure  | 2           | false
  no_such_name    | 3           | true
  not_implemented | 4           | false
  refused         | 5           | false
  bad_version     | 16          | false
}

// Each of `aliases` is the target of the one before, starting from the name that was asked for. The
// records belong to the last name in that chain.
pub data Answer {
  code: Code,
  aliases: List<Name> = [],
  records: List<Record> = [],
  used_upstream: Bool = false,
}

pub fn record_type(record: Record) -> u16 {
  match record {
    :address(:v4(_)) => Type.a.number
    :address(:v6(_, _)) => Type.aaaa.number
    :text(_) => Type.txt.number
    :other(type_number, _) => type_number
  }
}

pub fn is_asked(record: Record, type_number: u16) -> Bool {
  type_number == Type.all_types.number or type_number == record_type(record)
}

// The reply to a message whose question couldn't be read.
pub fn header_only(header: Header, code: Code, has_upstream: Bool) -> List<u8> {
  var out = List<u8>()
  out.put_be16(header.id)
  out.put_be16(reply_flags(header, Answer { code }, has_upstream))
  out.grow_by(8, 0)
  out
}

// If the records don't all fit, the reply has those that do, and is marked as truncated.
pub fn encode(query: Query, answer: Answer, has_upstream: Bool) -> List<u8> {
  claim result.size
    <= max(if query.edns is some(edns) { min(edns.payload_size, 4096) } else { 0 }, 512)

  // The reply has the query's id and question, and the answer's code.
  spec start = 12 + query.question.size
  claim result.be16(0) == query.header.id and appears_at(result, query.question, 12)
  claim result.be16(2) is some(flags) and flags >= 0x8000 and flags % 16 == answer.code.number % 16

  // It offers recursion just if there's an upstream, and isn't authoritative if it used that.
  claim result.be16(2) is some(flags) and ((flags & 0x0080) != 0) == has_upstream
  claim result.be16(2) is some(flags) and ((flags & 0x0400) == 0 or not answer.used_upstream)

  // It has all of the answer and no other record, unless that doesn't fit, and then it says so.
  spec whole = answer_section(start, answer)
  spec whole_size = start + whole.size + (if query.edns is none { 0 } else { 11 })
  spec fits = whole_size <= max(min(query.edns?.payload_size else 0, 4096), 512)
  claim result.be16(2) is some(flags) and ((flags & 0x0200) == 0) == fits
  claim if fits {
    result.size == whole_size
      and result.be16(6) is some(count)
      and count == answer.aliases.size + answer.records.size
      and appears_at(result, whole, start)
  }

  section = Section.of(answer, header_size + query.question.size, room_for_records(query))

  var out = List<u8>()
  out.put_be16(query.header.id)
  truncation = if section.is_truncated { truncated_flag } else { 0 }
  out.put_be16(reply_flags(query.header, answer, has_upstream) | truncation)
  out.put_be16(1)
  out.put_be16(section.count)
  out.put_be16(0)
  out.put_be16(if query.edns is none { 0 } else { 1 })
  out.extend(query.question)
  out.extend(section.bytes)
  if query.edns is not none { put_opt(edit out, answer.code) }
  out
}

// The low four bits of a code go in the header, and the rest in the OPT record.
fn reply_flags(header: Header, answer: Answer, has_upstream: Bool) -> u16 {
  claim (result & truncated_flag) == 0

  is_authoritative = answer.code.is_authoritative and not answer.used_upstream
  authority = if is_authoritative { authoritative_flag } else { 0 }
  recursion = if has_upstream { recursion_available_flag } else { 0 }
  repeated = header.flags & (opcode_mask | repeated_flags)
  response_flag | authority | recursion | repeated | (answer.code.number & 0xF)
}

pub fn room_for_records(query: Query) -> Int {
  room = match query.edns {
    none => size_without_edns
    some(edns) => Int(edns.payload_size).clamp(size_without_edns, max_datagram_size) - opt_size
  }

  room - header_size - query.question.size
}

// A record's name, as a pointer, and its type, class, TTL and size.
const record_header_size = 12

pub fn text_record_size(text: Str) -> Int {
  claim result == record_header_size + strings_of(text).size

  record_header_size + text.size + max(text.size.ceil_div(max_string_size), 1)
}

// The size of the longest text whose record fits in `room` bytes.
pub fn max_text_in(room: Size) -> Int {
  strings_size = room - record_header_size
  strings_size - strings_size.ceil_div(max_string_size + 1)
}

// The answer section of a reply. Once a record doesn't fit, it takes no more.
type Section {
  room: Int,
  start: Int,                   // where it will be in the reply
  owner_at: Int = header_size,  // where the reply has the name that the next record belongs to
  bytes: List<u8> = [],
  count: u16 = 0,
  is_truncated: Bool = false,
}
  claim @bytes.size <= @room

// It was given these records, and has them all if they fit.
spec fn Section.holds(self, given: [u8], count: Int) -> Bool {
  if given.size <= @room {
    not @is_truncated and @bytes == given and @count == count
  } else {
    @is_truncated
  }
}

fn Section.of(answer: Answer, start: Size, room: Size) -> Section {
  proved require start + room <= max_datagram_size
  claim result.room == room
  claim result.holds(answer_section(start, answer), answer.aliases.size + answer.records.size)

  var section = Section { room, start }
  for done, target in answer.aliases {
    invariant section.holds(alias_records(start, answer.aliases[..done]), done)
    invariant section.is_truncated
      or section.owner_at == last_name_at(start, answer.aliases[..done])

    section.add_alias(target)
  }

  for done, record in answer.records {
    invariant section.holds(
      alias_records(start, answer.aliases)
        + data_records(last_name_at(start, answer.aliases), answer.records[..done]),
      answer.aliases.size + done,
    )

    section.add(record_type(record), record_data(record))
  }

  section
}

fn Section.add_alias(edit self, target: Name) {
  target_at = @start + @bytes.size + record_header_size
  @add(Type.cname.number, target.wire_form())
  @owner_at = target_at
}

fn Section.add(edit self, type_number: u16, contents: [u8]) {
  claim @room == old @room and @start == old @start and @owner_at == old @owner_at
  claim @is_truncated == (old @is_truncated or old @bytes.size + 12 + contents.size > @room)
  claim if not @is_truncated and 0 <= @owner_at < 0x4000 {
    @bytes == old @bytes + resource_record(@owner_at, type_number, contents)
      and @count == old @count + 1
  }

  if @bytes.size + record_header_size + contents.size > @room { @is_truncated = true }
  if @is_truncated { return }
  @bytes.put_be16(0xC000 | u16(@owner_at))
  @bytes.put_be16(type_number)
  @bytes.put_be16(query.internet_class)
  @bytes.put_be32(ttl_seconds)
  @bytes.put_be16(u16(contents.size))
  @bytes.extend(contents)
  @count += 1
}

fn record_data(record: Record) -> List<u8> {
  match record {
    :address(address) => address.bytes()
    :text(text) => text_data(text)
    :other(_, contents) => contents
  }
}

fn text_data(text: [u8]) -> List<u8> {
  claim result == strings_of(text)

  var out = List<u8>(), rest = text
  loop {
    string = rest.first_items(max_string_size)
    out.push(u8(string.size))
    out.extend(string)
    rest = rest[string.size..]
    if rest.is_empty() { return out }
  }
}

pub fn put_opt(edit out: List<u8>, code: Code) {
  out.push(0)
  out.put_be16(Type.opt.number)
  out.put_be16(max_datagram_size)
  out.put_be32(u32(code.number >> 4) << 24)
  out.put_be16(0)
}
