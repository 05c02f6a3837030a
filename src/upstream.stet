// Writes queries for the upstream resolver, and reads its replies, without using the network.
import cursor { Cursor }
import ./layer { Entry, Record }
import ./name { Name, max_label_size }
import ./query {
  Header, Type, header_size, internet_class, max_wire_name_size, opcode_mask, response_flag,
}
import ./reply { Code, recursion_desired_flag, truncated_flag }

pub data Question { name: Name, type_number: u16 }

// What a reply's answer section says. It has only records of the type that was asked for.
pub data Reply {
  aliases: Map<Name, Name> = Map(),
  records: Map<Name, List<Record>> = Map(),
  alias_ttls: Map<Name, Duration> = Map(),
  record_ttls: Map<Name, Duration> = Map(),  // the smallest among each name's records
  is_no_such_name: Bool = false,
}

// A reply's code is about the name that its aliases end at (RFC 6604).
pub fn Reply.entry_for(self, owner: Name) -> Entry {
  if @aliases.get(owner) is some(target) { return :alias(target) }
  if @is_no_such_name { :hidden } else { :records(@records.get(owner) else []) }
}

// The smallest TTL in a name's entry, or none if that has no alias and no records.
pub fn Reply.ttl_for(self, owner: Name) -> Duration? {
  if @aliases.has(owner) { return @alias_ttls.get(owner) }
  if @is_no_such_name { none } else { @record_ttls.get(owner) }
}

pub type Outcome = answered(Reply) | failed | ignored

type Malformed {}

pub fn encode(id: u16, question: Question) -> List<u8> {
  // It asks for recursion and offers 4,096 bytes. Its OPT record has no options, such as a subnet.
  claim result
    == big_endian_bytes(id, 2)
      + [1, 0, 0, 1, 0, 0, 0, 0, 0, 1]
      + question.name.on_the_wire()
      + big_endian_bytes(question.type_number, 2)
      + [0, 1, 0, 0, 41, 16, 0, 0, 0, 0, 0, 0, 0]

  var out = List<u8>()
  out.put_be16(id)
  out.put_be16(recursion_desired_flag)
  out.extend([0, 1, 0, 0, 0, 0, 0, 1])  // one question, and the OPT record
  out.extend(question.name.wire_form())
  out.put_be16(question.type_number)
  out.put_be16(internet_class)
  reply.put_opt(edit out, :no_error)
  out
}

pub fn parse(id: u16, question: Question, message: [u8]) -> Outcome {
  claim never panics
  claim terminates

  // Only a response with the query's id counts. It's no answer if it's marked as truncated, or its
  // code is anything but NOERROR or NXDOMAIN.
  claim result is :ignored or (message.be16(0) == id and message[2] >= 0x80)
  claim if result is :answered(given) {
    message.be16(2) is some(flags)
      and (flags & 0x0200) == 0
      and (flags & 0xF) == (if given.is_no_such_name { 3 } else { 0 })
  }

  read_reply(id, question, message) catch _ { :ignored }
}

fn read_reply(id: u16, question: Question, message: [u8]) -> Outcome {
  var input = cursor.new(message)
  header = Header { id: input.be16(), flags: input.be16() }
  if header.id != id or (header.flags & (response_flag | opcode_mask)) != response_flag {
    return :ignored
  }

  if input.be16() != 1 { return :ignored }
  answer_count = Int(input.be16())
  record_count = answer_count + Int(input.be16()) + Int(input.be16())
  repeated = Question { name: read_name(message, edit input), type_number: input.be16() }
  if repeated != question or input.be16() != internet_class { return :ignored }

  // Such a reply may stop in the middle of a record.
  if (header.flags & truncated_flag) != 0 { return :failed }

  code = header.flags & 0xF
  var given = Reply { is_no_such_name: code == Code.no_such_name.number }
  var is_error = code != Code.no_error.number and not given.is_no_such_name
  for index in 0..record_count {
    ResourceRecord { owner, ttl, contents } = read_record(message, edit input)
    is_answer = index < answer_count
    match contents {
      :alias(target) if is_answer and not given.aliases.has(owner) => {
        given.aliases[owner] = target
        given.alias_ttls[owner] = ttl
      }
      :record(record) if is_answer and reply.is_asked(record, question.type_number) => {
        given.records.get_or_insert(owner, []).push(record)
        given.record_ttls[owner] = min(ttl, given.record_ttls.get(owner) else ttl)
      }
      :extended_code(high_bits) if high_bits != 0 => is_error = true
      else => {}
    }
  }

  if not input.is_at_end() { fail Malformed {} }
  if is_error { :failed } else { :answered(given) }
}

data ResourceRecord { owner: Name, ttl: Duration, contents: Contents }

type Contents = alias(Name) | record(Record) | extended_code(u8) | other_class

fn read_record(message: [u8], edit input: Cursor) -> ResourceRecord {
  owner = read_name(message, edit input)
  type_number = input.be16()
  class = input.be16()
  ttl = input.be32()
  size = Int(input.be16())
  end = input.position() + size
  contents: Contents = if type_number == Type.opt.number or class != internet_class {
    _ = input.bytes(size)
    if type_number == Type.opt.number { :extended_code(u8(ttl >> 24)) } else { :other_class }
  } else if type_number == Type.cname.number {
    :alias(read_name(message, edit input))
  } else {
    :record(read_data(message, edit input, type_number, size))
  }

  if input.position() != end { fail Malformed {} }
  ResourceRecord { owner, ttl: Duration.from_seconds(ttl), contents }
}

// A record's data that has names, and this many bytes before and after them.
data Layout { before: Size = 0, name_count: Size = 1, after: Size = 0 }

table layout_of(type_number: u16) -> Layout? {
  2    => Layout {}                            // NS
  6    => Layout { name_count: 2, after: 20 }  // SOA
  12   => Layout {}                            // PTR
  15   => Layout { before: 2 }                 // MX
  33   => Layout { before: 6 }                 // SRV
  else => none
}

// Names are written out in full, since their pointers would mean something else in another message.
fn read_data(message: [u8], edit input: Cursor, type_number: u16, size: Size) -> Record {
  if type_number == Type.a.number { return :address(:v4(input.be32())) }
  if type_number == Type.aaaa.number { return :address(:v6(input.be64(), input.be64())) }
  layout = layout_of(type_number) else return :other(type_number, input.bytes(size))
  var contents = copy input.bytes(layout.before)
  for _ in 0..layout.name_count {
    for label in read_labels(message, edit input) {
      contents.push(u8(label.size))
      contents.extend(label)
    }

    contents.push(0)
  }

  contents.extend(input.bytes(layout.after))
  :other(type_number, contents)
}

fn read_name(message: [u8], edit input: Cursor) -> Name {
  name.from_labels(read_labels(message, edit input))
}

// Each pointer has to lead to an earlier part of the message, so pointers can't form a loop.
fn read_labels(message: [u8], edit input: Cursor) -> List<[u8]> {
  var earlier = message.first_items(input.position())
  var labels = List<[u8]>()
  var pointer = read_until_pointer(edit input, edit labels)
  while pointer is some(target) {
    decreases earlier.size

    if not header_size <= target < earlier.size { fail Malformed {} }
    var there = cursor.new(earlier[target..])
    earlier = earlier[..target]
    pointer = read_until_pointer(edit there, edit labels)
  }

  if labels.sum(label => i128(1 + label.size)) >= max_wire_name_size { fail Malformed {} }
  labels
}

// Returns none if the name ends without a pointer.
fn read_until_pointer(edit input: Cursor, edit labels: List<[u8]>) -> Int? {
  loop {
    match input.u8() {
      0 => return none
      high if high >= 0xC0 => return Int(high - 0xC0) * 256 + Int(input.u8())
      size if size <= max_label_size => labels.push(input.bytes(size))
      else => fail Malformed {}
    }
  }
}
