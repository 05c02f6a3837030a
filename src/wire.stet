// The bytes that RFC 1035 gives an answer. Only claims use this, to check the code in reply.stet.
import ./layer { Record }
import ./name { Name }
import ./reply { Answer }

// `start` is where the section begins in its reply.
pub spec fn answer_section(start: Int, answer: Answer) -> [u8] {
  alias_records(start, answer.aliases)
    + data_records(last_name_at(start, answer.aliases), answer.records)
}

pub spec fn alias_records(start: Int, aliases: [Name]) -> [u8] {
  target = aliases.last() else return []
  earlier = aliases[..aliases.size - 1]
  before = alias_records(start, earlier)
  before + resource_record(name_before(start + before.size, earlier), 5, target.on_the_wire())
}

// Where a reply spells out the name that its aliases lead to.
pub spec fn last_name_at(start: Int, aliases: [Name]) -> Int {
  name_before(start + alias_records(start, aliases).size, aliases)
}

// With no aliases it's the question's name, and otherwise the target that their records end with.
spec fn name_before(end: Int, aliases: [Name]) -> Int {
  if aliases.last() is some(target) { end - target.on_the_wire().size } else { 12 }
}

pub spec fn data_records(owner_at: Int, records: [Record]) -> [u8] {
  claim result.size == records.sum(record => record_size(record))

  last = records.last() else return []
  data_records(owner_at, records[..records.size - 1]) + data_record(owner_at, last)
}

pub spec fn record_size(record: Record) -> Int { data_record(12, record).size }

spec fn data_record(owner_at: Int, record: Record) -> [u8] {
  match record {
    :address(:v4(bits)) => resource_record(owner_at, 1, big_endian_bytes(bits, 4))
    :address(:v6(high, low)) => {
      resource_record(owner_at, 28, big_endian_bytes(high, 8) + big_endian_bytes(low, 8))
    }
    :text(text) => resource_record(owner_at, 16, strings_of(text))
    :other(type_number, contents) => resource_record(owner_at, type_number, contents)
  }
}

// A pointer to the record's name, its type, the Internet class, a TTL of 5 seconds and its data.
pub spec fn resource_record(owner_at: Int, type_number: Int, contents: [u8]) -> [u8] {
  opaque

  claim result.size == 12 + contents.size

  two_bytes(0xC000 + owner_at)
    + two_bytes(type_number)
    + [0, 1, 0, 0, 0, 5]
    + two_bytes(contents.size)
    + contents
}

spec fn two_bytes(number: Int) -> [u8] { big_endian_bytes(max(number, 0), 2) }

// A text is sent as one or more strings, each after its size.
pub spec fn strings_of(text: [u8]) -> [u8] {
  decreases text.size
  claim result.size == text.size + max(text.size.ceil_div(255), 1)

  if text.size <= 255 { return [u8(text.size)] + text }
  [255] + text[..255] + strings_of(text[255..])
}
