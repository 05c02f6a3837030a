import ./client {
  a, aaaa, any_type, cname, query_for, record, reply_with, spelled, txt, with_byte, with_edns,
}

fn named(text: Str) -> Name { name.parse(text) else panic("that isn't a name") }

// The question is at 12, so `[0xC0, 12]` stands for www.client.com and `[0xC0, 16]` for client.com.
const www: List<u8> = [0xC0, 12]
const mail: List<u8> = [4, 'M', 'a', 'i', 'l', 0xC0, 16]

fn answering(type_number: u16, answers: [List<u8>], others: [List<u8>] = []) -> List<u8> {
  reply_with(query_for("www.client.com", type_number), answers, others)
}

fn outcome_of(message: [u8], type_number: u16 = a) -> Outcome {
  parse(0x1234, Question { name: named("www.client.com"), type_number }, message)
}

fn entry_in(message: [u8], type_number: u16 = a) -> Entry {
  :answered(given) = outcome_of(message, type_number) else panic("that wasn't an answer")
  given.entry_for(named("www.client.com"))
}

fn ttl_in(message: [u8]) -> Duration? {
  :answered(given) = outcome_of(message) else panic("that wasn't an answer")
  given.ttl_for(named("www.client.com"))
}

fn one_address() -> List<u8> { answering(a, [record(www, a, [0, 0, 0, 1])]) }

test "a query asks for recursion and for 4,096 bytes, and says nothing else" {
  expect encode(0x1234, Question { name: named("WWW.client.com"), type_number: 65 })
    == with_edns(query_for("www.client.com", 65), 4096)
}

test "a name gets only its own answers of the type and class that were asked for" {
  answers = [
    record(mail, a, [0, 0, 0, 1]),
    record(spelled("WWW.Client.com"), a, [0, 0, 0, 2]),
    record(www, txt, [1, 'x']),
    with_byte(record(www, a, [0, 0, 0, 3]), 5, 3),
    record(www, a, [0, 0, 0, 4]),
  ]
  others = [record(www, a, [0, 0, 0, 5]), record(www, cname, mail)]
  expect entry_in(answering(a, answers, others)) == :records([:address(:v4(2)), :address(:v4(4))])
  expect entry_in(answering(aaaa, answers, others), aaaa) == :records([])
  expect entry_in(answering(any_type, answers, others), any_type)
    == :records([:address(:v4(2)), :other(txt, [1, 'x']), :address(:v4(4))])
}

test "an alias outranks its name's other records, and NXDOMAIN" {
  message = answering(a, [record(www, a, [0, 0, 0, 1]), record(www, cname, mail)])
  expect entry_in(with_byte(message, 3, each(0, 3))) == :alias(named("mail.client.com"))
  expect entry_in(with_byte(one_address(), 3, 3)) == :hidden
}

test "a name's TTL is the smallest among the records that it gets" {
  (first, second) = each((u32(7), u32(9)), (9, 7), (7, 0xFFFF_FFFF))
  taken = [record(www, a, "addr", first), record(www, a, "more", second)]
  dropped = [record(mail, a, "addr", 1), record(www, txt, [1, 'x'], 1)]
  expect ttl_in(answering(a, dropped[..] + taken, [record(www, a, "addr", 1)])) == 7s
}

test "an alias has its own TTL, and NXDOMAIN or an empty answer has none" {
  answers = [record(www, a, "addr", 1), record(www, cname, mail, 8), record(www, cname, www, 2)]
  expect ttl_in(with_byte(answering(a, answers), 3, each(0, 3))) == 8s
  expect ttl_in(with_byte(one_address(), 3, 3)) is none
  expect ttl_in(answering(a, [], [record(www, a, "addr")])) is none
}

test "names inside NS, PTR, MX and SRV records are written out" {
  (type_number, before) = each((u16(2), ""), (12, ""), (15, "pr"), (33, "prwtpo"))
  message = answering(type_number, [record(www, type_number, concat([before, mail]))])
  expect entry_in(message, type_number)
    == :records([:other(type_number, concat([before, spelled("Mail.client.com")]))])
}

test "a SOA record's second name may point into its first" {
  numbers = List.filled(20, u8(0xC0))
  message = answering(6, [record(www, 6, concat([mail, [1, 'x', 0xC0, 44], numbers]))])
  written = concat([spelled("Mail.client.com"), spelled("x.Mail.client.com"), numbers])
  expect entry_in(message, 6) == :records([:other(6, written)])
}

test "other types pass unchanged" (contents: List<u8>) {
  type_number = each(txt, 35, 65, 65280)
  expect entry_in(answering(type_number, [record(www, type_number, contents)]), type_number)
    == :records([:other(type_number, contents)])
}

test "a reply to some other query is ignored" {
  (at, byte) = each(
    (1, u8(0x35)),  // the id
    (2, 0x01),      // a query
    (2, 0x89),      // another opcode
    (5, 0),         // no question
    (5, 2),
    (13, 'x'),  // the name
    (29, 28),   // the type
    (31, 3),    // the class
  )
  expect outcome_of(with_byte(one_address(), at, byte)) is :ignored
  expect outcome_of(with_byte(one_address(), 13, 'W')) is :answered(_)
}

test "a reply that's cut short or too long is ignored" {
  whole = with_edns(answering(a, [record(www, cname, mail)], [record(mail, a, "addr")]), 512)
  expect outcome_of(whole) is :answered(_)
  expect outcome_of(whole[..each(0..whole.size)]) is :ignored
  expect outcome_of(whole + [0]) is :ignored
}

test "a reply with a malformed record in any section is ignored" {
  long = List.filled(4, "x".repeat(63)).join(".")
  bad = each(
    record([0xC0, 32], a, "addr"),           // It points to itself,
    record([1, 'x', 0xC0, 32], a, "addr"),   // to its own start,
    record([0xC0, 44], cname, [1, 'x', 0]),  // forward,
    record([0xC0, 4], a, "addr"),            // or into the header.
    record(www, 15, [0, 1, 0xC0, 46]),
    record([0x40, 0], a, "addr"),
    record(spelled(long[..254]), a, "addr"),
    record(www, each(a, aaaa), "short"),
    record(www, each(cname, 2, 6, 12, 15, 33), []),
    record(www, cname, mail + [0]),
  )
  expect outcome_of(answering(a, [bad])) is :ignored
  expect outcome_of(answering(a, [], [bad])) is :ignored
  expect outcome_of(answering(a, [record(spelled(long[..253]), a, "addr")])) is :answered(_)
}

test "an error code or a truncated reply is a failure" {
  expect outcome_of(with_byte(one_address(), 3, each(1, 2, 4, 5, 9, 15))) is :failed
  expect outcome_of(with_byte(one_address(), 2, 0x83)[..each(32, 40, 48)]) is :failed

  bad_version = with_edns(one_address(), 512)
  expect outcome_of(with_byte(bad_version, bad_version.size - 6, 1)) is :failed
}
