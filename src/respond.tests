import ./client { a, code_of, is_truncated, query_for, records_of, txt, with_byte, with_edns }
import ./fixture { parse_files, reply_from }

const one_site = "www.acme.test A 10.0.0.1"

fn reply_or_none(datagram: [u8]) -> List<u8>? { respond(parse_files(one_site), :v4(1), datagram) }

fn reply_to(datagram: [u8], shared: Str = one_site) -> List<u8> {
  reply_from(parse_files(shared), :v4(1), datagram)
}

test "a reply repeats the id and the question, with its letter case" {
  asked = query_for("wWw.Other", a)
  expect reply_to(asked) == concat([[0x12, 0x34, 0x81, 5, 0, 1, 0, 0, 0, 0, 0, 0], asked[12..]])
}

test "a response, or less than a header, gets no reply" {
  asked = query_for("www.other", a)
  expect reply_or_none(with_byte(asked, 2, 0x81)) is none
  expect reply_or_none(asked[..each(0..12)]) is none
}

test "a query that is cut short is a format error" {
  asked = with_edns(query_for("www.other", a), 1232)
  expect reply_to(asked[..each(12..asked.size)]) == [0x12, 0x34, 0x81, 1, 0, 0, 0, 0, 0, 0, 0, 0]
}

test "other malformed queries are format errors" {
  asked = query_for("www.other", a)
  expect code_of(reply_to(with_byte(asked, 5, each(0, 2)))) == "FORMERR"  // not one question
  expect code_of(reply_to(with_byte(asked, 12, 0xC0))) == "FORMERR"       // a pointer
  expect code_of(reply_to(concat([asked, [0]]))) == "FORMERR"
  expect code_of(reply_to(with_edns(with_edns(asked, 512), 512))) == "FORMERR"
}

test "a label has at most 63 bytes, and a name 253" {
  label = "x".repeat(63)
  expect code_of(reply_to(query_for("{label}x", a))) == "FORMERR"
  expect code_of(reply_to(query_for("{label}.{label}.{label}.{label[..61]}", a))) == "REFUSED"
  expect code_of(reply_to(query_for("{label}.{label}.{label}.{label[..62]}", a))) == "FORMERR"
}

test "updates and zone transfers aren't implemented" {
  update = with_byte(query_for("www.other", a), 2, 5 << 3)
  expect reply_to(update) == [0x12, 0x34, 0xA8, 4, 0, 0, 0, 0, 0, 0, 0, 0]
  expect code_of(reply_to(query_for("other", each(251, 252)))) == "NOTIMP"
}

test "EDNS is answered in kind, and a later version gets BADVERS" {
  asked = query_for("www.other", a)
  expect reply_to(with_edns(asked, 1232)).ends_with([0, 0, 41, 16, 0, 0, 0, 0, 0, 0, 0])

  refused = reply_to(with_edns(asked, 1232, version: 1))
  expect (refused[3] & 0xF) == 0 and refused.ends_with([0, 0, 41, 16, 0, 1, 0, 0, 0, 0, 0])
}

test "a damaged query gets a reply with its id, or none" (damage: List<(u8, u8)>, tail: List<u8>) {
  var datagram = with_edns(query_for("www.acme.test", a), 1232) + tail
  for (at, byte) in damage { datagram[at % datagram.size] = byte }
  match reply_or_none(datagram) {
    some(sent) => expect datagram[2] < 0x80 and sent[..2] == datagram[..2] and sent[2] >= 0x80
    none => expect datagram[2] >= 0x80
  }
}

test "an answer is authoritative, and points to the question's name" {
  asked = query_for("www.acme.test", a)
  header: List<u8> = [0x12, 0x34, 0x85, 0, 0, 1, 0, 1, 0, 0, 0, 0]
  record: List<u8> = [0xC0, 12, 0, 1, 0, 1, 0, 0, 0, 5, 0, 4, 10, 0, 0, 1]
  expect reply_to(asked) == concat([header, asked[12..], record])
}

test "only the Internet class is served" {
  asked = query_for("www.acme.test", a)
  expect code_of(reply_to(with_byte(asked, asked.size - 1, 3))) == "REFUSED"
  expect code_of(reply_to(with_byte(asked, asked.size - 1, 255))) == "NOERROR"
}

test "a mistake in my section changes no reply to a malformed or unsupported query" {
  directory = parse_files(one_site, people: "[ann]\n$address 0.0.0.1\nwww")
  name = each("www.acme.test", "_why.www.acme.test")
  asked = query_for(name, txt)
  for datagram in [
    concat([asked, [0]]),
    with_byte(asked, 2, 0x81),            // a response
    with_byte(asked, 2, 5 << 3),          // an update
    with_byte(asked, asked.size - 1, 3),  // another class
    with_edns(asked, 1232, version: 1),
    query_for(name, 252),
  ] {
    expect respond(directory, :v4(1), datagram) == reply_or_none(datagram)
  }
}

test "a label that holds a dot isn't two labels" {
  asked = with_byte(query_for("www-acme.test", a), 16, '.')
  expect code_of(reply_to(asked)) == "REFUSED"
}

test "only a name's own bytes, in either case, reach its records" {
  for written in "amz09-_".bytes {
    directory = parse_files("x{Char(written)}y.test A 10.0.0.1")
    for number in 0..256 {
      byte = u8(number)
      sent = reply_from(directory, :v4(1), with_byte(query_for("xxy.test", a), 14, byte))
      is_same = byte == written or ('A' <= byte <= 'Z' and byte + 32 == written)
      expect code_of(sent) == if is_same { "NOERROR" } else { "REFUSED" }
    }
  }
}

test "a client subnet doesn't choose another developer's view" {
  people = "[ann]\n$address 192.168.0.1\nwww.acme.test A 127.0.0.1"
  directory = parse_files(one_site, people: people)
  asked = with_edns(query_for("www.acme.test", a), 1232)
  subnet: List<u8> = [0, 8, 0, 8, 0, 1, 32, 0, 192, 168, 0, 1]
  sent = reply_from(directory, :v4(1), with_byte(asked, asked.size - 1, 12) + subnet)
  expect records_of(sent) == [one_site]
}

test "other records in a query are skipped, however their names are written" {
  asked = with_byte(query_for("www.acme.test", a), 11, 1)
  fields: List<u8> = [0, 1, 0, 1, 0, 0, 0, 0, 0, 4, 6, 6, 6, 6]
  names: List<List<u8>> = [[0], [0xC0, 12], [1, 'x', 0], [1, 'x', 0xC0, 12]]
  for owner in names {
    expect records_of(reply_to(with_edns(asked + owner + fields, 1232))) == [one_site]
  }

  expect code_of(reply_to(concat([asked, [0x40, 0], fields]))) == "FORMERR"
}

test "a text of any size arrives whole" {
  text = "x".repeat(each(0, 1, 255, 256, 510, 3000))
  sent = reply_to(with_edns(query_for("t", txt), 4096), shared: "t TXT {text}")
  expect records_of(sent) == ["t TXT {text}"]
}

test "a reply has as many records as the client has room for" {
  shared = List.filled_by(300, n => "www A 10.0.{n / 256}.{n % 256}").join("\n")
  asked = query_for("www", a)
  for (datagram, limit) in [
    (asked, 512),
    (with_edns(asked, 0), 512),
    (with_edns(asked, 1232), 1232),
    (with_edns(asked, 65535), 4096),
  ] {
    sent = reply_to(datagram, shared)
    expect is_truncated(sent) and limit - 16 < sent.size <= limit
    expect records_of(sent).size == (sent.size - datagram.size) / 16
  }
}

test "a chain of 16 aliases is followed, and no longer one" {
  shared = "n17 A 10.0.0.1\n{List.filled_by(17, n => "n{n} CNAME n{n + 1}").join("\n")}"
  records = records_of(reply_to(query_for("n1", a), shared))
  expect records.size == 17 and records[16] == "n17 A 10.0.0.1"
  expect code_of(reply_to(query_for("n0", a), shared)) == "SERVFAIL"
}

test "a record isn't sent without the alias that leads to it" {
  long = List.filled(4, "x".repeat(60)).join(".")
  shared = "a.{long} CNAME b.{long}\nb.{long} A 10.0.0.1"
  sent = reply_to(query_for("a.{long}", a), shared)
  expect is_truncated(sent) and records_of(sent).is_empty()
}
