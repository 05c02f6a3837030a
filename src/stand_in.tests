// A resolver for the tests, which shares no code with the server, and a way to ask through it.
import addr { Addr }
import ./client { a, aaaa, cname, mx, question_of, record, reply_with, spelled, txt }
import ./directory { Directory }
import ./fixture { reply_from }
import ./reply_cache { Heard, ReplyCache }
import ./respond { question_in }
import ./upstream
import ./view

// `known` has a line for each record, such as "img.client.com A 192.0.2.2", which may end in a TTL
// such as "ttl=2". The reply follows the aliases, and its answers then have every known record that
// isn't an alias, whatever its name.
pub fn resolve(known: Str, query: [u8]) -> List<u8> {
  lines = known.lines().map(line => line.words().list()).filter(words => not words.is_empty())
  var name = question_of(query).0, aliases = List<List<u8>>()
  while lines.first_where(words => words[0] == name and words[1] == "CNAME") is some(alias) {
    if aliases.has(record_of(alias)) { break }
    aliases.push(record_of(alias))
    name = alias[2]
  }

  others = lines.filter(words => words[1] != "CNAME").map(words => record_of(words))
  var reply = reply_with(query, aliases + others, others)
  if not lines.any(words => words[0] == name) { reply[3] |= 3 }
  reply
}

fn record_of(words: [Str]) -> List<u8> {
  owner = spelled(words[0])
  ttl = u32(words.last()?.strip_prefix("ttl=")?.to_int() else 300)
  match (words[1], addr.parse(words[2])) {
    ("A", some(address)) => record(owner, a, address.bytes(), ttl)
    ("AAAA", some(address)) => record(owner, aaaa, address.bytes(), ttl)
    ("CNAME", _) => record(owner, cname, spelled(words[2]), ttl)
    ("MX", _) => record(owner, mx, [0, 10] + spelled(words[3]), ttl)
    ("TXT", _) => record(owner, txt, [u8(words[2].size)] + words[2].bytes, ttl)
    else => panic("the record isn't of a known type")
  }
}

pub data Exchange { reply: List<u8>, asked_upstream: List<Text> }

// Answers a datagram as a server that has just started does.
pub fn exchange(directory: Directory, caller: Addr, datagram: [u8], known: Str) -> Exchange {
  var cache = ReplyCache.new()
  exchange_at(0s, edit cache, directory, caller, datagram, known)
}

// Answers a datagram as the server does, with an upstream that never answers for names under slow.
pub fn exchange_at(
  time: Duration,
  edit cache: ReplyCache,
  directory: Directory,
  caller: Addr,
  datagram: [u8],
  known: Str,
) -> Exchange {
  now = MonotonicTime.distant_past() + time
  var asked_upstream = List<Text>(), fetched = view.Fetched()
  if directory.standing_of(caller, view.Fetched()) is :served(seen)
      and question_in(datagram) is some(first) {
    fetched = cache.recall(seen, first, now) else seen.fetch(first, question => {
      query = upstream.encode(7, question)
      name = question_of(query).0
      asked_upstream.push(name)
      if name.contains(".slow.") { return none }
      :answered(given) = upstream.parse(7, question, resolve(known, query)) else return none
      cache.remember(first.name, question, Heard { reply: given, at: now })
      given
    })
  }

  reply = reply_from(directory, caller, datagram, fetched)
  Exchange { reply, asked_upstream }
}
