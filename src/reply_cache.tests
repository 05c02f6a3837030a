import ./client { a, aaaa, any_type, cname, query_for, summary, txt, with_edns }
import ./fixture { parse_files }
import ./stand_in { Exchange, exchange_at }

const shared = """
  $zone acme.test
  stage.acme.test  CNAME  site.host.example
  """

const people = """
  [bob]
  $address 0.0.0.3
  [ann]
  $address 0.0.0.2
  """

const known = """
  img.client.com     A      192.0.2.2
  site.host.example  A      192.0.2.4          ttl=10
  cdn.client.com     CNAME  img.client.com     ttl=2
  gone.client.com    CNAME  nope.client.com    ttl=3
  now.client.com     A      192.0.2.7          ttl=0
  m.client.com       CNAME  now.client.com     ttl=20
  back.client.com    CNAME  stage.acme.test
  far.client.com     A      192.0.2.9          ttl=4294967295
  loop.client.com    CNAME  loop.client.com    ttl=4
  """

const ann: u32 = 2
const bob: u32 = 3

data Server { cache: ReplyCache = ReplyCache.new(), time: Duration = 0s, anns: Text = "" }

fn Server.ask(edit self, caller: u32, name: Str, type_number: u16 = a) -> Exchange {
  directory = parse_files(shared, teams: "", people: "{people}\n{@anns}")
  datagram = with_edns(query_for(name, type_number), 4096)
  exchange_at(@time, edit @cache, directory, :v4(caller), datagram, known)
}

test "an answer is remembered for 30 seconds or its smallest TTL, however often it's used" {
  for (name, type_number, time) in [
    ("img.client.com", a, 30s),
    ("far.client.com", a, 30s),
    ("nope.client.com", a, 30s),
    ("now.client.com", aaaa, 30s),
    ("stage.acme.test", a, 10s),
    ("back.client.com", a, 10s),
    ("cdn.client.com", a, 2s),
    ("cdn.client.com", aaaa, 2s),
    ("_why.cdn.client.com", txt, 2s),
    ("gone.client.com", a, 3s),
    ("loop.client.com", a, 4s),
    ("m.client.com", cname, 20s),
    ("m.client.com", any_type, 20s),
  ] {
    var server = Server {}
    first = server.ask(bob, name, type_number)
    for later in [0s, time / 2, time - 1ms] {
      server.time = later
      expect server.ask(bob, name, type_number) == Exchange { ..first, asked_upstream: [] }
    }

    server.time = time
    expect server.ask(bob, name, type_number) == first and not first.asked_upstream.is_empty()
  }
}

test "an answer with a TTL of 0, or that upstream didn't give, is asked for each time" {
  var server = Server {}
  name = each("now.client.com", "m.client.com", "a.slow.client.com")
  for _ in 0..2 { expect server.ask(bob, name).asked_upstream == [name] }
}

test "an answer is remembered for its name in any case, for its explanation, and for anyone" {
  var server = Server {}
  (first, second) = each((0, 1), (1, 0))
  queries = [("IMG.Client.com", a), ("_why.img.client.com", txt)]
  expect server.ask(bob, queries[first].0, queries[first].1).asked_upstream.size == 1
  expect server.ask(each(ann, bob, 9), queries[second].0, queries[second].1).asked_upstream.size
    == 0
  expect server.ask(bob, "img.client.com", aaaa).asked_upstream.size == 1
}

test "a remembered reply goes through each caller's own view, whoever asked first" {
  var server = Server { anns: "img.client.com A 127.0.0.1" }
  (first, second) = each((ann, bob), (bob, ann))
  for count, caller in [first, second, first] {
    sent = server.ask(caller, "cdn.client.com")
    address = if caller == ann { "127.0.0.1" } else { "192.0.2.2" }
    expect summary(sent.reply)
      == "NOERROR, cdn.client.com CNAME img.client.com, img.client.com A {address}"
    expect sent.asked_upstream.is_empty() == (count > 0)
  }
}

test "the TTL of a record that I override doesn't count for me, and still does for others" {
  var server = Server { anns: "now.client.com A 127.0.0.1" }
  mine = server.ask(ann, "m.client.com")
  server.time = 19s
  expect server.ask(ann, "m.client.com") == Exchange { ..mine, asked_upstream: [] }
  expect server.ask(bob, "m.client.com").asked_upstream == ["m.client.com"]
}

test "my own alias leaves no old answer for those who ask about its target" {
  var server = Server { anns: "mine.test CNAME img.client.com" }
  expect server.ask(ann, "mine.test").asked_upstream == ["img.client.com"]
  expect server.ask(bob, "img.client.com").asked_upstream == ["img.client.com"]
}

test "an edit or a mistake takes effect whatever is remembered" {
  var server = Server {}
  real = "NOERROR, img.client.com A 192.0.2.2"
  for (anns, expected) in [
    ("", real),
    ("img.client.com A 127.0.0.1", "NOERROR, img.client.com A 127.0.0.1"),
    ("img.client.com HIDE", "NXDOMAIN"),
    ("img.client.com A 127.0.0.l", "SERVFAIL"),
    ("", real),
  ] {
    server.anns = anns
    expect summary(server.ask(ann, "img.client.com").reply) == expected
  }
}

fn question_for(number: Int) -> Question {
  Question { name: name.parse("n{number}.test") else panic("that isn't a name"), type_number: 65 }
}

test "once there are too many replies or too many bytes, the oldest are forgotten" {
  (count, record_size, least, most) = each((10_500, 1, 10_000, 10_000), (200, 100_000, 80, 83))
  var cache = ReplyCache.new()
  for number in 0..count {
    asked = question_for(number)
    var reply = Reply {}
    reply.records[asked.name] = [:other(65, List.filled(record_size, u8(0)))]
    cache.remember(asked.name, asked, Heard { reply, at: MonotonicTime.distant_past() })
  }

  kept = cache.replies.size()
  expect least <= kept <= most
  expect Set.of(cache.replies.entries.map(entry => entry.key.forwarded))
    == Set.of(List.filled_by(kept, age => question_for(count - 1 - age)))
}
