// What callers get when the server has an upstream.
import ./client {
  a, aaaa, any_type, cname, is_authoritative, is_truncated, mx, offers_recursion, query_for,
  records_of, summary, txt, with_edns,
}
import ./fixture { parse_files }
import ./stand_in { Exchange, exchange }

const shared = """
  $zone acme.test
  www.acme.test    A      10.0.0.1
  stage.acme.test  CNAME  site.host.example
  """

const people = """
  [bob]
  $address 0.0.0.3
  [ann]
  $address 0.0.0.2
  $team web
  www.client.com  A      127.0.0.1
  ads.client.com  HIDE
  y.client.com    CNAME  x.client.com
  """

const known = """
  www.client.com     A      192.0.2.1
  www.client.com     AAAA   2001:db8::1
  img.client.com     A      192.0.2.2
  ads.client.com     A      192.0.2.3
  site.host.example  A      192.0.2.4
  y.client.com       A      192.0.2.5
  x.client.com       CNAME  y.client.com
  m.client.com       CNAME  www.client.com
  t.client.com       CNAME  ads.client.com
  back.client.com    CNAME  stage.acme.test
  client.com         MX     10 www.client.com
  """

const ann: u32 = 2
const bob: u32 = 3
const stranger: u32 = 9

fn send(caller: u32, datagram: [u8], more_anns: Str = "", more_known: Str = "") -> Exchange {
  directory = parse_files(shared, teams: "[web]", people: "{people}\n{more_anns}")
  exchange(directory, :v4(caller), datagram, "{known}\n{more_known}")
}

fn ask(caller: u32, name: Str, type_number: u16 = a) -> Text {
  summary(send(caller, query_for(name, type_number)).reply)
}

test "a name that my layers mention, or that's in a zone, is answered without upstream" {
  for (name, type_number, expected) in [
    ("www.client.com", a, "NOERROR, www.client.com A 127.0.0.1"),
    ("www.client.com", aaaa, "NOERROR"),
    ("ads.client.com", a, "NXDOMAIN"),
    ("nope.acme.test", a, "NXDOMAIN"),
  ] {
    Exchange { reply, asked_upstream } = send(ann, query_for(name, type_number))
    expect summary(reply) == expected and asked_upstream.is_empty()
    expect is_authoritative(reply) and offers_recursion(reply)
  }
}

test "any other name comes from upstream, with a TTL of 5 and without authority" {
  expect ask(each(bob, stranger), "www.client.com") == "NOERROR, www.client.com A 192.0.2.1"

  caller = each(ann, bob, stranger)
  asked = query_for("Img.client.com", a)
  header: List<u8> = [0x12, 0x34, 0x81, 0x80, 0, 1, 0, 1, 0, 0, 0, 0]
  record: List<u8> = [0xC0, 12, 0, 1, 0, 1, 0, 0, 0, 5, 0, 4, 192, 0, 2, 2]
  expect send(caller, asked).reply == concat([header, asked[12..], record])
  expect ask(caller, "img.client.com", aaaa) == "NOERROR"
  expect ask(caller, "nope.client.com") == "NXDOMAIN"
}

test "upstream's aliases are followed in my view" {
  to_www = "NOERROR, m.client.com CNAME www.client.com"
  expect ask(ann, "m.client.com") == "{to_www}, www.client.com A 127.0.0.1"
  expect ask(bob, "m.client.com") == "{to_www}, www.client.com A 192.0.2.1"
  expect ask(ann, "m.client.com", aaaa) == to_www
  expect ask(bob, "m.client.com", aaaa) == "{to_www}, www.client.com AAAA 2001:db8::1"

  to_ads = "t.client.com CNAME ads.client.com"
  expect ask(ann, "t.client.com") == "NXDOMAIN, {to_ads}"
  expect ask(bob, "t.client.com") == "NOERROR, {to_ads}, ads.client.com A 192.0.2.3"
}

test "an answer may leave upstream and come back, whatever the first reply said after that" {
  chain = "back.client.com CNAME stage.acme.test, stage.acme.test CNAME site.host.example"
  more_known = each("", "stage.acme.test CNAME img.client.com", "stage.acme.test A 6.6.6.6")
  sent = send(bob, query_for("back.client.com", a), more_known: more_known)
  expect summary(sent.reply) == "NOERROR, {chain}, site.host.example A 192.0.2.4"
  expect sent.asked_upstream == ["back.client.com", "site.host.example"]
}

test "a loop through upstream fails only for the developer who closes it" {
  expect ask(ann, "x.client.com") == "SERVFAIL"
  expect ask(bob, "x.client.com")
    == "NOERROR, x.client.com CNAME y.client.com, y.client.com A 192.0.2.5"
}

test "I get nothing else that upstream's reply has" {
  expect ask(ann, "client.com", each(mx, any_type)) == "NOERROR, client.com MX 10 www.client.com"
}

test "a query for CNAME or all types stops at the first alias, whoever's it is" {
  type_number = each(cname, any_type)
  expect ask(bob, "back.client.com", type_number)
    == "NOERROR, back.client.com CNAME stage.acme.test"

  sent = send(bob, query_for("stage.acme.test", type_number))
  expect summary(sent.reply) == "NOERROR, stage.acme.test CNAME site.host.example"
  expect sent.asked_upstream.is_empty() and is_authoritative(sent.reply)
}

test "the limit of 16 counts my aliases and upstream's together" {
  period = each(1, 2, 3, 17, 18)  // How often an alias is upstream's.
  is_flipped = each(false, true)
  var mine = "", theirs = "n17 A 192.0.2.9"
  for n in 0..17 {
    line = "\nn{n} CNAME n{n + 1}"
    if (n % period == 0) == is_flipped { mine.add(line) } else { theirs.add(line) }
  }

  records = records_of(send(ann, query_for("n1", a), mine, theirs).reply)
  expect records.size == 17 and records[16] == "n17 A 192.0.2.9"
  expect summary(send(ann, query_for("n0", a), mine, theirs).reply) == "SERVFAIL"
}

test "if upstream fails, I get none of the aliases that led there" {
  sent = send(ann, query_for("mine.test", a), "mine.test CNAME a.slow.client.com")
  expect summary(sent.reply) == "SERVFAIL" and sent.asked_upstream == ["a.slow.client.com"]
}

test "a name whose first label is _why is never upstream's" {
  target = each("_why", "_why.client.com")
  more_known = "theirs.test CNAME {target}\n{target} A 6.6.6.6"
  for (name, asked) in [("mine.test", 0), ("theirs.test", 1)] {
    sent = send(ann, query_for(name, a), "mine.test CNAME {target}", more_known)
    expect summary(sent.reply) == "NOERROR, {name} CNAME {target}"
    expect sent.asked_upstream.size == asked
  }

  expect ask(ann, "_why") == "REFUSED"
  expect send(ann, query_for(target, a)).asked_upstream.is_empty()
}

test "a name may have any bytes, and upstream's alias may lead to mine in any case" {
  more_known = "*.é CNAME 0/25.arpa\n0/25.arpa CNAME WWW.Client.com\nWWW.Client.com A 6.6.6.6"
  expect summary(send(ann, query_for("*.é", a), more_known: more_known).reply)
    == "NOERROR, *.é CNAME 0/25.arpa, 0/25.arpa CNAME www.client.com, www.client.com A 127.0.0.1"
}

test "upstream's records keep to the size limits" {
  more_known = List.filled_by(40, n => "big A 192.0.2.{n}").join("\n")
  asked = query_for("big", a)
  small = send(ann, asked, more_known: more_known).reply
  expect is_truncated(small) and 512 - 16 < small.size <= 512
  expect records_of(send(ann, with_edns(asked, 1232), more_known: more_known).reply).size == 40
}

test "a developer with a mistake gets nothing from upstream" {
  typo = "bad.acme.test A 127.0.0.l"
  asked = query_for("img.client.com", a)
  sent = send(ann, asked, typo)
  expect summary(sent.reply) == "SERVFAIL" and sent.asked_upstream.is_empty()
  explained = send(ann, query_for("_why.img.client.com", txt), typo)
  expect summary(explained.reply).ends_with("`127.0.0.l` isn't an IPv4 address")
  expect explained.asked_upstream.is_empty()
  expect summary(send(bob, asked, typo).reply) == "NOERROR, img.client.com A 192.0.2.2"
}

test "a query that isn't served isn't passed on, and is still offered recursion" {
  asked = query_for("img.client.com", a)
  for datagram in [asked + [0], with_edns(asked, 512, version: 1), query_for("client.com", 252)] {
    sent = send(ann, datagram)
    expect sent.asked_upstream.is_empty() and offers_recursion(sent.reply)
  }
}

fn why(caller: u32, name: Str, more_anns: Str = "") -> List<Text> {
  sent = send(caller, with_edns(query_for("_why.{name}", txt), 4096), more_anns)
  expect sent.asked_upstream == send(caller, query_for(name, a), more_anns).asked_upstream
  expect is_authoritative(sent.reply) == sent.asked_upstream.is_empty()
  records_of(sent.reply).map(line => line.trim_prefix("_why.{name} TXT "))
}

test "an explanation follows upstream's aliases into my layers" {
  expect why(ann, "m.client.com") == [
    "you are ann, in team web",
    "m.client.com comes from upstream, and hides nothing",
    "www.client.com comes from personal ann, and hides upstream",
    "used upstream: m.client.com CNAME www.client.com",
    "used personal ann: www.client.com A 127.0.0.1",
  ]
  expect why(bob, "www.client.com")[1..] == [
    "www.client.com comes from upstream, and hides nothing",
    "used upstream: www.client.com A 192.0.2.1",
  ]
  expect why(ann, "x.client.com").has("the aliases form a loop, or there are more than 16")
}

test "only a name outside the zones hides upstream" {
  expect why(ann, "ads.client.com")[1..] == [
    "ads.client.com comes from personal ann, and hides upstream",
    "used personal ann: ads.client.com HIDE",
  ]
  expect why(ann, "www.acme.test")[1] == "www.acme.test comes from shared, and hides nothing"
  expect why(ann, "nope.acme.test")[1] == "nope.acme.test isn't in any layer"
}

test "an explanation lists no records if upstream had none" {
  name = each("nope.client.com", "client.com")
  expect why(bob, name)[1..] == ["{name} comes from upstream, and hides nothing"]
}

test "an explanation asks upstream only for what it explains" {
  expect send(bob, query_for("_why.img.client.com", a)).asked_upstream.is_empty()
  expect why(bob, "_why.client.com")[1..] == ["_why.client.com isn't in any layer"]
}

test "an explanation says that upstream failed, and how the aliases led there" {
  expect why(ann, "mine.test", "mine.test CNAME a.slow.client.com")[1..] == [
    "mine.test comes from personal ann, and hides upstream",
    "upstream gave no usable answer",
    "a.slow.client.com comes from upstream, and hides nothing",
    "used personal ann: mine.test CNAME a.slow.client.com",
  ]
}

test "the smallest reply names every layer, and upstream's failure" {
  owner = "o".repeat(each(1, 30, 200))
  for label_count in 0..=122 {  // The last gives the longest question.
    name = "{"x.".repeat(label_count)}test"
    line = "{name} CNAME a.slow.client.com"
    directory = parse_files(
      shared: line,
      teams: "[{owner}]\n{line}",
      people: "[{owner}]\n$address 0.0.0.2\n$team {owner}\n{line}",
    )

    sent = exchange(directory, :v4(ann), with_edns(query_for("_why.{name}", txt), 512), known).reply
    lines = records_of(sent).map(record => record.trim_prefix("_why.{name} TXT "))
    expect not is_truncated(sent) and lines.has("upstream gave no usable answer")
    expect lines.any(it => it.contains("from personal o") and it.ends_with("shared and upstream"))
    shown = lines.count(it => not it.ends_with("didn't fit in this reply"))
    expect shown == 7 or lines[shown].starts_with("{7 - shown} line")
  }
}
