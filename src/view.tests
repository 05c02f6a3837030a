// What callers get from their layers. forwarding.tests has what they get through upstream.
import addr
import ./client { a, aaaa, any_type, cname, query_for, summary, txt }
import ./fixture { parse_files, reply_from }

const shared = """
  $zone acme.test
  $zone lab.eu.acme.test
  www.acme.test     A     10.0.0.1
  www.acme.test     A     10.0.0.2
  WWW.acme.test.    A     10.0.0.1
  www.acme.test     AAAA  fd00::1
  www.acme.test     TXT   "v=1  # staging"
  api.v2.acme.test  A     10.0.0.3
  www.client.com    A     10.0.0.4
  shop.acme.test    CNAME  www.acme.test
  old.acme.test     CNAME  shop.acme.test
  gone.acme.test    CNAME  nothing.acme.test
  cdn.acme.test     CNAME  cdn.example.net
  """

const teams = """
  [web]
  www.acme.test   A  10.1.0.1
  www.client.com  HIDE
  [ops]
  """

const people = """
  [ann]
  $address 192.168.0.1
  $address fd00::a
  $team web
  www.acme.test       A  127.0.0.1
  www.client.com      A  127.0.0.1
  new.idea.acme.test  A  127.0.0.1

  [bob]
  $team web
  $address 192.168.0.2

  [cy]
  $address 192.168.0.3
  www.acme.test  HIDE
  cdn.acme.test  A  127.0.0.1
  nothing.acme.test  CNAME  gone.acme.test
  """

const ann = "192.168.0.1"
const bob = "192.168.0.2"
const cy = "192.168.0.3"
const stranger = "192.168.0.99"

fn ask(name: Str, type_number: u16 = a, by: Str = stranger) -> Text {
  directory = parse_files(shared, teams, people)
  caller = addr.parse(by) else panic("that isn't an address")
  summary(reply_from(directory, caller, query_for(name, type_number)))
}

test "a name gives its records of the type that was asked for, each once" {
  expect ask("www.acme.test") == "NOERROR, www.acme.test A 10.0.0.1, www.acme.test A 10.0.0.2"
  expect ask("Www.ACME.test", aaaa) == "NOERROR, Www.ACME.test AAAA fd00::1"
  expect ask("www.acme.test", txt) == "NOERROR, www.acme.test TXT v=1  # staging"
  expect ask("www.acme.test", any_type).count("www.acme.test") == 4
  expect ask("www.acme.test", 65) == "NOERROR"
}

test "an unknown name doesn't exist if it's in a zone, and is otherwise refused" {
  expect ask(each("ftp.acme.test", "a.www.acme.test")) == "NXDOMAIN"
  expect ask(each("client.com", "test", "notacme.test", "acme.test.com")) == "REFUSED"
  expect ask("www.client.com") == "NOERROR, www.client.com A 10.0.0.4"
}

test "a zone's top exists, and so does a name that has others under it" {
  expect ask(each("acme.test", "v2.acme.test", "eu.acme.test", "lab.eu.acme.test")) == "NOERROR"
}

test "a developer's own override wins, and then their team's" {
  expect ask("www.acme.test", by: each(ann, "fd00::a", "::ffff:192.168.0.1"))
    == "NOERROR, www.acme.test A 127.0.0.1"
  expect ask("www.acme.test", by: bob) == "NOERROR, www.acme.test A 10.1.0.1"
  expect ask("api.v2.acme.test", by: each(ann, bob, cy)) == "NOERROR, api.v2.acme.test A 10.0.0.3"
}

// Otherwise a browser that prefers IPv6 would still reach the staging copy.
test "an override hides the lower layers' records of other types too" {
  expect ask("www.acme.test", each(aaaa, txt), by: each(ann, bob)) == "NOERROR"
  expect ask("www.acme.test", any_type, by: ann) == "NOERROR, www.acme.test A 127.0.0.1"
}

test "HIDE removes a name, unless a higher layer brings it back" {
  expect ask("www.acme.test", each(a, aaaa, txt, any_type), by: cy) == "NXDOMAIN"
  expect ask("www.client.com", by: bob) == "NXDOMAIN"
  expect ask("www.client.com", by: ann) == "NOERROR, www.client.com A 127.0.0.1"
}

test "nobody else can tell that a developer has added a name" {
  expect ask("idea.acme.test", by: ann) == "NOERROR"
  expect ask(each("idea.acme.test", "new.idea.acme.test"), by: each(bob, cy, stranger))
    == "NXDOMAIN"
}

test "an alias is followed in the caller's own view" {
  chain = "old.acme.test CNAME shop.acme.test, shop.acme.test CNAME www.acme.test"
  expect ask("old.acme.test", aaaa) == "NOERROR, {chain}, www.acme.test AAAA fd00::1"
  expect ask("old.acme.test", by: ann) == "NOERROR, {chain}, www.acme.test A 127.0.0.1"
  expect ask("old.acme.test", aaaa, by: ann) == "NOERROR, {chain}"
  expect ask("old.acme.test", by: cy) == "NXDOMAIN, {chain}"
}

test "an alias isn't followed if it's what was asked for" {
  expect ask("old.acme.test", each(cname, any_type))
    == "NOERROR, old.acme.test CNAME shop.acme.test"
}

test "an alias may lead nowhere, or out of the zones" {
  expect ask("gone.acme.test") == "NXDOMAIN, gone.acme.test CNAME nothing.acme.test"
  expect ask("cdn.acme.test") == "NOERROR, cdn.acme.test CNAME cdn.example.net"
}

test "an override hides a lower layer's alias" {
  expect ask("cdn.acme.test", by: cy) == "NOERROR, cdn.acme.test A 127.0.0.1"
  expect ask("cdn.acme.test", each(aaaa, cname), by: cy) == "NOERROR"
}

test "an override that closes a loop of aliases fails only for its owner" {
  expect ask("gone.acme.test", by: cy) == "SERVFAIL"
  expect ask("gone.acme.test", by: ann).starts_with("NXDOMAIN")
}
