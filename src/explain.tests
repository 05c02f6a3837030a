import ./client { a, is_truncated, query_for, records_of, summary, txt, with_edns }
import ./fixture { parse_files, reply_from }

const shared = """
  www.acme   A      10.0.0.1
  www.acme   AAAA   fd00::1
  shop.acme  CNAME  www.acme
  """

const teams = "[web]\nwww.acme HIDE"

const people = """
  [ann]
  $address 0.0.0.1
  $team web
  www.acme  A  127.0.0.1

  [bob]
  $address 0.0.0.2
  www.acme  CNAME  shop.acme
  """

const ann: u32 = 1
const bob: u32 = 2
const stranger: u32 = 3

fn reply_to(caller: u32, datagram: [u8], more_shared: Str = "") -> List<u8> {
  directory = parse_files("{shared}\n{more_shared}", teams, people)
  reply_from(directory, :v4(caller), datagram)
}

fn texts_of(sent: [u8]) -> List<Text> {
  records_of(sent).map(record => record.cut_text(" TXT ").1 else panic("it isn't a text"))
}

fn why(caller: u32, name: Str) -> List<Text> {
  texts_of(reply_to(caller, with_edns(query_for("_why.{name}", txt), 1232)))
}

test "an explanation says which layer supplied the answer, and what it hid" {
  expect why(ann, "WWW.acme") == [
    "you are ann, in team web",
    "www.acme comes from personal ann, and hides team web and shared",
    "used personal ann: www.acme A 127.0.0.1",
    "hid team web: www.acme HIDE",
    "hid shared: www.acme A 10.0.0.1",
    "hid shared: www.acme AAAA fd00::1",
  ]
}

test "it follows aliases, and says nothing of other people's overrides" {
  expect why(stranger, "shop.acme") == [
    "your address isn't a developer's, so you see no overrides",
    "shop.acme comes from shared, and hides nothing",
    "www.acme comes from shared, and hides nothing",
    "used shared: shop.acme CNAME www.acme",
    "used shared: www.acme A 10.0.0.1",
    "used shared: www.acme AAAA fd00::1",
  ]
}

test "it explains a loop, and a name that nobody has" {
  expect why(bob, "shop.acme")[1..4] == [
    "shop.acme comes from shared, and hides nothing",
    "www.acme comes from personal bob, and hides shared",
    "the aliases form a loop, or there are more than 16",
  ]
  expect why(bob, "ftp.acme") == ["you are bob, in no team", "ftp.acme isn't in any layer"]
}

test "it gives up on a chain of aliases exactly when the answer does" {
  chain = List.filled_by(17, n => "n{n} CNAME n{n + 1}").join("\n")
  start = each("n0", "n1")
  lines = texts_of(reply_to(ann, with_edns(query_for("_why.{start}", txt), 4096), chain))
  expect lines.any(line => line.contains("more than 16")) == (start == "n0")
}

test "an explanation is only text" {
  expect summary(reply_to(ann, query_for("_why.www.acme", a))) == "NOERROR"
}

test "a long explanation names the layers, and counts the lines that it leaves out" {
  long_text = "www.acme TXT {"x".repeat(3000)}"
  many = List.filled_by(200, n => "www.acme A 10.9.0.{n}").join("\n")
  asked = query_for("_why.www.acme", txt)
  sent = reply_to(ann, each(asked, with_edns(asked, 4096)), "{long_text}\n{many}")
  lines = texts_of(sent)
  expect not is_truncated(sent)
  expect lines[1] == "www.acme comes from personal ann, and hides team web and shared"
  expect lines[lines.size - 1] == "{207 - (lines.size - 1)} lines didn't fit in this reply"
}

test "an explanation is never truncated, whatever room the client has" {
  directory =
    parse_files(shared: List.filled_by(30, n => "www.acme TXT {"x".repeat(n)}").join("\n"))

  for size in 512..700 {
    sent = reply_from(directory, :v4(1), with_edns(query_for("_why.www.acme", txt), u16(size)))
    lines = texts_of(sent)
    expect not is_truncated(sent)
    expect lines.last() == "{32 - (lines.size - 1)} lines didn't fit in this reply"
  }
}

test "the longest name that can have records can be explained" {
  name = "{List.filled(4, "x".repeat(60)).join(".")}.acme"
  expect name.size == 248
  sent = reply_to(ann, with_edns(query_for("_why.{name}", txt), 1232), "{name} A 10.0.0.1")
  expect texts_of(sent).has("used shared: {name} A 10.0.0.1")
}

test "long headings don't crowd out the line that names the layers" {
  long = "x{"é".repeat(3000)}"
  directory = parse_files(
    shared,
    teams: "[{long}]\nwww.acme HIDE",
    people: "[{long}]\n$address 0.0.0.1\n$team {long}\nwww.acme HIDE",
  )

  sent = reply_from(directory, :v4(1), with_edns(query_for("_why.www.acme", txt), 1232))
  cut = "x{"é".repeat(63)}..."
  expect texts_of(sent)[1] == "www.acme comes from personal {cut}, and hides team {cut} and shared"
}

test "a client without EDNS is told the layers of a long name" {
  name = "{List.filled(4, "x".repeat(50)).join(".")}.acme"
  sent = reply_to(ann, query_for("_why.{name}", txt), "{name} A 10.0.0.1")
  expect texts_of(sent)
    == ["it comes from shared, and hides nothing", "2 lines didn't fit in this reply"]
}

type OwnerSize = Int where 1 <= it <= 200

test "whatever the sizes of the names and the reply, every layer is named" (
  owner_size: OwnerSize,
  label_count: u8,
  payload_size: u16?,
) {
  (developer, team) = ("d".repeat(owner_size), "t".repeat(owner_size))
  name = "{"x.".repeat(label_count % 123)}acme"  // This has up to 248 bytes.
  directory = parse_files(
    shared: "{name} A 10.0.0.1",
    teams: "[{team}]\n{name} HIDE",
    people: "[{developer}]\n$address 0.0.0.1\n$team {team}\n{name} HIDE",
  )

  asked = query_for("_why.{name}", txt)
  datagram = if payload_size is some(size) { with_edns(asked, size % 1500) } else { asked }
  sent = reply_from(directory, :v4(1), datagram)
  expect not is_truncated(sent)
  expect texts_of(sent).any(line => {
    line.contains(" comes from personal {developer.first_bytes(20)}")
      and line.contains(", and hides team {team.first_bytes(20)}")
      and line.ends_with(" and shared")
  })
}

test "a mistake's explanation fits any reply, and keeps both ends of a long reason" {
  developer = each("ann", "x{"é".repeat(3000)}"[..])
  value = each("x", "é").repeat(5000)
  people_text = "[{developer}]\n$address 0.0.0.1\nwww A {value}"
  directory = parse_files(shared, people: people_text)
  for label_count in 0..=122 {  // The last gives the longest question.
    asked = query_for("_why.{"x.".repeat(label_count)}acme", txt)
    for datagram in [asked, with_edns(asked, 512), with_edns(asked, 4096)] {
      sent = reply_from(directory, :v4(1), datagram)
      [greeting, reason] = texts_of(sent) else panic("there weren't two lines")
      expect not is_truncated(sent)
      expect greeting.starts_with("you are {developer.first_bytes(30)}")
        and greeting.ends_with(", and your section has a mistake")
      expect reason.starts_with("`{value.first_bytes(50)}")
        and reason.ends_with("` isn't an IPv4 address")
    }
  }
}
