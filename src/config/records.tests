import ../config { mistake_in, people_mistake, shared_mistake }
import ../fixture { contents_of }

test "a mistake in a record is reported with its file and line" {
  expect shared_mistake("# sites\n\nwww A 10.0.0.256")
    == "shared.txt:3: `10.0.0.256` isn't an IPv4 address"
  expect shared_mistake("www A ::1") == "shared.txt:1: `::1` isn't an IPv4 address"
  expect shared_mistake("www AAAA 10.0.0.1") == "shared.txt:1: `10.0.0.1` isn't an IPv6 address"
  expect shared_mistake("*.acme A 10.0.0.1") == "shared.txt:1: `*.acme` isn't a domain name"
  expect shared_mistake("$zone a b") == "shared.txt:1: `a b` isn't a domain name"
  expect shared_mistake(each("www", "www MX 10 mail")).starts_with("shared.txt:1: expected A, ")
}

test "a text has at most 3,000 bytes" {
  expect shared_mistake("www TXT {"x".repeat(3000)}") == "no mistake"
  expect shared_mistake("www TXT {"x".repeat(3001)}")
    == "shared.txt:1: a text has at most 3000 bytes"
}

test "one layer can't both hide a name and give it records" {
  teams = each("[web]\nwww HIDE\nwww A 10.0.0.1", "[web]\nwww A 10.0.0.1\nwww HIDE")
  expect mistake_in(contents_of("", teams)).starts_with("teams.txt:3: `www` can't have ")
  expect people_mistake("[ann]\nwww HIDE A").starts_with("only ann: people.txt:2: expected A, ")
}

test "an alias is its name's only record in a layer" {
  expect shared_mistake("www CNAME a\nwww {each("CNAME b", "A 10.0.0.1", "HIDE")}")
    == "shared.txt:2: `www` can't have CNAME or HIDE beside another record"
  expect shared_mistake("www CNAME a\nwww CNAME A.") == "no mistake"
}

test "a name can't take an explanation's place, or be too long to have one" {
  expect shared_mistake("_WHY.www TXT hello")
    == "shared.txt:1: names that begin with _why are kept for explanations"
  expect shared_mistake("_why A 1.2.3.4") == "no mistake"
  expect shared_mistake("{List.filled(5, "x".repeat(49)).join(".")} A 10.0.0.1")
    == "shared.txt:1: a name has at most 248 bytes"
}

test "a name has at most 500 records in a layer" {
  lines = List.filled_by(501, n => "www TXT {n}")
  expect shared_mistake(lines[..500].join("\n")) == "no mistake"
  expect shared_mistake(lines.join("\n"))
    == "shared.txt:501: `www` can't have more than 500 records"
}
