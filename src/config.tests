fn shared_mistake(text: Str) -> Text {
  _ = parse_shared(text) catch mistake { return "{mistake}" }
  "no mistake"
}

test "a mistake in a record is reported with its file and line" {
  expect shared_mistake("# sites\n\nwww A 10.0.0.256")
    == "shared.txt:3: `10.0.0.256` isn't an IPv4 address"
  expect shared_mistake("www A ::1") == "shared.txt:1: `::1` isn't an IPv4 address"
  expect shared_mistake("www AAAA 10.0.0.1") == "shared.txt:1: `10.0.0.1` isn't an IPv6 address"
  expect shared_mistake("*.acme A 10.0.0.1") == "shared.txt:1: `*.acme` isn't a domain name"
  expect shared_mistake("$zone a b") == "shared.txt:1: `a b` isn't a domain name"
  expect shared_mistake(each("www", "www MX 10 mail")).starts_with("shared.txt:1: expected A, ")
}

test "a text has at most 3,000 bytes" {
  expect shared_mistake("www TXT {"x".repeat(3000)}") == "no mistake"
  expect shared_mistake("www TXT {"x".repeat(3001)}")
    == "shared.txt:1: a text has at most 3000 bytes"
}

test "tabs, CR LF, a byte-order mark and lower-case types are accepted" {
  expect shared_mistake("\u{FEFF}$zone\tacme\r\n  www.acme.\ta\t10.0.0.1 \r\n") == "no mistake"
}
