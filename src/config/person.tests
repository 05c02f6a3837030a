import ../config { people_mistake }

test "a developer has real addresses and at most one team, and can't add a zone" {
  expect people_mistake("[ann]\n$address laptop")
    == "only ann: people.txt:2: `laptop` isn't an IP address"
  expect people_mistake("[ann]\n$address ::1{each(" # laptop", "#", "\t::2")}")
    == "only ann: people.txt:2: nothing may follow ::1 on its line, not even a comment"
  expect people_mistake("[ann]\n$team qa") == "only ann: people.txt:2: teams.txt has no [qa]"
  expect people_mistake("[ann]\n$team web\n$team ops")
    == "only ann: people.txt:3: a developer has only one team"
  expect people_mistake("[ann]\n$zone acme")
    == "only ann: people.txt:2: `$zone` isn't a domain name"
}

// So a line whose whole value is an address has nothing after that address.
expect addr.parse("{each("10.0.0.1", "fe80::1", "fe80::1%a")}{each(" ", "\t", "#")}b") is none
