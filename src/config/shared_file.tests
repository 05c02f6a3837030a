import ../config { shared_mistake }

const preview_line = "$preview p.acme A 10.0.0.9"

test "there's one preview zone, and no shared record is under it" {
  expect shared_mistake("{preview_line}\n$preview p.acme AAAA ::1\np.acme TXT top") == "no mistake"
  expect shared_mistake("main.p.acme A 10.0.0.1\n{preview_line}")
    == "shared.txt:1: the names under p.acme are kept for previews"
  expect shared_mistake("{preview_line}\n$preview q.acme A 10.0.0.9")
    == "shared.txt:2: the preview zone is already p.acme"
  expect shared_mistake("{preview_line}\n$preview p.acme CNAME www")
    .contains("beside another record")
  expect shared_mistake("$preview p HIDE") == "shared.txt:1: previews need a record, and not HIDE"
  expect shared_mistake("$preview {List.filled(3, "x".repeat(61)).join(".")} A 10.0.0.9")
    == "shared.txt:1: a preview zone has at most 184 bytes"
}

test "the preview zone has to be legal in a host name" {
  zone = each("my_previews.acme", "p._acme", "-p.acme", "p-.acme")
  expect shared_mistake("$preview {zone} A 10.0.0.9")
    == "shared.txt:1: `{zone}` isn't a host name, so no preview name would be"
  expect shared_mistake("$preview My-2.xn--80ak6aa92e. A 10.0.0.9") == "no mistake"
}
