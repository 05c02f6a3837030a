// These tests run the real main on a simulated network and clock.
import io
import server/scenarios {
  checkpoint, power_loss, read_file, reload_config, set_disk_fault, wait, run_command, send_sigterm,
  write_file,
}
import ./client { a, query_for, records_of, summary, txt }
import ./scene { Setup, arguments, ask, branch_at, restart_with, send, shared, with_server }

with scenarios

test "the server goes on answering after junk" {
  with_server(() => {
    expect send("junk").is_empty()
    expect ask("www.acme.test") == "NOERROR, www.acme.test A 10.0.0.1"
  })
}

test "the server goes on answering after a datagram that's too large" {
  with_server(() => {
    expect send(List.filled(each(4097, 65000), u8(1))).is_empty()
    expect ask("www.acme.test") == "NOERROR, www.acme.test A 10.0.0.1"
  })
}

test "SIGTERM stops the server at once" {
  with_server(() => {
    since = checkpoint()
    send_sigterm()
    expect since.exit_codes() == [0] and checkpoint().at - since.at < 1000
  })
}

test "the server doesn't start with a mistake in its files, or without one of them" {
  with_server(() => {
    send_sigterm()
    write_file("config/shared.txt", "www A nowhere")
    mistaken = run_command(arguments)
    expect mistaken.exit_code == 2
    expect mistaken.stderr.contains("shared.txt:1: `nowhere` isn't an IPv4 address")

    scenarios.remove_file("config/shared.txt")
    missing = run_command(arguments)
    expect missing.exit_code == 2 and missing.stderr.contains("shared.txt")
  })
}

test "the view is chosen by the address that the query came from" {
  people = """
    [ann]
    $address 127.0.0.2
    www.acme.test A 192.168.0.2
    [bob]
    $address 127.0.0.1
    www.acme.test A 192.168.0.1
    """
  with_server(Setup { people }, () => {
    expect ask("www.acme.test") == "NOERROR, www.acme.test A 192.168.0.1"
  })
}

test "an edit to any of the files takes effect within a few seconds" {
  with_server(Setup { people: "[ann]\n$address 127.0.0.1\n$team web" }, () => {
    wait(5s)
    (file, text, name) = each(
      ("shared", "{shared}\nnew.acme.test A 10.0.0.9", "new.acme.test"),
      ("teams", "[web]\nnew.acme.test A 10.0.0.9", "new.acme.test"),
      ("people", "[ann]\n$address 127.0.0.1\nnew.acme.test A 10.0.0.9", "new.acme.test"),
      ("branches", "new", "new.preview.test"),
    )
    expect ask(name) == "NXDOMAIN"
    write_file("config/{file}.txt", text)
    wait(3s)
    expect ask(name) == "NOERROR, {name} A 10.0.0.9"
  })
}

fn rename_into_place(file: Str, contents: Str) {
  scenarios.main_host().run_function(() => {
    io.save("config/{file}.txt", contents, durable: false) catch e { panic("{e}") }
  })
}

fn ann_with(address: Str) -> Text { "[ann]\n$address 127.0.0.1\nwww.acme.test A {address}" }

fn gets_www(address: Str) -> Bool { ask("www.acme.test") == "NOERROR, www.acme.test A {address}" }

test "my edit takes effect while the list of branches is refreshed every second" {
  with_server(Setup { people: ann_with("127.0.0.1") }, () => {
    for second in 0..13 {
      rename_into_place("branches", "fix/login")
      if second == 3 { rename_into_place("people", ann_with("127.0.0.9")) }
      wait(1s)
    }

    expect gets_www("127.0.0.9")
  })
}

type File = shared | teams | people | branches
type Gap = Int where 2 <= it <= 25  // in tenths of a second

// Each version differs from the last, and a new branch has to be saved before it's served.
fn File.version(self, number: Int, anns_address: Str) -> Text {
  match self {
    :shared => "{shared}\nnote.acme.test TXT {number}"
    :teams => "[web]\nnote.acme.test TXT {number}"
    :people => "{ann_with(anns_address)}\n[bob]\nnote.acme.test TXT {number}"
    :branches => "fix/{number}"
  }
}

// Goes round and round the steps for exactly that long, and calls `after_step` after each.
fn keep_renaming(steps: [(File, Gap)], time: Duration, anns_address: Str, after_step: fn()) {
  var left = time, number = 0
  while left > 0s {
    (file, gap) = steps[number % steps.size]
    rename_into_place(file.name, file.version(number, anns_address))
    pause = min(100ms * gap, left)
    wait(pause)
    after_step()
    left -= pause
    number += 1
  }
}

test "however files are renamed into place, my edit takes effect in 10 seconds, and stays" (
  steps: [(File, Gap); 3],
  edit_at: Gap,
  is_disk_slow: Bool,
) {
  with_server(Setup { people: ann_with("127.0.0.1") }, () => {
    if is_disk_slow { set_disk_fault(:slow(300ms), optional: true) }
    keep_renaming(steps, 200ms * edit_at, "127.0.0.1", () => {})
    rename_into_place("people", ann_with("127.0.0.9"))
    keep_renaming(steps, 10s, "127.0.0.9", () => {})
    expect gets_www("127.0.0.9")
    keep_renaming(steps, 3s, "127.0.0.9", () => { expect gets_www("127.0.0.9") })
  })
}

test "a file that's being written in place or is empty isn't loaded, whatever else is renamed" {
  with_server(Setup { people: ann_with("127.0.0.1") }, () => {
    (is_new_file, piece) = (each(false, true), each("# more to come\n", ""))
    gap: Gap = each(2, 9)
    keep_renaming([(:branches, gap)], each(0s, 2500ms), "", () => {})
    if is_new_file { scenarios.remove_file("config/people.txt") }
    var written: Text = piece
    write_file("config/people.txt", written)
    keep_renaming([(:teams, gap)], 12s, "", () => {
      expect gets_www("127.0.0.1")
      written.add(piece)
      write_file("config/people.txt", written)
    })

    write_file("config/people.txt", written + ann_with("127.0.0.9"))
    keep_renaming([(:teams, gap)], 10s, "", () => {})
    expect gets_www("127.0.0.9")
  })
}

test "two files that are renamed into place in quick succession are loaded together" {
  with_server(Setup { people: ann_with("127.0.0.1") }, () => {
    wait(each(200ms, 700ms))
    since = checkpoint()
    rename_into_place("people", "{ann_with("127.0.0.9")}\n$team ops")
    wait(800ms)
    rename_into_place("teams", "[ops]")
    wait(3s)
    expect gets_www("127.0.0.9") and not since.was_logged("teams.txt has no [ops]")
  })
}

test "the log tells of a file that keeps being written, is newly empty or has shrunk" {
  with_server(() => {
    since = checkpoint()
    for count in 1..=14 {
      write_file("config/teams.txt", "#".repeat(count))
      wait(500ms)
    }

    expect since.was_logged("a file keeps changing in place")
    write_file("config/branches.txt", "")
    wait(3s)
    expect since.was_logged("is empty (if that's intended, put a blank line in it)")
    write_file("config/branches.txt", "\n")
    wait(3s)
    expect since.was_logged("had 9 bytes and now has 1")
  })
}

test "a team's mistake is logged, and the answers stay as they were until it's mended" {
  with_server(() => {
    since = checkpoint()
    reload_config([("config/teams.txt", "[web]\nwww A laptop"), ("config/branches.txt", "new")])
    wait(3s)
    expect since.was_logged("teams.txt:2: `laptop` isn't an IPv4 address")
    expect branch_at("fix-login") == "fix/login" and branch_at("new") is none

    reload_config([("config/teams.txt", "[web]")])
    wait(3s)
    expect branch_at("new") == "new"
  })
}

test "Ann's typo neither holds back Bob's edit nor keeps the server from starting" {
  with_server(() => {
    people = """
      [ann]
      www.acme.test A 127.0.0.l
      [bob]
      $address 127.0.0.1
      www.acme.test A 10.3.3.3
      """
    since = checkpoint()
    if each(true, false) {
      reload_config([("config/people.txt", people), ("config/branches.txt", "fix/nav")])
      wait(3s)
    } else {
      send_sigterm()
      write_file("config/people.txt", people)
      restart_with("fix/nav")
    }

    expect ask("www.acme.test") == "NOERROR, www.acme.test A 10.3.3.3"
    expect branch_at("fix-nav") == "fix/nav"
    expect since.was_logged("people.txt:2: `127.0.0.l` isn't an IPv4 address")
  })
}

test "a developer whose team is removed gets SERVFAIL and is told why, until it's back" {
  with_server(Setup { people: "[ann]\n$team web\n$address 127.0.0.1" }, () => {
    since = checkpoint()
    reload_config([("config/teams.txt", "[ops]")])
    wait(3s)
    expect ask("www.acme.test") == "SERVFAIL"
    expect summary(send(query_for("_why.www", txt))).ends_with(" TXT teams.txt has no [web]")
    expect since.was_logged("people.txt:2: teams.txt has no [web]")

    reload_config([("config/teams.txt", "[web]")])
    wait(3s)
    expect ask("www.acme.test") == "NOERROR, www.acme.test A 10.0.0.1"
  })
}

test "a comment after my address gets me SERVFAIL, and not a stranger's answers" {
  with_server(
    Setup { people: "[ann]\n$address 127.0.0.1 # laptop\nwww.acme.test A 127.0.0.1" },
    () => { expect ask("www.acme.test") == "SERVFAIL" },
  )
}

test "a lost heading is refused, so Bob doesn't get Ann's overrides" {
  people = """
    [ann]
    $address 127.0.0.2
    www.acme.test A 192.168.0.2
    [bob]
    $address 127.0.0.1
    """
  with_server(Setup { people }, () => {
    since = checkpoint()
    reload_config([("config/people.txt", people.replace("[bob]", each("#[bob]", "bob]", "")))])
    wait(3s)
    expect ask("www.acme.test") == "NOERROR, www.acme.test A 10.0.0.1"
    expect since.was_logged("people.txt:5: ") and since.was_logged("a heading may be missing")

    send_sigterm()
    expect run_command(arguments).exit_code == 2
  })
}

test "a byte that isn't UTF-8 is logged with its line, like any other mistake" {
  with_server(() => {
    since = checkpoint()
    file = each("shared.txt", "teams.txt", "people.txt")
    reload_config([("config/{file}", concat(["# café\r\n\n# caf", [0xE9], each("", "\n# more")]))])
    wait(3s)
    expect since.was_logged("{file}:3: this line isn't UTF-8")
  })
}

test "a file that's removed or emptied leaves the answers as they were, until it's back" {
  people = "[ann]\n$address 127.0.0.1\n$team web\nmine.acme.test CNAME www.acme.test"
  with_server(Setup { people }, () => {
    wait(5s)
    (file, text) =
      each(("shared", shared), ("teams", "[web]"), ("people", people), ("branches", "new"))
    path = "config/{file}.txt"
    if each(true, false) { scenarios.remove_file(path) } else { write_file(path, "") }
    wait(10s)
    expect ask("mine.acme.test")
      == "NOERROR, mine.acme.test CNAME www.acme.test, www.acme.test A 10.0.0.1"
    expect branch_at("fix-login") == "fix/login"

    write_file(path, text)
    write_file("config/branches.txt", "new")
    wait(3s)
    expect branch_at("new") == "new"
  })
}

test "callers who ask during a reload each get a whole answer, old or new" {
  with_server(() => {
    edited = "$preview preview.test A 10.0.0.9\nwww.acme.test CNAME new.preview.test"
    before = "NOERROR, www.acme.test A 10.0.0.1"
    after = "NOERROR, www.acme.test CNAME new.preview.test, new.preview.test A 10.0.0.9"
    replies = simulate(only: [], () => tasks.map_index(4, n => {
      if n == 1 {
        reload_config([("config/shared.txt", edited), ("config/branches.txt", "new")])
      }

      summary(send(query_for("www.acme.test", a), client: "client-{n}"))
    }))

    expect replies.all(answer => answer == before or answer == after)
    wait(3s)
    expect ask("www.acme.test") == after
  })
}

test "a second server can't use the same data" {
  with_server(() => {
    expect run_command(arguments.replace("8090", "8091")).exit_code == 3
  })
}
