// When the real main loads an edit, and what callers get meanwhile.
import io
import server/scenarios { checkpoint, reload_config, set_disk_fault, wait, write_file }
import ./client { a, query_for, summary }
import ./scene { Setup, ask, branch_at, send, shared, with_server }

with scenarios

fn rename_into_place(file: Str, contents: Str) {
  scenarios.main_host().run_function(() => {
    io.save("config/{file}.txt", contents, durable: false) catch e { panic("{e}") }
  })
}

fn ann_with(address: Str) -> Text { "[ann]\n$address 127.0.0.1\nwww.acme.test A {address}" }

fn gets_www(address: Str) -> Bool { ask("www.acme.test") == "NOERROR, www.acme.test A {address}" }

type Gap = Int where 2 <= it <= 25  // in tenths of a second

// Each version differs from the last, and a new branch has to be saved before it's served.
fn File.version(self, number: Int, anns_address: Str) -> Text {
  match self {
    :shared => "{shared}\nnote.acme.test TXT {number}"
    :teams => "[web]\nnote.acme.test TXT {number}"
    :people => "{ann_with(anns_address)}\n[bob]\nnote.acme.test TXT {number}"
    :branches => "fix/{number}"
  }
}

// Goes round and round the steps for exactly that long, and calls `after_step` after each.
fn keep_renaming(steps: [(File, Gap)], time: Duration, anns_address: Str, after_step: fn()) {
  var left = time, number = 0
  while left > 0s {
    (file, gap) = steps[number % steps.size]
    rename_into_place(file.name, file.version(number, anns_address))
    pause = min(100ms * gap, left)
    wait(pause)
    after_step()
    left -= pause
    number += 1
  }
}

test "an edit to any of the files takes effect within a few seconds" {
  with_server(Setup { people: "[ann]\n$address 127.0.0.1\n$team web" }, () => {
    wait(5s)
    (file, text, name) = each(
      ("shared", "{shared}\nnew.acme.test A 10.0.0.9", "new.acme.test"),
      ("teams", "[web]\nnew.acme.test A 10.0.0.9", "new.acme.test"),
      ("people", "[ann]\n$address 127.0.0.1\nnew.acme.test A 10.0.0.9", "new.acme.test"),
      ("branches", "new", "new.preview.test"),
    )
    expect ask(name) == "NXDOMAIN"
    write_file("config/{file}.txt", text)
    wait(3s)
    expect ask(name) == "NOERROR, {name} A 10.0.0.9"
  })
}

test "my edit takes effect while the list of branches is refreshed every second" {
  with_server(Setup { people: ann_with("127.0.0.1") }, () => {
    for second in 0..13 {
      rename_into_place("branches", "fix/login")
      if second == 3 { rename_into_place("people", ann_with("127.0.0.9")) }
      wait(1s)
    }

    expect gets_www("127.0.0.9")
  })
}

test "however files are renamed into place, my edit takes effect in 10 seconds, and stays" (
  steps: [(File, Gap); 3],
  edit_at: Gap,
  is_disk_slow: Bool,
) {
  with_server(Setup { people: ann_with("127.0.0.1") }, () => {
    if is_disk_slow { set_disk_fault(:slow(300ms), optional: true) }
    keep_renaming(steps, 200ms * edit_at, "127.0.0.1", () => {})
    rename_into_place("people", ann_with("127.0.0.9"))
    keep_renaming(steps, 10s, "127.0.0.9", () => {})
    expect gets_www("127.0.0.9")
    keep_renaming(steps, 3s, "127.0.0.9", () => { expect gets_www("127.0.0.9") })
  })
}

test "a file that's being written in place or is empty isn't loaded, whatever else is renamed" {
  with_server(Setup { people: ann_with("127.0.0.1") }, () => {
    (is_new_file, piece) = (each(false, true), each("# more to come\n", ""))
    gap: Gap = each(2, 9)
    keep_renaming([(:branches, gap)], each(0s, 2500ms), "", () => {})
    if is_new_file { scenarios.remove_file("config/people.txt") }
    var written: Text = piece
    write_file("config/people.txt", written)
    keep_renaming([(:teams, gap)], 12s, "", () => {
      expect gets_www("127.0.0.1")
      written.add(piece)
      write_file("config/people.txt", written)
    })

    write_file("config/people.txt", written + ann_with("127.0.0.9"))
    keep_renaming([(:teams, gap)], 10s, "", () => {})
    expect gets_www("127.0.0.9")
  })
}

test "two files that are renamed into place in quick succession are loaded together" {
  with_server(Setup { people: ann_with("127.0.0.1") }, () => {
    wait(each(200ms, 700ms))
    since = checkpoint()
    rename_into_place("people", "{ann_with("127.0.0.9")}\n$team ops")
    wait(800ms)
    rename_into_place("teams", "[ops]")
    wait(3s)
    expect gets_www("127.0.0.9") and not since.was_logged("teams.txt has no [ops]")
  })
}

test "the log tells of a file that keeps being written, is newly empty or has shrunk" {
  with_server(() => {
    since = checkpoint()
    for count in 1..=14 {
      write_file("config/teams.txt", "#".repeat(count))
      wait(500ms)
    }

    expect since.was_logged("a file keeps changing in place")
    write_file("config/branches.txt", "")
    wait(3s)
    expect since.was_logged("is empty (if that's intended, put a blank line in it)")
    write_file("config/branches.txt", "\n")
    wait(3s)
    expect since.was_logged("had 9 bytes and now has 1")
  })
}

test "a file that's removed or emptied leaves the answers as they were, until it's back" {
  people = "[ann]\n$address 127.0.0.1\n$team web\nmine.acme.test CNAME www.acme.test"
  with_server(Setup { people }, () => {
    wait(5s)
    (file, text) =
      each(("shared", shared), ("teams", "[web]"), ("people", people), ("branches", "new"))
    path = "config/{file}.txt"
    if each(true, false) { scenarios.remove_file(path) } else { write_file(path, "") }
    wait(10s)
    expect ask("mine.acme.test")
      == "NOERROR, mine.acme.test CNAME www.acme.test, www.acme.test A 10.0.0.1"
    expect branch_at("fix-login") == "fix/login"

    write_file(path, text)
    write_file("config/branches.txt", "new")
    wait(3s)
    expect branch_at("new") == "new"
  })
}

test "callers who ask during a reload each get a whole answer, old or new" {
  with_server(() => {
    edited = "$preview preview.test A 10.0.0.9\nwww.acme.test CNAME new.preview.test"
    before = "NOERROR, www.acme.test A 10.0.0.1"
    after = "NOERROR, www.acme.test CNAME new.preview.test, new.preview.test A 10.0.0.9"
    replies = simulate(only: [], () => tasks.map_index(4, n => {
      if n == 1 {
        reload_config([("config/shared.txt", edited), ("config/branches.txt", "new")])
      }

      summary(send(query_for("www.acme.test", a), client: "client-{n}"))
    }))

    expect replies.all(answer => answer == before or answer == after)
    wait(3s)
    expect ask("www.acme.test") == after
  })
}
