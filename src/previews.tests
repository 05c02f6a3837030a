// The preview names that the real main gives, keeps and lists.
import server/scenarios {
  checkpoint, power_loss, read_file, reload_config, set_disk_fault, wait, write_file,
}
import ./client { a, query_for, records_of, summary, txt }
import ./scene { Setup, ask, branch_at, restart_with, send, with_server }

with scenarios

fn check_list_is_refused(listed: [u8], mistake: Str) {
  with_server(() => {
    since = checkpoint()
    reload_config([("config/branches.txt", listed)])
    wait(3s)
    expect branch_at("fix-login") == "fix/login"
    expect since.was_logged(mistake)
  })
}

fn check_seen_name_is_kept(replay: Str) {
  with_server(() => {
    was_seen = simulate(replay: replay, () => {
      reload_config([("config/branches.txt", "fix/login\nFix/Login")])
      wait(2s)
      not records_or_none("fix-login-2.preview.test").is_empty()
        or read_file("data/previews.txt")?.contains("fix-login-2") == true
    })

    // If the new name had been lost, the branch that's now first in the list would take it.
    power_loss()
    restart_with("FIX/LOGIN\nFix/Login\nfix/login")
    expect branch_at("fix-login") == "fix/login"
    if was_seen { expect branch_at("fix-login-2") == "Fix/Login" }
    expect [branch_at("fix-login-2") else "", branch_at("fix-login-3") else ""].sorted()
      == ["FIX/LOGIN", "Fix/Login"]
  })
}

// A server that's down gives no reply. This has a port of its own, so that a late reply isn't taken
// for a later query's.
fn records_or_none(name: Str) -> List<Text> {
  sent = send(query_for(name, a), client: "impatient")
  if sent.is_empty() { [] } else { records_of(sent) }
}

test "a listed branch has a preview name, and no other name in that zone exists" {
  with_server(() => {
    expect ask("fix-login.preview.test") == "NOERROR, fix-login.preview.test A 10.0.0.9"
    expect ask("main.preview.test") == "NXDOMAIN"
    expect ask("preview.test") == "NOERROR"
    expect branch_at("fix-login") == "fix/login"
  })
}

test "a preview name has the record of each $preview line, which may be an alias" {
  with_server(() => {
    write_file("config/shared.txt", "$preview p A 10.0.0.8\n$preview p A 10.0.0.9")
    restart_with("main")
    expect ask("main.p") == "NOERROR, main.p A 10.0.0.8, main.p A 10.0.0.9"

    write_file("config/shared.txt", "$preview p CNAME proxy\nproxy A 10.0.0.7")
    restart_with("main")
    expect ask("main.p") == "NOERROR, main.p CNAME proxy, proxy A 10.0.0.7"
  })
}

test "a developer can override a preview name" {
  with_server(
    Setup { people: "[ann]\n$address 127.0.0.1\nfix-login.preview.test AAAA ::1" },
    () => {
      expect ask("fix-login.preview.test") == "NOERROR"
      expect summary(send(query_for("_why.fix-login.preview.test", txt)))
        .contains("comes from personal ann, and hides branch fix/login")
    },
  )
}

test "the explanation names a preview's layer, however long its branch's name is" {
  with_server(() => {
    restart_with("{"x".repeat(128)}\n{"y".repeat(each(129, 200, 8000))}")
    expect branch_at("x".repeat(52)) == "x".repeat(128)
    expect branch_at("y".repeat(52)) == "{"y".repeat(128)}..."
  })
}

test "a branch keeps its name across restarts, however the list changes" {
  with_server(() => {
    restart_with("fix-login\nfix/login")
    expect read_file("data/previews.txt")
      == "fix-login-2.preview.test\tfix-login\nfix-login.preview.test\tfix/login\n"

    restart_with("Fix/Login\nfix-login")
    expect ask("fix-login.preview.test") == "NXDOMAIN"
    expect branch_at("fix-login-2") == "fix-login" and branch_at("fix-login-3") == "Fix/Login"

    restart_with("fix/login")
    expect branch_at("fix-login") == "fix/login"
  })
}

test "a branch keeps its name when another is put before the file's byte-order mark" {
  with_server(() => {
    restart_with("\u{FEFF}fix/login")
    restart_with("new\n\u{FEFF}fix/login")
    expect read_file("data/previews.txt")
      == "new.preview.test\tnew\nfix-login.preview.test\tfix/login\n"
  })
}

test "a list in UTF-16, or with only CR between its lines, is a mistake" {
  utf16 = concat([[0xFF, 0xFE], "fix/login\r\nnew\r\n".bytes.flat_map(byte => [byte, 0])])
  check_list_is_refused(each(utf16, copy "fix/login\rnew\r".bytes), "branches.txt:1: ")
}

test "two branches that would be saved as one are a mistake" {
  check_list_is_refused(concat(["fix/login\ncaf", [0xE9], "\n", `caf\xe9`]), "branches.txt:3: ")
}

test "previews.txt has the names in use, whenever a mistake interrupts a reload" {
  with_server(() => {
    wait(5s)
    set_disk_fault(:slow(1s))
    reload_config([("config/branches.txt", "new")])

    // The load takes one sync, and is thrown away if a file changes before it ends.
    (delay, label, branch) = each((500ms, "fix-login", "fix/login"), (1500ms, "new", "new"))
    wait(delay)
    write_file("config/people.txt", "a mistake")
    wait(20s)
    expect ["fix-login", "new"].filter_map(served => branch_at(served)) == [branch]
    expect read_file("data/previews.txt") == "{label}.preview.test\t{branch}\n"
  })
}

test "on a full disk, old names are served and a new one waits until it can be saved" {
  with_server(() => {
    set_disk_fault(:full)
    reload_config([("config/branches.txt", "fix/login\nnew")])
    wait(3s)
    expect branch_at("fix-login") == "fix/login" and branch_at("new") is none

    set_disk_fault(:ok)
    wait(2m)
    expect branch_at("new") == "new"
  })
}

test "whatever fails, a name that anyone has seen stays with its branch" {
  check_seen_name_is_kept(replay: "")
}

test "a name stays with its branch when a read fails and a datagram is late" {
  check_seen_name_is_kept(replay: "error(Disk.open, 1, failed(other)), late(datagram, 1)")
}
