// Which mistakes the real main refuses, which it loads, and what it logs of them.
import server/scenarios { checkpoint, reload_config, run_command, send_sigterm, wait, write_file }
import ./client { query_for, summary, txt }
import ./scene { Setup, arguments, ask, branch_at, restart_with, send, with_server }

with scenarios

test "a team's mistake is logged, and the answers stay as they were until it's mended" {
  with_server(() => {
    since = checkpoint()
    reload_config([("config/teams.txt", "[web]\nwww A laptop"), ("config/branches.txt", "new")])
    wait(3s)
    expect since.was_logged("teams.txt:2: `laptop` isn't an IPv4 address")
    expect branch_at("fix-login") == "fix/login" and branch_at("new") is none

    reload_config([("config/teams.txt", "[web]")])
    wait(3s)
    expect branch_at("new") == "new"
  })
}

test "Ann's typo neither holds back Bob's edit nor keeps the server from starting" {
  with_server(() => {
    people = """
      [ann]
      www.acme.test A 127.0.0.l
      [bob]
      $address 127.0.0.1
      www.acme.test A 10.3.3.3
      """
    since = checkpoint()
    if each(true, false) {
      reload_config([("config/people.txt", people), ("config/branches.txt", "fix/nav")])
      wait(3s)
    } else {
      send_sigterm()
      write_file("config/people.txt", people)
      restart_with("fix/nav")
    }

    expect ask("www.acme.test") == "NOERROR, www.acme.test A 10.3.3.3"
    expect branch_at("fix-nav") == "fix/nav"
    expect since.was_logged("people.txt:2: `127.0.0.l` isn't an IPv4 address")
  })
}

test "a developer whose team is removed gets SERVFAIL and is told why, until it's back" {
  with_server(Setup { people: "[ann]\n$team web\n$address 127.0.0.1" }, () => {
    since = checkpoint()
    reload_config([("config/teams.txt", "[ops]")])
    wait(3s)
    expect ask("www.acme.test") == "SERVFAIL"
    expect summary(send(query_for("_why.www", txt))).ends_with(" TXT teams.txt has no [web]")
    expect since.was_logged("people.txt:2: teams.txt has no [web]")

    reload_config([("config/teams.txt", "[web]")])
    wait(3s)
    expect ask("www.acme.test") == "NOERROR, www.acme.test A 10.0.0.1"
  })
}

test "a comment after my address gets me SERVFAIL, and not a stranger's answers" {
  with_server(
    Setup { people: "[ann]\n$address 127.0.0.1 # laptop\nwww.acme.test A 127.0.0.1" },
    () => { expect ask("www.acme.test") == "SERVFAIL" },
  )
}

test "a lost heading is refused, so Bob doesn't get Ann's overrides" {
  people = """
    [ann]
    $address 127.0.0.2
    www.acme.test A 192.168.0.2
    [bob]
    $address 127.0.0.1
    """
  with_server(Setup { people }, () => {
    since = checkpoint()
    reload_config([("config/people.txt", people.replace("[bob]", each("#[bob]", "bob]", "")))])
    wait(3s)
    expect ask("www.acme.test") == "NOERROR, www.acme.test A 10.0.0.1"
    expect since.was_logged("people.txt:5: ") and since.was_logged("a heading may be missing")

    send_sigterm()
    expect run_command(arguments).exit_code == 2
  })
}

test "a byte that isn't UTF-8 is logged with its line, like any other mistake" {
  with_server(() => {
    since = checkpoint()
    file = each("shared.txt", "teams.txt", "people.txt")
    reload_config([("config/{file}", concat(["# café\r\n\n# caf", [0xE9], each("", "\n# more")]))])
    wait(3s)
    expect since.was_logged("{file}:3: this line isn't UTF-8")
  })
}
