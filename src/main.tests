// These tests run the real main on a simulated network and clock.
import server/scenarios { checkpoint, run_command, send_sigterm, udp_connect_to, write_bytes }
import ./client { a, query_for, summary }

with scenarios

const arguments = "--listen 127.0.0.1:8090 --config config"

fn with_server(people: Str = "[ann]", scenario: fn()) {
  scenarios.run(
    main,
    settings: arguments.words().list(),
    files: [
      ("config/shared.txt", "$zone acme.test\nwww.acme.test A 10.0.0.1"),
      ("config/teams.txt", "[web]"),
      ("config/people.txt", people),
    ],
    scenario,
  )
}

// Returns the reply, which is empty if none came.
fn send(datagram: [u8], client: Str = "client") -> List<u8> {
  udp_connect_to(client, 8090)
  write_bytes(client, datagram, 1s).bytes()
}

fn ask(name: Str) -> Text { summary(send(query_for(name, a))) }

test "the server goes on answering after junk" {
  with_server(() => {
    expect send("junk").is_empty()
    expect ask("www.acme.test") == "NOERROR, www.acme.test A 10.0.0.1"
  })
}

test "SIGTERM stops the server at once" {
  with_server(() => {
    since = checkpoint()
    send_sigterm()
    expect since.exit_codes() == [0] and checkpoint().at - since.at < 1000
  })
}

test "the server doesn't start with a mistake in its files, or without one of them" {
  with_server(() => {
    send_sigterm()
    scenarios.write_file("config/shared.txt", "www A nowhere")
    mistaken = run_command(arguments)
    expect mistaken.exit_code == 2
    expect mistaken.stderr.contains("shared.txt:1: `nowhere` isn't an IPv4 address")

    scenarios.remove_file("config/shared.txt")
    missing = run_command(arguments)
    expect missing.exit_code == 2 and missing.stderr.contains("shared.txt")
  })
}

test "the view is chosen by the address that the query came from" {
  people = """
    [ann]
    $address 127.0.0.2
    www.acme.test A 192.168.0.2
    [bob]
    $address 127.0.0.1
    www.acme.test A 192.168.0.1
    """
  with_server(people, () => {
    expect ask("www.acme.test") == "NOERROR, www.acme.test A 192.168.0.1"
  })
}
