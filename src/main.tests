// How the real main starts, stops and uses its socket.
import server/scenarios { checkpoint, run_command, send_sigterm, write_file }
import ./scene { Setup, arguments, ask, send, with_server }

with scenarios

test "the server goes on answering after junk" {
  with_server(() => {
    expect send("junk").is_empty()
    expect ask("www.acme.test") == "NOERROR, www.acme.test A 10.0.0.1"
  })
}

test "the server goes on answering after a datagram that's too large" {
  with_server(() => {
    expect send(List.filled(each(4097, 65000), u8(1))).is_empty()
    expect ask("www.acme.test") == "NOERROR, www.acme.test A 10.0.0.1"
  })
}

test "SIGTERM stops the server at once" {
  with_server(() => {
    since = checkpoint()
    send_sigterm()
    expect since.exit_codes() == [0] and checkpoint().at - since.at < 1000
  })
}

test "the server doesn't start with a mistake in its files, or without one of them" {
  with_server(() => {
    send_sigterm()
    write_file("config/shared.txt", "www A nowhere")
    mistaken = run_command(arguments)
    expect mistaken.exit_code == 2
    expect mistaken.stderr.contains("shared.txt:1: `nowhere` isn't an IPv4 address")

    scenarios.remove_file("config/shared.txt")
    missing = run_command(arguments)
    expect missing.exit_code == 2 and missing.stderr.contains("shared.txt")
  })
}

test "the view is chosen by the address that the query came from" {
  people = """
    [ann]
    $address 127.0.0.2
    www.acme.test A 192.168.0.2
    [bob]
    $address 127.0.0.1
    www.acme.test A 192.168.0.1
    """
  with_server(Setup { people }, () => {
    expect ask("www.acme.test") == "NOERROR, www.acme.test A 192.168.0.1"
  })
}

test "a second server can't use the same data" {
  with_server(() => {
    expect run_command(arguments.replace("8090", "8091")).exit_code == 3
  })
}
