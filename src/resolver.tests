// These tests run the real main on a simulated network and clock, and play its upstream.
import server/scenarios {
  checkpoint, reload_config, run_command, send_sigterm, udp_connect_to, udp_listen_at, wait,
  write_bytes,
}
import ./client { a, query_for, question_of, summary, txt, with_byte, with_edns }
import ./scene { Setup, arguments, with_server }
import ./stand_in { resolve }

with scenarios

const shared = """
  $zone acme.test
  stage.acme.test  CNAME  site.host.example
  www.client.com   A      10.0.0.1
  """

const known = """
  img.client.com     A      192.0.2.2
  site.host.example  A      192.0.2.4
  m.client.com       CNAME  www.client.com
  back.client.com    CNAME  stage.acme.test
  """

const setup = Setup { shared, branches: "\n", has_upstream: true }

const image = "NOERROR, img.client.com A 192.0.2.2"

// Sends a query, and doesn't wait for its reply.
fn begin(name: Str, type_number: u16 = a) {
  udp_connect_to("client", 8090)
  _ = write_bytes("client", query_for(name, type_number), 0s)
}

// What arrives on a connection within that time.
fn heard(connection: Str, time: Duration = 200ms) -> List<u8> {
  write_bytes(connection, [], time).bytes()
}

fn reply_from_upstream(message: [u8]) { _ = write_bytes("upstream", message, 0s) }

test "upstream is asked with EDNS and a new id, and its answer is passed on" {
  with_server(setup, () => {
    var ids = Set<List<u8>>()
    for _ in 0..4 {
      begin("IMG.client.com")
      query = heard("upstream")
      ids.add(query[..2])
      expect query[2..] == with_edns(query_for("img.client.com", a), 4096)[2..]
      reply_from_upstream(resolve(known, query))
      expect summary(heard("client")) == "NOERROR, IMG.client.com A 192.0.2.2"
      wait(30s)  // The answer is forgotten.
    }

    expect ids.size > 2
  })
}

test "replies that are malformed or aren't to this query are ignored" {
  with_server(setup, () => {
    begin("img.client.com")
    query = heard("upstream")
    forged = resolve("img.client.com A 6.6.6.6", query)
    reply_from_upstream(with_byte(forged, 1, forged[1] ^ 1))
    reply_from_upstream(with_byte(forged, 13, 'x'))
    reply_from_upstream(concat([forged[..32], [0xC0, 32], forged[48..]]))
    reply_from_upstream(forged + List.filled(5000, u8(0)))
    reply_from_upstream(resolve(known, query))
    expect summary(heard("client")) == image
  })
}

test "a query is sent again each second, whatever junk comes, and fails after three" {
  with_server(setup, () => {
    since = checkpoint()
    begin("img.client.com")
    query = heard("upstream")
    for second in 1..=2 {
      wait(500ms)
      reply_from_upstream("junk")
      expect heard("upstream", 1s) == query and (checkpoint().at - since.at) / 250 == second * 4
    }

    expect summary(heard("client", 2s)) == "SERVFAIL" and (checkpoint().at - since.at) / 250 == 12
    expect heard("upstream", 5s).is_empty()
  })
}

test "upstream may drop the first query, or be down when it comes" {
  with_server(setup, () => {
    is_down = each(true, false)
    if is_down { scenarios.close("upstream") }
    begin("img.client.com")
    wait(500ms)
    if is_down { udp_listen_at("upstream", 5353) } else { _ = heard("upstream") }
    reply_from_upstream(resolve(known, heard("upstream", 1s)))
    expect summary(heard("client")) == image
  })
}

test "an error or a truncated reply gives SERVFAIL at once" {
  with_server(setup, () => {
    begin("img.client.com")
    (at, byte) = each((3, u8(0x85)), (2, 0x83))
    reply_from_upstream(with_byte(resolve(known, heard("upstream")), at, byte))
    expect summary(heard("client")) == "SERVFAIL"
  })
}

test "the three seconds are for the whole answer, however often upstream is asked" {
  with_server(setup, () => {
    since = checkpoint()
    begin("_why.back.client.com", txt)
    query = heard("upstream")
    wait(2s)
    reply_from_upstream(resolve(known, query))
    explained = summary(heard("client", 2s))
    expect (checkpoint().at - since.at) / 250 == 12
    expect explained.starts_with("NOERROR") and explained.contains("upstream gave no usable answer")
    expect explained.contains("used upstream: back.client.com CNAME stage.acme.test")
  })
}

test "an answer that waits keeps its version of the files, and holds up nobody" {
  with_server(setup, () => {
    wait(5s)
    begin("m.client.com")
    query = heard("upstream")
    reload_config([("config/shared.txt", "www.client.com A 10.0.0.2")])
    wait(1500ms)
    udp_connect_to("other", 8090)
    expect summary(write_bytes("other", query_for("www.client.com", a), 10ms).bytes())
      == "NOERROR, www.client.com A 10.0.0.2"

    reply_from_upstream(resolve(known, query))
    expect summary(heard("client"))
      == "NOERROR, m.client.com CNAME www.client.com, www.client.com A 10.0.0.1"
  })
}

test "SIGTERM doesn't wait for upstream" {
  with_server(setup, () => {
    begin("img.client.com")
    expect question_of(heard("upstream")) == ("img.client.com", a)
    since = checkpoint()
    send_sigterm()
    expect since.exit_codes() == [0] and checkpoint().at - since.at < 500
  })
}

test "upstream has to be an IP address and a port" {
  with_server(setup, () => {
    send_sigterm()
    written = each("localhost:53", "127.0.0.1", "127.0.0.1:0", ":53")
    refused = run_command("{arguments} --upstream {written}")
    expect refused.exit_code == 2 and refused.stderr.contains("--upstream")
  })
}

test "of 150 queries at once, 100 wait, and no answer that's in a layer does" {
  with_server(setup, () => {
    for _ in 0..2 {  // The first round's places are given back.
      since = checkpoint()
      waits = tasks.map_index(152, n => {
        if n >= 150 { wait(1s) }
        asked = match n {
          150 => query_for("www.client.com", a)
          151 => query_for("_why.img.client.com", txt)
          else => query_for("n{n}.client.com", a)
        }

        udp_connect_to("client-{n}", 8090)
        sent = write_bytes("client-{n}", asked, 5s).bytes()
        (summary(sent), (checkpoint().at - since.at) / 500)
      })

      expect waits.count(it => it == ("SERVFAIL", 0)) == 50
      expect waits.count(it => it == ("SERVFAIL", 6)) == 100
      expect waits[150] == ("NOERROR, www.client.com A 10.0.0.1", 2)
      expect waits[151].0.ends_with("upstream gave no usable answer") and waits[151].1 == 2
    }
  })
}

// Upstream has to be asked, and replies from these records.
fn forwarded(name: Str, records: Str) -> Text {
  begin(name)
  reply_from_upstream(resolve(records, heard("upstream")))
  summary(heard("client"))
}

// The reply has to come at once, without upstream being asked.
fn recalled(name: Str) -> Text {
  udp_connect_to("client", 8090)
  reply = write_bytes("client", query_for(name, a), 10ms).bytes()
  expect heard("upstream", 10ms).is_empty()
  summary(reply)
}

const moved = "img.client.com A 192.0.2.8"

test "an answer is remembered for 30 seconds from when upstream gave it" {
  with_server(setup, () => {
    begin("img.client.com")
    query = heard("upstream")
    wait(900ms)
    reply_from_upstream(resolve(known, query))
    expect summary(heard("client")) == image
    for _ in 0..2 {
      wait(14900ms)
      expect recalled("img.client.com") == image
    }

    wait(200ms)
    expect forwarded("img.client.com", moved) == "NOERROR, {moved}"
    expect recalled("img.client.com") == "NOERROR, {moved}"
  })
}

test "silence or a truncated reply isn't remembered, and brings back no old answer" {
  with_server(setup, () => {
    expect forwarded("img.client.com", "img.client.com A 192.0.2.2 ttl=1") == image
    wait(1s)
    begin("img.client.com")
    query = heard("upstream")
    if each(true, false) {
      reply_from_upstream(with_byte(resolve(known, query), 2, 0x83))
    }

    expect summary(heard("client", 4s)) == "SERVFAIL"
    while not heard("upstream").is_empty() {}
    expect forwarded("img.client.com", moved) == "NOERROR, {moved}"
  })
}

test "no remembered alias grows old while the rest of its answer is fetched" {
  with_server(setup, () => {
    records = "back.client.com CNAME stage.acme.test ttl=2\nsite.host.example A 192.0.2.4 ttl=1"
    begin("back.client.com")
    second = write_bytes("upstream", resolve(records, heard("upstream")), 200ms).bytes()
    reply_from_upstream(resolve(records, second))
    expect summary(heard("client")).ends_with("site.host.example A 192.0.2.4")
    wait(1500ms)
    expect forwarded("back.client.com", "") == "NXDOMAIN"
  })
}

test "a reload applies to remembered replies, and forgets none" {
  with_server(setup, () => {
    wait(5s)
    expect forwarded("m.client.com", "{known}\nwww.client.com A 192.0.2.1").ends_with("A 10.0.0.1")
    reload_config([("config/shared.txt", "\n")])
    wait(1500ms)
    expect recalled("m.client.com").ends_with("www.client.com A 192.0.2.1")
  })
}

test "queries that wait together each get a reply, and the latest is remembered" {
  with_server(setup, () => {
    udp_connect_to("other", 8090)
    _ = write_bytes("other", query_for("img.client.com", a), 0s)
    first = heard("upstream")
    wait(500ms)
    expect forwarded("img.client.com", known) == image
    expect heard("upstream", 1s) == first
    reply_from_upstream(resolve(moved, first))
    expect summary(heard("other")) == "NOERROR, {moved}"
    expect recalled("img.client.com") == "NOERROR, {moved}"
  })
}
