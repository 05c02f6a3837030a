// Runs the real main on a simulated network, disk and clock, and asks it as 127.0.0.1.
import server/scenarios { start, udp_connect_to, udp_listen_at, write_bytes, write_file }
import ./client { a, query_for, records_of, summary, txt }
import ./main

pub const arguments = "--listen 127.0.0.1:8090 --config config --data data"

pub const shared = """
  $zone acme.test
  $preview preview.test A 10.0.0.9
  www.acme.test A 10.0.0.1
  """

pub data Setup {
  shared: Text = shared,
  people: Text = "[ann]",
  branches: Text = "fix/login",
  has_upstream: Bool = false,  // The test plays it, on the connection called "upstream".
}

pub fn with_server(setup: Setup = Setup {}, scenario: fn()) {
  upstream_option = if setup.has_upstream { "--upstream 127.0.0.1:5353" } else { "" }
  scenarios.run(
    main.main,
    settings: "{arguments} {upstream_option}".words().list(),
    files: [
      ("config/shared.txt", setup.shared),
      ("config/teams.txt", "[web]"),
      ("config/people.txt", setup.people),
      ("config/branches.txt", setup.branches),
    ],
    () => {
      if setup.has_upstream { udp_listen_at("upstream", 5353) }
      scenario()
    },
  )
}

// Returns the reply, which is empty if none came.
pub fn send(datagram: [u8], client: Str = "client") -> List<u8> {
  udp_connect_to(client, 8090)
  write_bytes(client, datagram, 1s).bytes()
}

pub fn ask(name: Str) -> Text { summary(send(query_for(name, a))) }

// The branch that a preview label stands for, according to its explanation.
pub fn branch_at(label: Str) -> Text? {
  lines = records_of(send(query_for("_why.{label}.preview.test", txt)))
  from_branch = try lines[1].cut_text(" comes from branch ").1
  from_branch.trim_suffix(", and hides nothing")
}

pub fn restart_with(branches: Str) {
  write_file("config/branches.txt", branches)
  start([])
}
