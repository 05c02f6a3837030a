// Parses files that a test writes out, without running the server.
import ./config
import ./directory { Directory }
import ./files { Contents }

pub fn contents_of(shared: [u8], teams: [u8] = "", people: [u8] = "") -> Contents {
  Contents { shared, teams, people, branches: [] }
}

pub fn parse_files(shared: [u8], teams: [u8] = "", people: [u8] = "") -> Directory {
  config.parse(contents_of(shared, teams, people))
}
