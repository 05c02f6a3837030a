// Parses files that a test writes out, and answers from them, without running the server.
import addr { Addr }
import ./config
import ./directory { Directory }
import ./files { Contents }
import ./respond { respond }
import ./view { Fetched }

pub fn contents_of(shared: [u8], teams: [u8] = "", people: [u8] = "") -> Contents {
  Contents { shared, teams, people, branches: [] }
}

pub fn parse_files(shared: [u8], teams: [u8] = "", people: [u8] = "") -> Directory {
  config.parse(contents_of(shared, teams, people))
}

pub fn reply_from(
  directory: Directory,
  caller: Addr,
  datagram: [u8],
  upstream: read Fetched? = none,
) -> List<u8> {
  respond(directory, caller, datagram, upstream) else panic("there was no reply")
}
