// Turns a datagram into its reply, without using the network.
import addr { Addr }
import ./directory { Directory }
import ./explain
import ./query { Query, Type, any_class, internet_class }
import ./reply { Answer, Code }
import ./view { Overrides, View }

// Returns none if the datagram should get no reply.
pub fn respond(directory: Directory, caller: Addr, datagram: [u8]) -> List<u8>? {
  claim never panics
  claim terminates

  match query.parse(datagram) {
    :ignored => none
    :malformed(header) => reply.header_only(header, :format_error)
    :unknown_opcode(header) => reply.header_only(header, :not_implemented)
    :query(asked) => reply.encode(asked, answer(directory.view_for(caller), asked))
  }
}

// Whatever one developer does to their overrides, every other caller gets the very same bytes in
// reply to any datagram.
pub proof fn overrides_are_private(
  directory: Directory,
  developer: Text,
  edited: Map<Text, Overrides>,
  caller: Addr,
  datagram: [u8],
) {
  require every other: Text {
    other == developer or identical(edited.get(other), directory.personal.get(other))
  }

  require directory.developers.get(caller.unmapped())?.name != developer

  claim respond(Directory { ..directory, personal: edited }, caller, datagram)
    == respond(directory, caller, datagram)
}

// The same goes for a team's overrides, and every caller who isn't in that team.
pub proof fn team_overrides_are_private(
  directory: Directory,
  team: Text,
  edited: Map<Text, Overrides>,
  caller: Addr,
  datagram: [u8],
) {
  require every other: Text {
    other == team or identical(edited.get(other), directory.teams.get(other))
  }

  require directory.developers.get(caller.unmapped())?.team != team

  claim respond(Directory { ..directory, teams: edited }, caller, datagram)
    == respond(directory, caller, datagram)
}

fn answer(view: View, asked: Query) -> Answer {
  if refusal(asked) is some(code) { return Answer { code } }
  subject = asked.name.without_first_label(explain.label)
    else return view.answer(asked.name, asked.type_number)
  if asked.type_number != Type.txt.number and asked.type_number != Type.all_types.number {
    return Answer { code: :no_error }
  }

  records = explain.fit(explain.lines(view, subject), reply.room_for_records(asked))
  Answer { code: :no_error, records }
}

// Why a query isn't served, whatever its name.
fn refusal(asked: Query) -> Code? {
  if asked.edns is some(edns) and edns.version != 0 { return :bad_version }
  if asked.class != internet_class and asked.class != any_class { return :refused }
  if asked.type_number == Type.axfr.number or asked.type_number == Type.ixfr.number {
    return :not_implemented
  }

  none
}
