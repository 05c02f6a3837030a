// Turns a datagram into its reply, without using the network.
import ./query { Query, Type }
import ./reply { Code }

// Returns none if the datagram should get no reply.
pub fn respond(datagram: [u8]) -> List<u8>? {
  match query.parse(datagram) {
    :ignored => none
    :malformed(header) => reply.header_only(header, :format_error)
    :unknown_opcode(header) => reply.header_only(header, :not_implemented)
    :query(asked) => reply.encode(asked, refusal(asked) else Code.refused)
  }
}

const internet_class = 1
const any_class = 255

// Why a query isn't served, whatever its name.
fn refusal(asked: Query) -> Code? {
  if asked.edns is some(edns) and edns.version != 0 { return :bad_version }
  if asked.class != internet_class and asked.class != any_class { return :refused }
  if asked.type_number == Type.axfr.number or asked.type_number == Type.ixfr.number {
    return :not_implemented
  }

  none
}
