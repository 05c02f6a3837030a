// viewdns --listen HOST:PORT --config FOLDER
//
// A DNS server over UDP that gives each developer their own view of the names.
import cli
import error
import net
import serving
import tasks
import ./directory { Directory }
import ./load { load }
import ./reply { max_datagram_size }
import ./respond { respond }

data Options is cli.Cli {
  listen: net.Address,  // where queries arrive
  config: cli.File,     // the folder that has the records
}

data Datagram { sender: net.Peer, bytes: List<u8> }

fn next_datagram(socket: net.Socket) -> tasks.Next<Datagram> {
  var bytes = List<u8>()
  match Udp.receive(socket, edit bytes, max_datagram_size) {
    :ok(_, sender) => :ok(Datagram { sender, bytes })
    :refused | :timed_out => :not_yet
    :closed | :canceled | :malformed => :done
  }
}

fn handle_datagram(socket: net.Socket, directory: Directory, datagram: Datagram) {
  caller = datagram.sender.endpoint() else return
  response = respond(directory, caller.address, datagram.bytes) else return
  _ = Udp.reply(socket, datagram.sender, response)  // If it's lost, the client asks again.
}

// Returns true if it was canceled, and false if the socket failed.
fn answer_queries(socket: net.Socket, directory: Directory) -> Bool {
  tasks.workers<Datagram>(
    limits: tasks.request_limits,
    () => next_datagram(socket),
    datagram => handle_datagram(socket, directory, datagram),
  )
  tasks.is_canceled()
}

// The exit code is 2 for a bad option or configuration, and 1 for any other failure.
fn main() {
  options = cli.read<Options>("viewdns")
  directory = load(options.config.path())
  _serving = serving.begin()
  socket = net.listen_udp(options.listen.host, options.listen.port)
  Console.line("listening on {options.listen}")
  was_told_to_stop =
    tasks.cancel_when(() => answer_queries(socket, directory), () => { _ = Signal.wait_for_term() })
  if not was_told_to_stop { fail error.other("the socket failed") }
}
