// viewdns --listen HOST:PORT --config FOLDER --data FOLDER [--upstream IP:PORT]
//
// A DNS server over UDP that gives each developer their own view of the names.
import addr
import cli
import error
import io
import net
import semaphore { Semaphore }
import serving
import settings
import tasks
import server/saved_state
import ./directory { Directory }
import ./memory_limit { Reservation, Reserved }
import ./registry { database }
import ./reply { max_datagram_size }
import ./reply_cache { ReplyCache, Remembered }
import ./resolver { Reading }
import ./respond { respond }
import ./snapshot { Stats }
import ./waiting { Waiting, WaitingRoom, max_waiting }
import ./watch

data Options is cli.Cli {
  listen: net.Address,       // where queries arrive
  config: cli.File,          // the folder that has the records
  data: cli.File,            // the folder where preview names are saved
  upstream: settings.Peer?,  // the IP:PORT of a recursive resolver, for names outside the zones
}

data Folders { config: Path, data: Path }

// A reload replaces the whole directory, so each reply comes from one version of the files.
shared port Live = Loaded { current, replace }

type Loaded { directory: Frozen<Directory> }

fn Loaded.current(self) -> Frozen<Directory> { @directory }

fn Loaded.replace(edit self, take directory: Frozen<Directory>) { @directory = directory }

data Datagram { sender: net.Peer, bytes: List<u8> }

fn next_datagram(socket: net.Socket) -> tasks.Next<Datagram> {
  var bytes = List<u8>()
  match Udp.receive(socket, edit bytes, max_datagram_size) {
    :ok(_, sender) => :ok(Datagram { sender, bytes })
    :refused | :timed_out => :not_yet
    :closed | :canceled | :malformed => :done
  }
}

claim never uses Udp.reply except [handle_datagram]
claim never uses Udp.send
claim never uses Udp.write except [resolver.ask]
claim never uses resolver.ask except [resolver.fetch]
claim never uses Remembered.recall except [resolver.fetch]
claim never uses Remembered.remember except [resolver.fetch]
claim never uses Remembered.forget_all except [memory_limit.make_room]

fn handle_datagram(socket: net.Socket, upstream: settings.Peer?, datagram: Datagram) {
  // A reply goes only to its datagram's sender, and is the one for that sender's address.
  claim before Udp.reply(_, peer, sent) {
    identical(peer, datagram.sender) and any respond(_, address, asked, _) returned answer {
      peer.endpoint()?.address == address and asked == datagram.bytes and answer == sent
    }
  }

  // It comes from one version of the files, and from what was fetched for that sender alone.
  claim Live.current.calls.size <= 1
  claim before respond(files, address, asked, given) {
    (given is none) == (upstream is none)
      and if given is some(layer) {
        any resolver.fetch(_, earlier, caller, bytes) returned fetched {
          identical(earlier, files)
            and caller == address
            and bytes == asked
            and identical(fetched, layer)
        }
      }
  }

  claim after respond returned some(_) { Udp.reply called }

  caller = datagram.sender.endpoint() else return
  directory = Live.current()
  fetched = upstream.map(peer => resolver.fetch(peer, directory, caller.address, datagram.bytes))
  response = respond(directory, caller.address, datagram.bytes, fetched) else return
  _ = Udp.reply(socket, datagram.sender, response)  // If it's lost, the client asks again.
}

// Returns true if it was canceled, and false if the socket failed.
fn answer_queries(socket: net.Socket, upstream: settings.Peer?) -> Bool {
  tasks.workers<Datagram>(
    max_tasks: 2 * max_waiting,  // Queries that wait on upstream can never fill the pool.
    limits: tasks.request_limits,
    () => next_datagram(socket),
    datagram => handle_datagram(socket, upstream, datagram),
  )
  tasks.is_canceled()
}

// The server never reads this file, so it can answer queries without it, as on a full disk.
fn publish_listing(data: Path) {
  io.save("{data}/previews.txt", Live.current().preview_listing()) catch e {
    Log.line("the list of preview names wasn't updated: {e}")
  }
}

fn log_mistakes() {
  directory = Live.current()
  for developer, mistake in directory.mistakes {
    Log.line("the developer {developer} gets no records until this is mended: {mistake}")
  }
}

// If a load fails, that's logged and tried again, and the last good directory stays in use.
fn keep_live_up_to_date(folders: Folders, at_start: Stats) {
  // Even a load that succeeds may be thrown away, so only the names in use are ever listed.
  claim before io.save(_, listing, _) {
    last Live.current returned live and listing == live.preview_listing().bytes
  }

  watch.reload_on_changes(folders.config, at_start, directory => {
    Live.replace(directory)
    log_mistakes()
    publish_listing(folders.data)
  })
}

fn serve(address: net.Address, upstream: settings.Peer?, folders: Folders) {
  (directory, at_start) = watch.load_at_start(folders.config)
  with Live = Loaded { directory }, Waiting = WaitingRoom.new(), Reading = Semaphore.new(1) {
    log_mistakes()
    publish_listing(folders.data)
    _serving = serving.begin()
    socket = net.listen_udp(address.host, address.port)
    Console.line("listening on {address}")
    was_told_to_stop = tasks.cancel_when(
      () => answer_queries(socket, upstream),
      () => tasks.cancel_when(
        () => { _ = Signal.wait_for_term() },
        () => keep_live_up_to_date(folders, at_start),
      ),
    )
    if not was_told_to_stop { fail error.other("the socket failed") }
  }
}

// The exit code is 2 for a bad option or configuration, 3 if the data is in use, 4 if it's damaged,
// and 1 for any other failure.
fn main() {
  _ = Reload.wait(-1)  // This returns at once. Without it, SIGHUP would end the first load.
  options = cli.read<Options>("viewdns")

  // A host name would be looked up for each query, perhaps through this very server.
  if options.upstream is some(peer) and addr.parse(peer.host) is none {
    fail cli.invalid("viewdns", "--upstream needs an IP address and a port")
  }

  folders = Folders { config: options.config.path(), data: options.data.path() }
  with saved_state.Store = database.open_in(folders.data),
      Remembered = ReplyCache.new(),
      Reserved = Reservation {} {
    database.upkeep().run(() => serve(options.listen, options.upstream, folders))
  }
}
