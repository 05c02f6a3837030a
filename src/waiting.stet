// Limits the queries that wait on upstream together.
import addr { Addr }

const max_per_address = 100

// Each has a socket, and this leaves enough of the usual 1,024 file descriptors for a reload.
pub const max_waiting = 900

pub shared port Waiting = WaitingRoom { enter, leave }

// A query holds this for as long as it waits.
pub unique type Place { ticket: Int } cleanup Waiting.leave(ticket)

// It has the caller's address for each place that's held, with IPv4 in its plain form.
pub type WaitingRoom { callers: Map<Int, Addr> = Map(), next_ticket: Int = 0 }
  claim @callers.size <= 900
  claim every address: Addr { @callers.count((_, caller) => caller == address) <= 100 }
  claim every ticket, _ in @callers { ticket < @next_ticket }

pub fn WaitingRoom.new() -> WaitingRoom { WaitingRoom {} }

fn WaitingRoom.enter(edit self, caller: Addr) -> Place? {
  // A query is only turned away at one of the limits, and takes nobody's place.
  claim (result is none)
    == (old @callers.size == 900
      or (old @callers).count((_, other) => other == caller.unmapped()) == 100)
  claim every ticket, other in old @callers { @callers.get(ticket) == other }
  claim if result is some(place) { @callers.get(place.ticket) == caller.unmapped() }

  address = caller.unmapped()
  if @callers.size >= max_waiting { return none }
  if @callers.count((_, other) => other == address) >= max_per_address { return none }
  ticket = @next_ticket
  @next_ticket += 1
  @callers[ticket] = address
  Place { ticket }
}

fn WaitingRoom.leave(edit self, ticket: Int) { @callers.swap_remove(ticket) }
