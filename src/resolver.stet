// Asks the upstream resolver, over UDP, for the names that a caller's layers leave to it.
import addr { Addr }
import net
import semaphore { Semaphore }
import settings
import tasks
import ./directory { Directory }
import ./memory_limit
import ./reply { max_datagram_size }
import ./reply_cache { Heard, Remembered }
import ./respond { question_in }
import ./upstream { Outcome, Question }
import ./view { Fetched }
import ./waiting { Waiting }

const time_for_answer = 3s
const resend_interval = 1s

// It has one permit, for reading one of upstream's datagrams.
pub shared port Reading = Semaphore

// What the reply to a datagram needs from upstream. Whatever upstream didn't give is left out.
pub fn fetch(
  resolver: settings.Peer,
  directory: Directory,
  caller: Addr,
  datagram: [u8],
) -> Fetched {
  // Upstream is only asked for names that are left to it, and never for a developer with a mistake.
  claim before ask(_, asked) {
    directory.standing_of(caller, Fetched()) is :served(seen)
      and seen.is_left_to_upstream(asked.name)
  }

  // What's remembered is upstream's reply as it came, under the question that it was sent.
  claim before Remembered.remember(_, forwarded, kept, _) {
    last ask(_, sent) returned some(heard) and sent == forwarded and identical(heard, kept)
  }

  // The cache is read through the caller's own view, and with the time as it is then.
  claim before Remembered.recall(given, asked, now) {
    directory.standing_of(caller, Fetched()) is :served(seen)
      and identical(given, seen)
      and question_in(datagram) == asked
      and last Clock.monotonic returned now
  }

  // A remembered answer is used as it is, and waits for nothing.
  claim every Remembered.recall returned recalled {
    if recalled is some(whole) {
      identical(result, whole) and ask never called and Waiting.enter never called
    }
  }

  nothing = Fetched()
  :served(view) = directory.standing_of(caller, nothing) else return Fetched()
  question = question_in(datagram) else return Fetched()
  if view.first_awaited(question) is none { return Fetched() }
  if Remembered.recall(view, question, Clock.monotonic()) is some(recalled) { return recalled }
  _place = Waiting.enter(caller) else return Fetched()
  tasks.limit_waits(time_for_answer, () => view.fetch(question, next => {
    heard = try ask(resolver, next)
    Remembered.remember(question.name, next, heard, memory_limit.must_cache_shrink())
    heard.reply
  }))
}

// Returns none if upstream fails, or once the task's time is over.
fn ask(resolver: settings.Peer, question: Question) -> Heard? {
  claim before Udp.write(_, sent) {
    any upstream.encode(_, asked) returned written { asked == question and written == sent }
  }

  // Only a datagram that was read as an answer is returned.
  claim if result is some(heard) {
    last upstream.parse(_, asked, _) returned :answered(given)
      and asked == question
      and identical(given, heard.reply)
  }

  // A socket of its own hears from nobody else, and has a port that a forger has to guess too.
  :ok(socket) = Udp.connect(resolver.host, resolver.port) else return none
  id = u16(Random.below(1 << 16))
  query = upstream.encode(id, question)
  var send_at = Clock.monotonic()
  while not tasks.is_canceled() {
    now = Clock.monotonic()
    if now >= send_at {
      _ = Udp.write(socket, query)  // If it's lost, it's sent again.
      send_at = now + resend_interval
    }

    var message = List<u8>()
    match tasks.limit_waits(
      send_at - now,
      () => Udp.receive(socket, edit message, max_datagram_size),
    ) {
      :ok(_, _) => {
        at = Clock.monotonic()  // A reply ages while it waits for its turn to be read.
        match read_in_turn(id, question, message) {
          :answered(given) => return Heard { reply: given, at }
          :failed => return none
          :ignored => {}
        }
      }
      // A report that upstream's port is closed can be forged, and upstream may be restarting.
      :refused | :timed_out => {}
      :canceled | :closed | :malformed => return none
    }
  }

  none
}

// Other queries are answered between any two of upstream's datagrams, even if every socket is being
// flooded with ones that are slow to read.
fn read_in_turn(id: u16, question: Question, message: [u8]) -> Outcome {
  semaphore.with_permit(Reading, () => {
    _ = tasks.sleep(0s)
    upstream.parse(id, question, message)
  }) catch _ {
    :failed  // The time is over.
  }
}
