// Remembers upstream's replies for a short time. They're kept as upstream gave them, and each
// caller's view is applied anew, so no override is ever remembered.
import bytes
import lru { Lru }
import ./name { Name }
import ./upstream { Question, Reply }
import ./view { Fetched, View }

const max_age = 30s
const max_replies = 10_000
const max_bytes = 8 << 20

pub shared port Remembered = Memory { recall, remember }

// One of upstream's replies, and when it came.
pub data Heard { reply: Reply, at: MonotonicTime }

// With the name that the caller asked about in the key, my own alias to a name can't leave an old
// answer for someone who asks about that name itself.
data Key { asked: Name, forwarded: Question }

// Reading a reply doesn't count as using it, so the oldest is forgotten first.
pub type Memory { replies: Lru<Key, Heard> }

pub fn Memory.new() -> Memory { Memory { replies: Lru.new(max_replies, max_bytes) } }

// Upstream was sent `forwarded`, to answer a caller's question about `asked`.
pub fn Memory.remember(
  edit self,
  asked: Name,
  forwarded: Question,
  take heard: Heard,
  must_shrink: Bool = false,
) {
  key = Key { asked, forwarded }
  weight = weight_of(key, heard) else return
  if must_shrink { @replies.shrink_before_put(weight) }
  _ = @replies.put(key, heard, weight)
}

// The cache holds each key twice.
fn weight_of(key: Key, heard: Heard) -> Int? {
  key_size = try bytes.memory_size(key)
  heard_size = try bytes.memory_size(heard)
  Int.of(2 * i128(key_size) + heard_size)
}

// All that an answer needs from upstream, or none if any of that is unknown or too old. Part of an
// answer is no use, since its time could end while the rest is fetched.
pub fn Memory.recall(self, view: View, question: Question, now: MonotonicTime) -> Fetched? {
  var fetched = Fetched()
  while View { ..view, upstream: fetched }.first_awaited(question) is some(awaited) {
    forwarded = Question { ..question, name: awaited }
    heard = @replies.value(try @replies.peek_index(Key { asked: question.name, forwarded }))
    taken = View { ..view, upstream: fetched }.taken_from(heard.reply, forwarded)
    for name, entry in take taken {
      if now - heard.at >= lifetime(heard.reply, name) { return none }
      fetched[name] = entry
    }
  }

  fetched
}

fn lifetime(reply: Reply, name: Name) -> Duration { min(reply.ttl_for(name) else max_age, max_age) }
