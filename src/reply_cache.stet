// Remembers upstream's replies for a short time. They're kept as upstream gave them, and each
// caller's view is applied anew, so no override is ever remembered.
import bytes
import lru { Lru, is_among, is_well_formed, is_within_limits }
import ./layer { Entry }
import ./name { Name }
import ./upstream { Question, Reply }
import ./view { Fetched, View }

const max_age = 30s
const max_replies = 10_000
const max_bytes = 8 << 20

pub shared port Remembered = ReplyCache { recall, remember, forget_all }

// One of upstream's replies, and when it came.
pub data Heard { reply: Reply, at: MonotonicTime }

spec fn Heard.still_says(self, name: Name, entry: Entry, now: MonotonicTime) -> Bool {
  entry == @reply.entry_for(name)
    and now - @at < 30s
    and if @reply.ttl_for(name) is some(ttl) { now - @at < ttl }
}

// With the name that the caller asked about in the key, my own alias to a name can't leave an old
// answer for someone who asks about that name itself.
data Key { asked: Name, forwarded: Question }

// Reading a reply doesn't count as using it, so the oldest is forgotten first.
pub type ReplyCache { replies: Lru<Key, Heard> }
  claim is_well_formed(@replies) and is_within_limits(@replies)
  claim @replies.entries.size <= 10_000
  claim @replies.max_entries == 10_000 and @replies.max_weight == 8 * 1024 * 1024

pub fn ReplyCache.new() -> ReplyCache { ReplyCache { replies: Lru.new(max_replies, max_bytes) } }

// Upstream was sent `forwarded`, to answer a caller's question about `asked`.
pub fn ReplyCache.remember(
  edit self,
  asked: Name,
  forwarded: Question,
  take heard: Heard,
  must_shrink: Bool = false,
) {
  claim never panics

  // It adds nothing else, and changes no other reply or its time.
  claim every entry in @replies.entries {
    is_among(entry.key, entry.value, old @replies.entries)
      or (entry.key == Key { asked, forwarded } and identical(entry.value, old heard))
  }

  key = Key { asked, forwarded }
  weight = weight_of(key, heard) else return
  if must_shrink { @replies.shrink_before_put(weight) }
  _ = @replies.put(key, heard, weight)
}

fn ReplyCache.forget_all(edit self) {
  claim never panics
  claim @replies.entries.is_empty()

  self = ReplyCache.new()
}

// The cache holds each key twice.
fn weight_of(key: Key, heard: Heard) -> Int? {
  key_size = try bytes.memory_size(key)
  heard_size = try bytes.memory_size(heard)
  Int.of(2 * i128(key_size) + heard_size)
}

// All that an answer needs from upstream, or none if any of that is unknown or too old. Part of an
// answer is no use, since its time could end while the rest is fetched.
pub fn ReplyCache.recall(self, view: View, question: Question, now: MonotonicTime) -> Fetched? {
  // It's the whole answer, so it never stands for a failure.
  claim if result is some(recalled) {
    not View { ..view, upstream: recalled }.is_unanswered(question.name, question.type_number)
  }

  // Each entry is for a name that's left to upstream, and is one that upstream gave in time.
  claim if result is some(recalled) {
    every name, entry in recalled {
      View { ..view, upstream: recalled }.is_left_to_upstream(name)
        and any kept in @replies.entries {
          kept.key.asked == question.name
            and kept.key.forwarded.type_number == question.type_number
            and kept.value.still_says(name, entry, now)
        }
    }
  }

  var fetched = Fetched()
  while View { ..view, upstream: fetched }.first_awaited(question) is some(awaited) {
    forwarded = Question { ..question, name: awaited }
    heard = @replies.value(try @replies.peek_index(Key { asked: question.name, forwarded }))
    taken = View { ..view, upstream: fetched }.taken_from(heard.reply, forwarded)
    for name, entry in take taken {
      if now - heard.at >= lifetime(heard.reply, name) { return none }
      fetched[name] = entry
    }
  }

  fetched
}

fn lifetime(reply: Reply, name: Name) -> Duration { min(reply.ttl_for(name) else max_age, max_age) }
