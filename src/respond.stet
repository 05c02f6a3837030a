// Turns a datagram into its reply, without using the network.
import addr { Addr }
import ./config
import ./config/lines { lines_of, lines_under }
import ./config/people_file { lists }
import ./directory { Directory, Standing }
import ./explain
import ./files { Contents }
import ./name { Name, why_label }
import ./query { Query, Type, any_class, internet_class }
import ./reply { Answer, Code }
import ./upstream { Question }
import ./view { Common, Fetched, Overrides, View }
import ./wire

// Returns none if the datagram should get no reply. If the server has an upstream, `upstream` is
// what was fetched from it for this datagram.
pub fn respond(
  directory: Directory,
  caller: Addr,
  datagram: [u8],
  upstream: read Fetched? = none,
) -> List<u8>? {
  claim never panics
  claim terminates

  // Every datagram gets a reply, unless it's less than a header or is itself a response.
  claim (result is none) == (datagram.size < 12 or datagram[2] >= 0x80)

  // A query gets the answer for its caller's own view or mistake.
  claim if query.parse(datagram) is :query(asked) {
    result == reply.encode(
      asked,
      answer(directory.standing_of(caller, upstream), asked),
      upstream is not none,
    )
  }

  has_upstream = upstream is not none
  match query.parse(datagram) {
    :ignored => none
    :malformed(header) => reply.header_only(header, :format_error, has_upstream)
    :unknown_opcode(header) => reply.header_only(header, :not_implemented, has_upstream)
    :query(asked) => {
      reply.encode(asked, answer(directory.standing_of(caller, upstream), asked), has_upstream)
    }
  }
}

// The question whose chain of aliases the reply to a datagram follows, if it follows any.
pub fn question_in(datagram: [u8]) -> Question? {
  :query(asked) = query.parse(datagram) else return none
  match request_in(asked) {
    :ordinary => Question { name: asked.name, type_number: asked.type_number }
    :explanation(subject) => explain.question_about(subject)
    :refused(_) | :explanation_without_text => none
  }
}

// Whatever one developer does to their overrides, every other caller gets the very same bytes in
// reply to any datagram.
pub proof fn overrides_are_private(
  directory: Directory,
  developer: Text,
  edited: Map<Text, Overrides>,
  caller: Addr,
  datagram: [u8],
  upstream: read Fetched?,
) {
  require every other: Text {
    other == developer or identical(edited.get(other), directory.personal.get(other))
  }

  require directory.developers.get(caller.unmapped())?.name != developer

  claim sees_the_same(Directory { ..directory, personal: edited }, directory, caller, upstream)
  claim respond(Directory { ..directory, personal: edited }, caller, datagram, upstream)
    == respond(directory, caller, datagram, upstream)
}

// The same goes for a team's overrides, and every caller who isn't in that team.
pub proof fn team_overrides_are_private(
  directory: Directory,
  team: Text,
  edited: Map<Text, Overrides>,
  caller: Addr,
  datagram: [u8],
  upstream: read Fetched?,
) {
  require every other: Text {
    other == team or identical(edited.get(other), directory.teams.get(other))
  }

  require directory.developers.get(caller.unmapped())?.team != team

  claim sees_the_same(Directory { ..directory, teams: edited }, directory, caller, upstream)
  claim respond(Directory { ..directory, teams: edited }, caller, datagram, upstream)
    == respond(directory, caller, datagram, upstream)
}

// If an accepted edit of people.txt and teams.txt leaves alone a developer's lines and their
// team's, that developer gets the very same bytes, whatever mistakes their section or any other
// has. `common` stands for any shared records and previews.
pub proof fn edits_are_private(
  before: Contents,
  after: Contents,
  common: Common,
  caller: Addr,
  datagram: [u8],
  upstream: read Fetched?,
) {
  require config.parse(before) succeeds and config.parse(after) succeeds
  require config.parse(before).developers.get(caller.unmapped()) is some(developer)
    and has_same_lines(before.people, after.people, developer.name)
    and (if developer.team is some(team) { has_same_lines(before.teams, after.teams, team) })

  spec was = Directory { ..config.parse(before), common }
  spec now = Directory { ..config.parse(after), common }
  claim sees_the_same(now, was, caller, upstream)
  claim respond(now, caller, datagram, upstream) == respond(was, caller, datagram, upstream)

  config.overrides_ignore_common(before, common)
  config.overrides_ignore_common(after, common)
  if was.developers.get(caller.unmapped()) is some(listed) {
    config.same_lines_give_same_person(
      was,
      before.people,
      now,
      after.people,
      caller.unmapped(),
      listed,
    )
    if listed.team is some(their_team) {
      config.same_lines_give_same_team(was, before.teams, now, after.teams, their_team)
    }
  }
}

// Nor can any such edit reach a caller whose address is in neither version.
pub proof fn strangers_see_no_edits(
  was: Directory,
  now: Directory,
  caller: Addr,
  datagram: [u8],
  upstream: read Fetched?,
) {
  require identical(now.common, was.common)
  require not was.developers.has(caller.unmapped()) and not now.developers.has(caller.unmapped())

  claim sees_the_same(now, was, caller, upstream)
  claim respond(now, caller, datagram, upstream) == respond(was, caller, datagram, upstream)
}

// Nothing in any layer reaches an address that's listed in a section with a mistake: its replies
// would be the same if the layers were those of any other directory.
pub proof fn mistakes_withhold_every_layer(
  files: Contents,
  developer: Text,
  other: Directory,
  caller: Addr,
  datagram: [u8],
  upstream: read Fetched?,
) {
  require config.parse(files) succeeds and config.parse(files).mistakes.has(developer)
  require lists(lines_of(files.people), developer, caller.unmapped())

  spec loaded = config.parse(files)
  spec swapped = Directory { ..other, mistakes: loaded.mistakes, developers: loaded.developers }
  claim respond(swapped, caller, datagram, upstream) == respond(loaded, caller, datagram, upstream)
}

// What's asked upstream for a caller, and what's kept of its replies, depends on no other layers.
spec fn sees_the_same(
  one: Directory,
  other: Directory,
  caller: Addr,
  upstream: read Fetched?,
) -> Bool {
  identical(one.standing_of(caller, upstream), other.standing_of(caller, upstream))
}

spec fn has_same_lines(before: [u8], after: [u8], owner: Str) -> Bool {
  lines_under(lines_of(before), owner) == lines_under(lines_of(after), owner)
}

spec fn is_supported(asked: Query) -> Bool {
  (asked.edns?.version else 0) == 0
    and asked.class is 1 | 255
    and asked.type_number is not 251 | 252
}

fn answer(standing: Standing, asked: Query) -> Answer {
  claim if standing is :served(view) { result == answer_from_view(view, asked) }
  claim if standing is :mistaken(developer, reason) {
    result == answer_with_mistake(developer, reason, asked)
  }

  match standing {
    :served(view) => answer_from_view(view, asked)
    :mistaken(developer, reason) => answer_with_mistake(developer, reason, asked)
  }
}

fn answer_from_view(view: View, asked: Query) -> Answer {
  spec is_served = is_supported(asked)
  spec explained = asked.name.without_first_label("_why")
  claim if is_served and explained is none { result == view.answer(asked.name, asked.type_number) }
  claim if is_served and explained is some(subject) and asked.type_number is 16 | 255 {
    result.code is :no_error
      and result.aliases.is_empty()
      and result.records == explain.records(view, subject, reply.room_for_records(asked))
  }

  // An explanation fits in its reply, so it's never truncated.
  claim if explained is not none {
    wire.answer_section(12 + asked.question.size, result).size <= reply.room_for_records(asked)
  }

  // It says so if upstream hasn't answered for a name that a query for A would need.
  claim if is_served
      and explained is some(subject)
      and asked.type_number is 16 | 255
      and view.is_unanswered(subject, 1) {
    result.records.has(:text("upstream gave no usable answer"))
  }

  // Every client is told the layers, whatever is in them.
  claim if is_served and explained is some(subject) and asked.type_number is 16 | 255 {
    result.records.has(:text(explain.summarize(subject, view.findings(subject))))
      or result.records.has(:text(explain.summarize_briefly(view, subject)))
  }

  // One that can receive 2,048 bytes is told them in full.
  claim if is_served
      and explained is some(subject)
      and asked.type_number == 16
      and subject.size() <= 253
      and (asked.edns?.payload_size else 0) >= 2048 {
    result.records.get(1) == :text(explain.summarize(subject, view.findings(subject)))
  }

  match request_in(asked) {
    :refused(code) => Answer { code }
    :ordinary => view.answer(asked.name, asked.type_number)
    :explanation_without_text => Answer { code: :no_error }
    :explanation(subject) => Answer {
      code: :no_error,
      records: explain.records(view, subject, reply.room_for_records(asked)),
      used_upstream: view.answer(subject, Type.a.number).used_upstream,
    }
  }
}

fn answer_with_mistake(developer: Str, reason: Str, asked: Query) -> Answer {
  spec asks_why =
    asked.name.without_first_label("_why") is not none and asked.type_number is 16 | 255
  claim result.aliases.is_empty()
  claim if not is_supported(asked) {
    refusal(asked) == result.code and result.records.is_empty()
  } else if asks_why {
    result.code is :no_error
      and result.records is [:text(first), :text(second)]
      and explain.tells_of_mistake(first, second, developer, reason)
  } else {
    result.code is :server_failure and result.records.is_empty()
  }

  // It's never truncated.
  claim wire.answer_section(12 + asked.question.size, result).size <= reply.room_for_records(asked)

  match request_in(asked) {
    :refused(code) => Answer { code }
    :ordinary | :explanation_without_text => Answer { code: :server_failure }
    :explanation(_) => Answer {
      code: :no_error,
      records: explain.mistake_records(developer, reason, reply.room_for_records(asked)),
    }
  }
}

// What a query asks for, whoever sent it.
type Request =
  | refused(Code)
  | ordinary
  | explanation(subject: Name)
  | explanation_without_text  // It's for `_why.NAME`, but of a type that leaves out TXT.

fn request_in(asked: Query) -> Request {
  if refusal(asked) is some(code) { return :refused(code) }
  subject = asked.name.without_first_label(why_label) else return :ordinary
  wants_text = asked.type_number == Type.txt.number or asked.type_number == Type.all_types.number
  if wants_text { :explanation(subject) } else { :explanation_without_text }
}

// Why a query isn't served, whatever its name.
fn refusal(asked: Query) -> Code? {
  if asked.edns is some(edns) and edns.version != 0 { return :bad_version }
  if asked.class != internet_class and asked.class != any_class { return :refused }
  if asked.type_number == Type.axfr.number or asked.type_number == Type.ixfr.number {
    return :not_implemented
  }

  none
}
