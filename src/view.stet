// What one caller sees, and the answers that follow from it.
import ./layer { Entry, Layer, has_records_under }
import ./name { Name, why_label }
import ./previews { Previews }
import ./query { Type }
import ./reply { Answer, is_asked, record_type }
import ./upstream { Question, Reply }
import ./zones { Zones }

// An answer that needs more aliases than this is taken to be a loop.
pub const max_aliases = 16

// What's the same for every caller.
pub data Common { zones: Zones, shared: Layer, previews: Previews? }

// A layer that belongs to a team or a developer.
pub data Overrides { owner: Text, layer: Layer }

// What upstream has said so far, for one query. A name that it denies is hidden.
pub type Fetched = Map<Name, Entry>

pub data View {
  common: read Common,
  team: read Overrides? = none,
  personal: read Overrides? = none,
  upstream: read Fetched? = none,  // none if the server has no upstream
}

pub type Source = personal(Str) | team(Str) | shared | preview(branch: Str) | upstream

// What one layer says about a name. Only upstream can have no entry, if it wasn't asked or failed.
pub data Finding { source: Source, entry: read Entry? }

// A personal entry hides a team's, which hides a shared one, which hides a preview or upstream.
pub spec fn View.visible_entry(self, name: Name) -> Entry? {
  if @personal?.layer.entries.get(name) is some(entry) { return entry }
  if @team?.layer.entries.get(name) is some(entry) { return entry }
  if @common.shared.entries.get(name) is some(entry) { return entry }
  if @common.previews is some(previews) and previews.branches.has(name) {
    previews.entry
  } else {
    @entry_from(:upstream, name)
  }
}

// Whether upstream is this name's lowest layer, even if another hides it.
pub spec fn View.has_upstream_under(self, name: Name) -> Bool {
  @upstream is not none
    and name.first_label() != "_why"
    and @common.previews?.branches.has(name) != true
    and not any top in @common.zones.tops { name == top or name.is_under(top) }
}

pub spec fn View.is_left_to_upstream(self, name: Name) -> Bool {
  @has_upstream_under(name)
    and @personal?.layer.entries.has(name) != true
    and @team?.layer.entries.has(name) != true
    and not @common.shared.entries.has(name)
}

// What the layer that a source names has for a name. It's none if that isn't one of this view's.
pub spec fn View.entry_from(self, source: Source, name: Name) -> Entry? {
  match source {
    :personal(owner) if @personal?.owner == owner => @personal?.layer.entries.get(name)
    :team(owner) if @team?.owner == owner => @team?.layer.entries.get(name)
    :shared => @common.shared.entries.get(name)
    :preview(branch) if @common.previews?.branches.get(name) == branch => @common.previews?.entry
    :upstream if @is_left_to_upstream(name) => @upstream?.get(name)
    else => none
  }
}

spec fn height(source: Source) -> Int {
  match source {
    :personal(_) => 3
    :team(_) => 2
    :shared => 1
    :preview(_) | :upstream => 0
  }
}

// The layers that mention a name, from the highest down. The first supplies all of its records,
// whatever their type, and hides the rest.
pub fn View.findings(self, name: Name) -> List<Finding> {
  from self
  claim result.first()?.entry == @visible_entry(name)

  // Each finding names the layer that its entry came from.
  claim every finding in result { @entry_from(finding.source, name) == finding.entry }
  claim every finding in result { finding.entry is not none or finding.source is :upstream }

  // No layer is left out, repeated or out of order.
  claim result.size <= 4
  claim every source: Source {
    if @entry_from(source, name) is not none {
      any finding in result { finding.source == source }
    }
  }

  claim (result.last()?.source is some(:upstream)) == @has_upstream_under(name)
  claim (result.first()?.source is some(:upstream)) == @is_left_to_upstream(name)
  claim every at in 1..result.size { height(result[at - 1].source) > height(result[at].source) }

  var found = List<Finding>()
  if @personal is some(personal) and personal.layer.entries.get(name) is some(entry) {
    found.push(Finding { source: :personal(personal.owner), entry })
  }

  if @team is some(team) and team.layer.entries.get(name) is some(entry) {
    found.push(Finding { source: :team(team.owner), entry })
  }

  if @common.shared.entries.get(name) is some(entry) {
    found.push(Finding { source: :shared, entry })
  }

  if @common.previews is some(previews) and previews.branches.get(name) is some(branch) {
    found.push(Finding { source: :preview(branch), entry: previews.entry })
  } else if @upstream is some(fetched) and @may_forward(name) {
    is_highest = found.is_empty()
    found.push(Finding {
      source: :upstream,
      entry: if is_highest { fetched.get(name) } else { none },
    })
  }

  found
}

fn View.may_forward(self, name: Name) -> Bool {
  name.first_label() != why_label and not @common.zones.covers(name)
}

// Whether the name is left to upstream, which hasn't answered for it.
pub fn View.awaits(self, name: Name) -> Bool {
  claim result == (@is_left_to_upstream(name) and @visible_entry(name) is none)

  @findings(name) is [first, ..] and first.entry is none
}

// Whether the aliases that a query follows lead to a name that's awaited.
pub spec fn View.is_unanswered(self, name: Name, type_number: u16) -> Bool {
  any count in 0..=16 {
    (count == 0 or type_number is not 5 | 255)
      and @after_aliases(name, count) is some(reached)
      and @is_left_to_upstream(reached)
      and @visible_entry(reached) is none
  }
}

// The first name that an answer needs upstream for, and that it hasn't answered for.
pub fn View.first_awaited(self, question: Question) -> Name? {
  claim if result is some(awaited) { @awaits(awaited) }
  claim (result is not none) == @is_unanswered(question.name, question.type_number)

  var current = question.name
  for count in 0..max_aliases + 1 {
    invariant @after_aliases(question.name, count) == current
    invariant count == 0 or question.type_number is not 5 | 255
    invariant @has_aliases(question.name, count)

    proof chain_ends_here(self, question.name, count)
    findings = @findings(current)
    first = try findings.first()
    entry = first.entry else return current
    :alias(target) = entry else return none
    if stops_at_alias(question.type_number) { return none }
    current = target
  }

  none
}

// Asks for each name that the answer needs from upstream, until it's complete or `ask` fails.
pub fn View.fetch(self, question: Question, ask: fn(Question) -> Reply?) -> Fetched {
  var fetched = Fetched()
  while View { ..self, upstream: fetched }.first_awaited(question) is some(awaited) {
    next = Question { ..question, name: awaited }
    given = ask(next) else break
    taken = View { ..self, upstream: fetched }.taken_from(given, next)
    for name, entry in take taken { fetched[name] = entry }
  }

  fetched
}

// What an answer takes from upstream's reply to a question. The rest of the reply is dropped once
// its aliases lead to a name that isn't left to upstream.
pub fn View.taken_from(self, given: Reply, question: Question) -> Fetched {
  claim every name, entry in result {
    @is_left_to_upstream(name) and entry == given.entry_for(name)
  }

  var taken = Fetched(), current = question.name
  while @awaits(current) and not taken.has(current) {
    entry = given.entry_for(current)
    taken[current] = entry
    :alias(target) = entry else break
    if stops_at_alias(question.type_number) { break }
    current = target
  }

  taken
}

fn stops_at_alias(type_number: u16) -> Bool {
  type_number == Type.cname.number or type_number == Type.all_types.number
}

// Aliases are followed within this view, so an override of a name also applies to its aliases.
pub fn View.answer(self, name: Name, type_number: u16) -> Answer {
  // Each alias and each record comes from the highest layer that mentions its name.
  claim @is_visible_chain(name, result.aliases)
  claim every record in result.records {
    @visible_entry(result.aliases.last() else name) is some(:records(visible))
      and visible.has(record)
  }

  // None of that layer's records is left out, and a name that it hides doesn't exist. A query for
  // CNAME or for all types stops at the first alias (RFC 1034).
  spec is_stopped = not result.aliases.is_empty()
    and (type_number == Type.cname.number or type_number == Type.all_types.number)
  claim if not is_stopped
      and @visible_entry(result.aliases.last() else name) is some(:records(visible)) {
    result.code is :no_error
      and result.records == visible.filter(record => {
        type_number == Type.all_types.number or record_type(record) == type_number
      })
  }

  claim if not is_stopped and @visible_entry(result.aliases.last() else name) is some(:hidden) {
    result.code is :no_such_name
  }

  // The chain goes on to its end. It's only given up if it has more than 16 aliases, or needs a
  // name that upstream hasn't answered for.
  spec is_followed = type_number != 5 and type_number != 255
  spec last = result.aliases.last() else name
  claim (result.code is :server_failure)
    == (@is_unanswered(name, type_number) or (is_followed and @after_aliases(name, 17) is not none))
  claim if result.code is :server_failure {
    result.aliases.is_empty() and result.records.is_empty()
  } else if is_stopped {
    result.code is :no_error and result.aliases.size == 1 and result.records.is_empty()
  } else {
    @visible_entry(last) is not some(:alias(_))
  }

  // What's said of a name that no layer has depends on whether it's in a zone.
  claim if not is_stopped and @visible_entry(last) is none and not @is_left_to_upstream(last) {
    if @common.zones.covers(last) {
      if @is_implied(last) { result.code is :no_error } else { result.code is :no_such_name }
    } else {
      if result.aliases.is_empty() { result.code is :refused } else { result.code is :no_error }
    }
  }

  // It used upstream if any name that it speaks for is left to upstream.
  claim if result.code is not :server_failure {
    result.used_upstream
      == (@is_left_to_upstream(name)
        or (is_followed and any target in result.aliases { @is_left_to_upstream(target) }))
  }

  var aliases = List<Name>(), used_upstream = false
  loop {
    invariant @after_aliases(name, aliases.size) == (aliases.last() else name)

    invariant @has_aliases(name, aliases.size)
    invariant aliases.is_empty() or is_followed
    invariant used_upstream
      == (not aliases.is_empty()
        and (@is_left_to_upstream(name)
          or any target in aliases[..aliases.size - 1] { @is_left_to_upstream(target) }))

    proof chain_ends_here(self, name, aliases.size)
    proof chain_stays_ended(self, name, aliases.size + 1, 17)
    current = aliases.last() else name
    findings = @findings(current)
    is_from_upstream = findings.first()?.source is some(:upstream)
    if is_from_upstream { used_upstream = true }
    match findings.first()?.entry {
      some(:records(records)) => {
        asked = records.filter(record => is_asked(record, type_number))
        return Answer { code: :no_error, aliases, records: asked, used_upstream }
      }
      some(:alias(target)) => {
        if aliases.size >= max_aliases { return Answer { code: :server_failure, used_upstream } }
        aliases.push(target)
        if stops_at_alias(type_number) { return Answer { code: :no_error, aliases, used_upstream } }
      }
      some(:hidden) => return Answer { code: :no_such_name, aliases, used_upstream }
      none if is_from_upstream => return Answer { code: :server_failure, used_upstream }
      none if @common.zones.covers(current) => {
        return Answer {
          code: if @is_implied(current) { :no_error } else { :no_such_name },
          aliases,
          used_upstream,
        }
      }
      none if aliases.is_empty() => return Answer { code: :refused }
      // An alias that leads out of every layer is left for the client to follow.
      none => return Answer { code: :no_error, aliases, used_upstream }
    }
  }
}

spec fn View.is_visible_chain(self, name: Name, aliases: [Name]) -> Bool {
  every index in 0..aliases.size {
    @visible_entry(if index == 0 { name } else { aliases[index - 1] }) is some(:alias(target))
      and target == aliases[index]
  }
}

// Where this many aliases lead from a name, or none if its chain is shorter.
pub spec fn View.after_aliases(self, name: Name, count: Int) -> Name? {
  if count <= 0 { return name }
  previous = try @after_aliases(name, count - 1)
  if @visible_entry(previous) is some(:alias(target)) { target } else { none }
}

pub proof fn chain_stays_ended(view: View, name: Name, count: Int, later: Int) {
  claim if count <= later and view.after_aliases(name, count) is none {
    view.after_aliases(name, later) is none
  }
}

// Each of the first `count` names in the chain is an alias.
spec fn View.has_aliases(self, name: Name, count: Int) -> Bool {
  every earlier in 0..count {
    @after_aliases(name, earlier) is some(reached) and @visible_entry(reached) is some(:alias(_))
  }
}

proof fn chain_ends_here(view: View, name: Name, count: Size) {
  claim if view.after_aliases(name, count + 1) is none {
    every later in count + 1..=17 { view.after_aliases(name, later) is none }
  }
}

// Whatever upstream says, a name that another layer mentions, or that's in a zone, is as it would
// be without upstream.
pub proof fn upstream_is_lowest(view: View, name: Name) {
  spec alone = View { ..view, upstream: none }
  claim if alone.visible_entry(name) is not none or view.common.zones.covers(name) {
    not view.is_left_to_upstream(name) and view.visible_entry(name) == alone.visible_entry(name)
  }
}

// A name without records exists if it has others under it, since NXDOMAIN would deny those too
// (RFC 8020).
fn View.is_implied(self, name: Name) -> Bool {
  spec has_zone = any top in @common.zones.tops { top == name or top.is_under(name) }
  claim result
    == (has_zone
      or has_records_under(@common.shared.entries, name)
      or (@team is some(team) and has_records_under(team.layer.entries, name))
      or (@personal is some(personal) and has_records_under(personal.layer.entries, name)))

  @common.zones.has_top_at_or_under(name)
    or @common.shared.has_names_under(name)
    or @team?.layer.has_names_under(name) == true
    or @personal?.layer.has_names_under(name) == true
}
