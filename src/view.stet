// What one caller sees, and the answers that follow from it.
import ./layer { Entry, Layer, has_records_under }
import ./name { Name }
import ./previews { Previews }
import ./query { Type }
import ./reply { Answer, is_asked, record_type }
import ./zones { Zones }

// An answer that needs more aliases than this is taken to be a loop.
pub const max_aliases = 16

// What's the same for every caller.
pub data Common { zones: Zones, shared: Layer, previews: Previews? }

// A layer that belongs to a team or a developer.
pub data Overrides { owner: Text, layer: Layer }

pub data View {
  common: read Common,
  team: read Overrides? = none,
  personal: read Overrides? = none,
}

pub type Source = personal(Str) | team(Str) | shared | preview(branch: Str)

// What one layer says about a name.
pub data Finding { source: Source, entry: read Entry }

// A personal entry hides a team's, which hides a shared one, which hides a preview.
pub spec fn View.visible_entry(self, name: Name) -> Entry? {
  if @personal?.layer.entries.get(name) is some(entry) { return entry }
  if @team?.layer.entries.get(name) is some(entry) { return entry }
  if @common.shared.entries.get(name) is some(entry) { return entry }
  if @common.previews is some(previews) and previews.branches.has(name) {
    previews.entry
  } else {
    none
  }
}

// What the layer that a source names has for a name. It's none if that isn't one of this view's.
pub spec fn View.entry_from(self, source: Source, name: Name) -> Entry? {
  match source {
    :personal(owner) if @personal?.owner == owner => @personal?.layer.entries.get(name)
    :team(owner) if @team?.owner == owner => @team?.layer.entries.get(name)
    :shared => @common.shared.entries.get(name)
    :preview(branch) if @common.previews?.branches.get(name) == branch => @common.previews?.entry
    else => none
  }
}

spec fn height(source: Source) -> Int {
  match source {
    :personal(_) => 3
    :team(_) => 2
    :shared => 1
    :preview(_) => 0
  }
}

// The layers that mention a name, from the highest down. The first supplies all of its records,
// whatever their type, and hides the rest.
pub fn View.findings(self, name: Name) -> List<Finding> {
  from self
  claim result.first()?.entry == @visible_entry(name)

  // Each finding names the layer that its entry came from.
  claim every finding in result { @entry_from(finding.source, name) == finding.entry }

  // No layer is left out, repeated or out of order.
  claim result.size <= 4
  claim every source: Source {
    if @entry_from(source, name) is not none {
      any finding in result { finding.source == source }
    }
  }

  claim every at in 1..result.size { height(result[at - 1].source) > height(result[at].source) }

  var found = List<Finding>()
  if @personal is some(personal) and personal.layer.entries.get(name) is some(entry) {
    found.push(Finding { source: :personal(personal.owner), entry })
  }

  if @team is some(team) and team.layer.entries.get(name) is some(entry) {
    found.push(Finding { source: :team(team.owner), entry })
  }

  if @common.shared.entries.get(name) is some(entry) {
    found.push(Finding { source: :shared, entry })
  }

  if @common.previews is some(previews) and previews.branches.get(name) is some(branch) {
    found.push(Finding { source: :preview(branch), entry: previews.entry })
  }

  found
}

// Aliases are followed within this view, so an override of a name also applies to its aliases.
pub fn View.answer(self, name: Name, type_number: u16) -> Answer {
  // Each alias and each record comes from the highest layer that mentions its name.
  claim @is_visible_chain(name, result.aliases)
  claim every record in result.records {
    @visible_entry(result.aliases.last() else name) is some(:records(visible))
      and visible.has(record)
  }

  // None of that layer's records is left out, and a name that it hides doesn't exist. A query for
  // CNAME or for all types stops at the first alias (RFC 1034).
  spec is_stopped = not result.aliases.is_empty()
    and (type_number == Type.cname.number or type_number == Type.all_types.number)
  claim if not is_stopped
      and @visible_entry(result.aliases.last() else name) is some(:records(visible)) {
    result.code is :no_error
      and result.records == visible.filter(record => {
        type_number == Type.all_types.number or record_type(record) == type_number
      })
  }

  claim if not is_stopped and @visible_entry(result.aliases.last() else name) is some(:hidden) {
    result.code is :no_such_name
  }

  // The chain goes on to its end. It's only given up if it has more than 16 aliases.
  spec is_followed = type_number != 5 and type_number != 255
  spec last = result.aliases.last() else name
  claim (result.code is :server_failure) == (is_followed and @after_aliases(name, 17) is not none)
  claim if result.code is :server_failure {
    result.aliases.is_empty() and result.records.is_empty()
  } else if is_stopped {
    result.code is :no_error and result.aliases.size == 1 and result.records.is_empty()
  } else {
    @visible_entry(last) is not some(:alias(_))
  }

  // What's said of a name that no layer has depends on whether it's in a zone.
  claim if not is_stopped and @visible_entry(last) is none {
    if @common.zones.covers(last) {
      if @is_implied(last) { result.code is :no_error } else { result.code is :no_such_name }
    } else {
      if result.aliases.is_empty() { result.code is :refused } else { result.code is :no_error }
    }
  }

  wants_the_alias = type_number == Type.cname.number or type_number == Type.all_types.number
  var aliases = List<Name>()
  loop {
    invariant @after_aliases(name, aliases.size) == (aliases.last() else name)

    proof chain_stays_ended(self, name, aliases.size + 1, 17)
    current = aliases.last() else name
    findings = @findings(current)
    match findings.first()?.entry {
      some(:records(records)) => {
        asked = records.filter(record => is_asked(record, type_number))
        return Answer { code: :no_error, aliases, records: asked }
      }
      some(:alias(target)) => {
        if aliases.size >= max_aliases { return Answer { code: :server_failure } }
        aliases.push(target)
        if wants_the_alias { return Answer { code: :no_error, aliases } }
      }
      some(:hidden) => return Answer { code: :no_such_name, aliases }
      none if @common.zones.covers(current) => {
        return Answer {
          code: if @is_implied(current) { :no_error } else { :no_such_name },
          aliases,
        }
      }
      // An alias that leads out of the zones is left for the client to follow.
      none => return Answer { code: if aliases.is_empty() { :refused } else { :no_error }, aliases }
    }
  }
}

spec fn View.is_visible_chain(self, name: Name, aliases: [Name]) -> Bool {
  every index in 0..aliases.size {
    @visible_entry(if index == 0 { name } else { aliases[index - 1] }) is some(:alias(target))
      and target == aliases[index]
  }
}

// Where this many aliases lead from a name, or none if its chain is shorter.
pub spec fn View.after_aliases(self, name: Name, count: Int) -> Name? {
  if count <= 0 { return name }
  previous = try @after_aliases(name, count - 1)
  if @visible_entry(previous) is some(:alias(target)) { target } else { none }
}

pub proof fn chain_stays_ended(view: View, name: Name, count: Int, later: Int) {
  claim if count <= later and view.after_aliases(name, count) is none {
    view.after_aliases(name, later) is none
  }
}

// A name without records exists if it has others under it, since NXDOMAIN would deny those too
// (RFC 8020).
fn View.is_implied(self, name: Name) -> Bool {
  spec has_zone = any top in @common.zones.tops { top == name or top.is_under(name) }
  claim result
    == (has_zone
      or has_records_under(@common.shared.entries, name)
      or (@team is some(team) and has_records_under(team.layer.entries, name))
      or (@personal is some(personal) and has_records_under(personal.layer.entries, name)))

  @common.zones.has_top_at_or_under(name)
    or @common.shared.has_names_under(name)
    or @team?.layer.has_names_under(name) == true
    or @personal?.layer.has_names_under(name) == true
}
