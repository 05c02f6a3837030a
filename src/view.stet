// What one caller sees, and the answers that follow from it.
import ./layer { Entry, Layer, Record }
import ./name { Name }
import ./query { Type }
import ./reply { Answer, record_type }
import ./zones { Zones }

// What's the same for every caller.
pub data Common { zones: Zones, shared: Layer }

// A layer that belongs to a team or a developer.
pub data Overrides { owner: Text, layer: Layer }

pub data View {
  common: read Common,
  team: read Overrides? = none,
  personal: read Overrides? = none,
}

// The highest layer that mentions a name supplies all of its records, whatever their type.
fn View.entry(self, name: Name) -> read Entry? {
  from self

  @personal?.layer.entries.get(name)
    else @team?.layer.entries.get(name)
    else @common.shared.entries.get(name)
}

pub fn View.answer(self, name: Name, type_number: u16) -> Answer {
  match @entry(name) {
    some(:records(records)) => Answer {
      code: :no_error,
      records: records.filter(record => is_asked(record, type_number)),
    }
    some(:hidden) => Answer { code: :no_such_name }
    none => Answer { code: @code_without_entry(name) }
  }
}

fn is_asked(record: Record, type_number: u16) -> Bool {
  type_number == Type.all_types.number or type_number == record_type(record).number
}

// A name that has others under it exists, since NXDOMAIN would deny those too (RFC 8020).
fn View.code_without_entry(self, name: Name) -> reply.Code {
  if not @common.zones.covers(name) { return :refused }
  exists = @common.zones.has_top_at_or_under(name)
    or @common.shared.has_names_under(name)
    or @team?.layer.has_names_under(name) == true
    or @personal?.layer.has_names_under(name) == true
  if exists { :no_error } else { :no_such_name }
}
