// One layer of records: the shared ones, a team's or a developer's.
import addr { Addr }
import ./name { Name }

pub type Record = address(Addr) | text(Text)

// All that one layer says about one name.
pub type Entry = records(List<Record>) | alias(Name) | hidden

// Two lines of one layer say things about a name that can't both be true.
pub data Conflict {}

// Adds what another line says about the same name.
pub fn Entry.merge(edit self, other: Entry) fails Conflict {
  if self == other { return }
  :records(records) = edit self else fail Conflict {}
  :records(more) = other else fail Conflict {}
  for record in more { records.push_unique(record) }
}

pub type Layer {
  pub readonly entries: Map<Name, Entry> = Map(),
  ancestors: Set<Name> = Set(),  // of the names that have records
}

pub fn Layer.new() -> Layer { Layer {} }

pub fn Layer.add(edit self, name: Name, take entry: Entry) fails Conflict {
  if entry is not :hidden { @ancestors.extend(name.ancestors()) }
  if edit @entries.get(name) is some(existing) { return existing.merge(entry) }
  @entries[name] = entry
}

pub fn Layer.has_names_under(self, name: Name) -> Bool { @ancestors.has(name) }
