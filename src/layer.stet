// One layer of records: the shared ones, a team's or a developer's.
import addr { Addr }
import ./name { Name }

// Only upstream gives other records, and their bytes are passed on.
pub type Record = address(Addr) | text(Text) | other(type_number: u16, contents: List<u8>)

// All that one layer says about one name.
pub type Entry = records(List<Record>) | alias(Name) | hidden

// This is more than any reply can carry. With no limit, one developer's records could make every
// reload take seconds, and so delay everyone's edits.
pub const max_records = 500

// Why a line can't be added to what its layer already says about the name.
pub type Conflict = must_be_alone | too_many_records

pub spec fn Entry.includes(self, other: Entry) -> Bool {
  if self is :records(records) and other is :records(more) {
    every record in more { records.has(record) }
  } else {
    self == other
  }
}

// Adds what another line says about the same name.
pub fn Entry.merge(edit self, other: Entry) fails Conflict {
  claim if succeeds { @includes(old self) and @includes(other) }
  claim (self is :hidden) == (old self is :hidden)

  if self == other { return }
  :records(records) = edit self else fail :must_be_alone
  :records(more) = other else fail :must_be_alone
  for record in more { records.push_unique(record) }
  if records.size > max_records { fail :too_many_records }
}

pub type Layer { pub readonly entries: Map<Name, Entry> = Map(), ancestors: Set<Name> = Set() }
  claim every above: Name { @ancestors.has(above) == has_records_under(@entries, above) }

pub spec fn has_records_under(entries: Map<Name, Entry>, above: Name) -> Bool {
  any name, entry in entries { entry is not :hidden and name.is_under(above) }
}

pub spec fn Layer.says(self, name: Name, entry: Entry) -> Bool {
  @entries.get(name) is some(whole) and whole.includes(entry)
}

// It has the entry, and all that it had before, and no other new name.
pub spec fn Layer.has_added(self, before: Layer, name: Name, entry: Entry) -> Bool {
  @says(name, entry)
    and (every other: Name {
      @entries.has(other) == (other == name or before.entries.has(other))
    })
    and every other: Name {
      every earlier: Entry {
        if before.says(other, earlier) { @says(other, earlier) }
      }
    }
}

pub fn Layer.new() -> Layer { Layer {} }

pub fn Layer.add(edit self, name: Name, take entry: Entry) fails Conflict {
  claim if succeeds { @has_added(old self, name, old entry) }

  if edit @entries.get(name) is some(existing) { return existing.merge(entry) }
  if entry is not :hidden { @ancestors.extend(name.ancestors()) }
  @entries[name] = entry
}

pub fn Layer.has_names_under(self, name: Name) -> Bool {
  claim result == has_records_under(@entries, name)

  @ancestors.has(name)
}
