// The lowest layer, which has a name for each branch that's listed now.
import ./layer { Entry }
import ./name { Name }
import ./registry { Registry }

// Every preview name is directly under `zone`, and has the same records.
pub type Previews {
  pub readonly zone: Name,
  pub entry: Entry,
  pub readonly branches: Map<Name, Text> = Map(),
}
  claim can_hold_previews(@zone)
  claim every preview, _ in @branches { preview.is_host_name() }

spec fn can_hold_previews(zone: Name) -> Bool { zone.is_host_name() and zone.size() <= 184 }

pub fn Previews.new(zone: Name, entry: Entry) -> Previews {
  proved require can_hold_previews(zone)

  Previews { zone, entry }
}

// The branch has no saved label, or it has another's. Only a bug or damaged data could cause that.
pub data Unnamed { branch: Text }

// Serves these branches, in place of any others, under the labels that were saved for them.
pub fn Previews.serve(edit self, listed: [Text], saved: Registry) fails Unnamed {
  claim never panics
  claim @zone == old @zone and @entry == old @entry
  claim if succeeds { @serves(listed, saved) }
  claim if saved.is_paired() and every branch in listed { saved.label_of(branch) is not none } {
    succeeds
  }

  var branches = Map<Name, Text>()
  for branch in listed {
    label = saved.label_of(branch) else fail Unnamed { branch }
    if branches.get_or_insert(@zone.child(label), branch) != branch { fail Unnamed { branch } }
  }

  @branches = branches
}

// Each listed branch has a whole name to itself, made from its label, and there are no other names.
pub spec fn Previews.serves(self, listed: [Text], saved: Registry) -> Bool {
  (every branch in listed {
    any _, served in @branches { served == branch }
  })
    and every preview, branch in @branches {
      listed.has(branch)
        and saved.label_of(branch) is some(label)
        and preview.is_child(label, @zone)
    }
}

// However the list changes, a branch that's still in it keeps its name, and no other takes it.
pub proof fn names_are_kept(
  before: Previews,
  listed_before: [Text],
  saved_before: Registry,
  after: Previews,
  listed: [Text],
  saved: Registry,
) {
  require before.serves(listed_before, saved_before) and after.serves(listed, saved)
  require after.zone == before.zone and saved.keeps_labels_of(saved_before) and saved.is_paired()

  claim every preview, branch in before.branches {
    if listed.has(branch) {
      after.branches.get(preview) == branch
    } else {
      not after.branches.has(preview)
    }
  }
}

// A line for each branch, with its preview name, a tab and its own name.
pub fn Previews.listing(self) -> Text {
  var text = ""
  for preview, branch in @branches { text.add("{preview}\t{branch}\n") }
  text
}
