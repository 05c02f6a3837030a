// The saved record of which branch has which preview label. A label is given once and kept for
// good, even after its branch is deleted, so that an old link never shows another branch.
import server/rules
import server/saved_state
import server/store
import ./label { Label }

// The store's limit on a key is a little more.
pub const max_branch_size = 8000

// Each table is the other one, turned around.
pub type Registry {
  pub readonly labels: store.Table<Text, Label> = store.Table(),  // by branch
  branches: store.Table<Text, Text> = store.Table(),              // by label
}

pub Registry is store.Tables

pub Registry is saved_state.Stored {
  fn rules(before: Registry, after: Registry, edit tx: saved_state.Tx) {
    is_kept = after.labels.all_old_rows(before.labels, _ => false)
      and after.branches.all_old_rows(before.branches, _ => false)
    keeps_labels = tx.keeps_rule("a preview label is never changed or given up", is_kept)
    proved require keeps_labels

    is_owned = after.labels.all_changes(before.labels, (branch, _, given) => {
      given is some(label) and after.branches.get(label) == branch
    })

    keeps_owners = tx.keeps_rule("a preview label belongs to one branch", is_owned)
    proved require keeps_owners

    if not tx.skips_proof {
      proved require if before.is_paired() { after.is_paired() }
    }
  }
}

pub const database = saved_state.Database<Registry>.new()

pub fn Registry.label_of(self, branch: Str) -> Label? { @labels.get(branch) }

pub spec fn Registry.is_paired(self) -> Bool {
  every branch: Text {
    if @labels.get(branch) is some(given) { @branches.get(given) == branch }
  }
}

pub spec fn Registry.keeps_labels_of(self, earlier: Registry) -> Bool {
  every branch: Text {
    if earlier.label_of(branch) is some(given) { @label_of(branch) == given }
  }
}

// A registry starts out paired, and `rules` has every change keep it so.
pub proof fn starts_paired() { claim Registry {}.is_paired() }

// Then no two branches have the same label.
pub proof fn labels_are_distinct(registry: Registry, first: Text, second: Text) {
  require registry.is_paired()
  require first != second and registry.label_of(first) is not none

  claim registry.label_of(first) != registry.label_of(second)
}

// Gives each of these branches that has no label the first free one for its stem.
fn Registry.register(edit self, branches: [Text]) {
  claim if (old self).is_paired() { @is_paired() }
  claim every branch in branches { @label_of(branch) is not none }
  claim @keeps_labels_of(old self)

  // With this, many branches that share a stem don't each start again from 1.
  var next_numbers = Map<Text, u32>()
  for branch in branches {
    if @labels.has(branch) { continue }
    stem = label.stem(branch)
    edit number = next_numbers.get_or_insert(stem, 1)
    while @branches.has(label.numbered(stem, number)) { number += 1 }
    free = label.numbered(stem, number)
    @labels.insert(branch, free)
    @branches.insert(free, branch)
  }
}

// A change of this many of the longest branches is within the store's limit on its size.
const branches_per_change = 2000

// Returns once each of the branches has a label that's on disk. It writes nothing if they all do.
pub fn save_labels(branches: [Text]) -> Frozen<Registry> {
  before = database.state()
  unnamed = branches.filter(branch => before.label_of(branch) is none)
  for batch in unnamed.chunks(branches_per_change) {
    database.change(rules.no_caller(), (registry, _) => registry.register(batch))
  }

  database.state()
}
