// The lowest layer, which has a name for each branch that's listed now.
import ./label { Label }
import ./layer { Entry }
import ./name { Name }

// Every preview name is directly under `zone`, and has the same records.
pub data Previews { zone: Name, entry: Entry, branches: Map<Name, Text> = Map() }

pub fn Previews.add(edit self, branch: Str, label: Label) {
  preview = name.parse("{label}.{@zone}") else panic("the zone's name leaves room for any label")
  @branches[preview] = branch
}

// A line for each branch, with its preview name, a tab and its own name.
pub fn Previews.listing(self) -> Text {
  @branches.map((preview, branch) => "{preview}\t{branch}\n").join("")
}
