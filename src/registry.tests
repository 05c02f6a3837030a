import ./fixture { parse_files }
import ./previews { Previews, Unnamed }

pub fn registry_after(lists: [List<Text>]) -> Registry {
  var registry = Registry {}
  for list in lists { registry.register(list) }
  registry
}

fn labels_after(lists: [List<Text>], branches: [Text]) -> List<Text> {
  registry = registry_after(lists)
  branches.map(branch => registry.label_of(branch) else "none")
}

test "branches that look alike are numbered in the order they arrive" {
  alike: List<Text> = ["fix/login", "Fix_Login", "fix/login", "fix-login"]
  expect labels_after([alike], alike) == ["fix-login", "fix-login-2", "fix-login", "fix-login-3"]
}

test "a branch can't take a numbered label, or lose its own to a number" {
  expect labels_after([["a", "A"], ["a-2"]], ["A", "a-2"]) == ["a-2", "a-2-2"]
  expect labels_after([["a-2"], ["a", "A"]], ["A", "a-2"]) == ["a-3", "a-2"]
}

test "a deleted branch's label waits for it to come back" {
  expect labels_after([["a/b"], ["a-b"], ["a-b", "a/b"]], ["a/b", "a-b"]) == ["a-b", "a-b-2"]
}

// So few pieces make many branches with the same stem, and many that look numbered.
table Piece | text: Str {
  lower     | "a"
  upper     | "A"
  slash     | "/"
  two       | "-2"
  long      | "aaaaaaaaaaaaaaaaaaaaaaaaaaaaaaaaaaaaaaaaaaaaaaaaaaa"
}

test "whatever is added, labels are distinct and stay as they were" (
  lists: List<List<List<Piece>>>,
) {
  var registry = Registry {}, seen = Map<Text, Text>()
  for list in lists {
    branches = list.map(pieces => pieces.map(piece => piece.text).join(""))
    registry.register(branches)
    for branch in branches {
      given = registry.label_of(branch) else panic("a branch has no label")
      if not seen.has(branch) { seen[branch] = given }
    }

    expect seen.all((branch, given) => registry.label_of(branch) == given)
    expect Set.of(seen.values()).size == seen.size
  }
}

fn is_refused(change: fn(edit Registry)) -> Bool {
  var before = Registry {}, tx = saved_state.fake_tx("", Moment.epoch())
  before.register(["main"])
  var after = copy before
  change(edit after)
  saved_state.run_rules(before, after, edit tx)
  tx.broken_rule is not none
}

test "the store refuses a change that renames a branch, or shares or frees a label" {
  expect not is_refused(registry => registry.register(["Main"]))
  expect is_refused(registry => {
    registry.labels.put("main", "trunk")
    registry.branches.put("trunk", "main")
  })

  expect is_refused(registry => registry.labels.put("Main", "main"))
  expect is_refused(registry => registry.branches.remove("main"))
}

fn previews_under(zone: Str) -> Previews {
  directory = parse_files("$preview {zone} A 10.0.0.9")
  directory.common.previews else panic("there's a preview zone")
}

test "a branch whose saved label is missing or another's is refused, and takes no name over" {
  var registry = Registry {}, served = previews_under("p")
  registry.register(["main"])
  registry.labels.put("Main", "main")
  served.serve(["main", "main"], registry)

  branch: Text = each("Main", "unsaved")
  expect served.serve(["main", branch], registry) fails Unnamed { branch }
  expect served.listing() == "main.p\tmain\n"
}

test "the longest label under the longest zone leaves room to ask for its explanation" {
  var registry = Registry {}
  var served = previews_under("{List.filled(3, "z".repeat(60)).join(".")}.p")
  registry.labels.put("long", "x".repeat(63))
  served.serve(["long"], registry)
  expect served.branches.map((preview, _) => "_why.{preview}".size) == [253]
}
