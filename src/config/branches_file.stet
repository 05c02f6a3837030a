// Reads branches.txt.
import codec
import ../files { File }
import ../registry { max_branch_size }
import ../view { Common }
import ./lines { Mistake, Problem, byte_order_mark, without_mark }

// Each line is a branch. There are no comments, since a branch's name may begin with #.
pub fn parse_branches(contents: [u8], common: Common) -> List<Text> fails Mistake {
  claim never panics
  claim terminates

  var branches = List<Text>(), first_indexes = Map<Text, Size>()
  lines = without_mark(contents).split('\n').list()
  for index, line in lines {
    invariant every _, earlier in first_indexes { earlier < index }

    branch = parse_branch(line) catch problem { fail branch_mistake(index, problem.reason) }
    if branch.is_empty() { continue }
    if common.previews is none {
      fail branch_mistake(index, "{File.shared.file_name} has no $preview line")
    }

    // Otherwise two branches would share a preview name.
    first = first_indexes.get_or_insert(branch, index)
    if lines[first].trim() != line.trim() {
      fail branch_mistake(index, "this branch can't be told apart from that on line {first + 1}")
    }

    branches.push(branch)
  }

  branches
}

// The result is empty for a blank line. A name that isn't UTF-8 is escaped with backslashes.
fn parse_branch(line: [u8]) -> Text fails Problem {
  // The file's mark moves down if a line is put before it, which mustn't rename that branch.
  var written = line.trim()
  while written.strip_prefix(byte_order_mark) is some(rest) { written = rest.trim() }
  if written.has(0) or written.has('\r') {
    fail Problem { reason: "this has a NUL or a CR in it, so save the file as UTF-8 with LF" }
  }

  branch: Text = written.utf8() else codec.escape_bytes(written)
  if branch.size > max_branch_size {
    fail Problem { reason: "a branch's name has at most {max_branch_size} bytes" }
  }

  branch
}

fn branch_mistake(index: Int, reason: Str) -> Mistake {
  Mistake { file: :branches, line_number: index + 1, reason }
}
