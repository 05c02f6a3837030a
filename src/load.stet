// Loads the configuration folder, and names the branches that it lists.
import error
import settings
import system
import tasks
import ./config
import ./config/branches_file { parse_branches }
import ./directory { Directory }
import ./files { Contents }
import ./memory_limit { Count }
import ./off_core
import ./registry
import ./snapshot { Snapshot }

// No preview name is returned before it's saved, so a crash can't change one.
pub fn load(files: Snapshot) -> Frozen<Directory> {
  claim if succeeds and result.common.previews is some(served) {
    any parse_branches(_, _) returned listed {
      any registry.save_labels(_) returned labels { served.serves(listed, labels) }
    }
  }

  // A list that doesn't fit adds nothing to the saved names.
  claim before registry.save_labels(listed) {
    last memory_limit.check_branches(_, _, checked) returned _ and checked == listed
  }

  (contents, count) = in_isolation(() => read_if_they_fit(files))
  _room = memory_limit.make_room(count)
  Parsed { directory, branches } = in_isolation(() => off_core.run(() => parse(contents)))
  memory_limit.check_branches(count, directory.common.previews, branches) catch e {
    fail invalid("{e}")
  }

  saved = registry.save_labels(branches)
  var named = directory
  named.edit_value(it => {
    edit previews = it.common.previews else return
    previews.serve(branches, saved) catch unnamed {
      fail error.other("the branch {unnamed.branch} has no saved label of its own")
    }
  })

  named
}

// Only isolated work is stopped at the process's memory limit. Files that are far too large reach
// it before they've been measured.
fn in_isolation<R: Copy + Owned, E: Copy + Shown>(work: concurrent fn() -> R fails E) -> R {
  tasks.isolated(work) catch e {
    if e is tasks.StopReport { reason: :memory, .. } {
      fail invalid("the load reached the memory limit")
    }

    fail invalid("{e}")
  }
}

fn invalid(reason: Str) -> settings.Invalid {
  settings.invalid("--config", system.unquoted_line(reason))
}

// Files that are too large aren't parsed, or even copied out of here.
fn read_if_they_fit(files: Snapshot) -> (Contents, Count) {
  contents = files.read()
  count = memory_limit.check_files(contents)
  (contents, count)
}

// The directory is frozen so that the core that answers queries never has to copy it.
data Parsed { directory: Frozen<Directory>, branches: List<Text> }

fn parse(contents: Contents) -> Parsed {
  directory = config.parse(contents)
  branches = parse_branches(contents.branches, directory.common)
  Parsed { directory: Frozen.of(directory), branches }
}
