// Loads the configuration folder, and names the branches that it lists.
import cores
import error
import runtime
import settings
import system
import tasks
import ./budget
import ./config
import ./directory { Directory }
import ./reply_cache
import ./registry { database }
import ./snapshot { Snapshot }

// No preview name is returned before it's saved, so a crash can't change one.
pub fn load(files: Snapshot) -> Frozen<Directory> {
  claim if succeeds and result.common.previews is some(served) {
    any config.parse_branches(_, _) returned listed {
      any registry.save_labels(_) returned labels { served.serves(listed, labels) }
    }
  }

  // A list that doesn't fit adds nothing to the saved names.
  claim before registry.save_labels(listed) {
    last check_list_fits(_, _, checked) returned _ and checked == listed
  }

  contents = in_isolation(() => read_contents(files))
  _room = reply_cache.make_room(contents.cost)
  Parsed { directory, branches } = in_isolation(() => off_core(() => parse(contents)))
  check_list_fits(contents, directory, branches)
  saved = registry.save_labels(branches)
  var named = directory
  named.edit_value(it => {
    edit previews = it.common.previews else return
    previews.serve(branches, saved) catch unnamed {
      fail error.other("the branch {unnamed.branch} has no saved label of its own")
    }
  })

  named
}

// Only isolated work is stopped at the process's memory limit. Files that are far too large reach
// it before they've been measured.
fn in_isolation<R: Copy + Owned, E: Copy + Shown>(work: concurrent fn() -> R fails E) -> R {
  tasks.isolated(work) catch e {
    if e is tasks.StopReport { reason: :memory, .. } {
      fail invalid("the load reached the memory limit")
    }

    fail invalid("{e}")
  }
}

fn invalid(reason: Str) -> settings.Invalid {
  settings.invalid("--config", system.unquoted_line(reason))
}

// Lets queries be answered meanwhile, so that one developer's many records keep nobody waiting.
fn off_core<R: Copy + Owned, E: Copy>(work: pure fn() -> R fails E allowing tasks.Pauses) -> R {
  cores.compute(work) else fail error.other("the load was canceled")
}

data Contents { shared: List<u8>, teams: List<u8>, people: List<u8>, listed: List<u8>, cost: Int }

fn read_contents(files: Snapshot) -> Contents {
  shared = files.read(:shared)
  teams = files.read(:teams)
  people = files.read(:people)
  listed = files.read(:branches)
  cost = off_core(() => budget.cost_of_files(config.Files { shared, teams, people }, listed))
  check_fit(cost, [])  // Files that are too large aren't parsed, or even copied out of here.
  Contents { shared, teams, people, listed, cost }
}

// The preview zone and the new names aren't known until the files have been parsed.
fn check_list_fits(contents: Contents, directory: Directory, branches: [Text]) {
  cost = contents.cost + budget.cost_of_zone(directory.common.previews, branches.size)
  check_fit(cost, branches) catch e { fail invalid("{e}") }
}

// Fails unless files of that cost fit beside the saved names, and those that `branches` would add.
fn check_fit(cost: Int, branches: [Text]) {
  limit = runtime.read(:memory_limit) else return
  saved = database.state()
  needed = budget.limit_needed(cost, off_core(() => budget.cost_of_names(saved, branches)))
  if needed > limit {
    megabytes = needed.ceil_div(1 << 20)
    fail error.other("the files and saved names need a memory limit of at least {megabytes}M")
  }
}

// The directory is frozen so that the core that answers queries never has to copy it.
data Parsed { directory: Frozen<Directory>, branches: List<Text> }

fn parse(contents: Contents) -> Parsed {
  Contents { shared, teams, people, listed, .. } = contents
  directory = config.parse(config.Files { shared, teams, people })
  branches = config.parse_branches(listed, directory.common)
  Parsed { directory: Frozen.of(directory), branches }
}
