// Loads the configuration folder, and names the branches that it lists.
import cores
import error
import settings
import system
import tasks
import ./config
import ./directory { Directory }
import ./registry
import ./snapshot { Snapshot }

// No preview name is returned before it's saved, so a crash can't change one.
pub fn load(files: Snapshot) -> Frozen<Directory> {
  claim if succeeds and result.common.previews is some(served) {
    any config.parse_branches(_, _) returned listed {
      any registry.save_labels(_) returned labels { served.serves(listed, labels) }
    }
  }

  // Only isolated work is stopped at the process's memory limit.
  Parsed { directory, branches } = tasks.isolated(() => read_config(files)) catch e {
    fail settings.invalid("--config", "{system.unquoted_line("{e}")}")
  }

  saved = registry.save_labels(branches)
  var named = directory
  named.edit_value(it => {
    edit previews = it.common.previews else return
    previews.serve(branches, saved) catch unnamed {
      fail error.other("the branch {unnamed.branch} has no saved label of its own")
    }
  })

  named
}

// The directory is frozen so that the core that answers queries never has to copy it.
data Parsed { directory: Frozen<Directory>, branches: List<Text> }

fn read_config(files: Snapshot) -> Parsed {
  shared = files.read(:shared)
  teams = files.read(:teams)
  people = files.read(:people)
  listed = files.read(:branches)

  // This runs on another thread, so that one developer's many records don't keep everyone waiting.
  cores.compute(() => parse(config.Files { shared, teams, people }, listed))
    else fail error.other("the load was canceled")
}

fn parse(files: config.Files, listed: [u8]) -> Parsed {
  directory = config.parse(files)
  branches = config.parse_branches(listed, directory.common)
  Parsed { directory: Frozen.of(directory), branches }
}
