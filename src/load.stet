// Loads the configuration folder, and names the branches that it lists.
import error
import io
import settings
import system
import ./config
import ./config_file { decode }
import ./directory { Directory }
import ./registry

pub fn watched_files(folder: Path) -> List<Path> {
  ["{folder}/shared.txt", "{folder}/teams.txt", "{folder}/people.txt", "{folder}/branches.txt"]
}

// No preview name is returned before it's saved, so a crash can't change one.
pub fn load(folder: Path) -> Directory {
  claim if succeeds and result.common.previews is some(served) {
    any config.parse_branches(_, _) returned listed {
      any registry.save_labels(_) returned labels { served.serves(listed, labels) }
    }
  }

  (directory, branches) = read_config(folder) catch e {
    fail settings.invalid("--config", "{system.unquoted_line("{e}")}")
  }

  saved = registry.save_labels(branches)
  var named = directory
  if edit named.common.previews is some(previews) {
    previews.serve(branches, saved) catch unnamed {
      fail error.other("the branch {unnamed.branch} has no saved label of its own")
    }
  }

  named
}

fn read_config(folder: Path) -> (Directory, List<Text>) {
  directory = config.parse(config.Files {
    shared: decode("shared.txt", io.read("{folder}/shared.txt")),
    teams: decode("teams.txt", io.read("{folder}/teams.txt")),
    people: decode("people.txt", io.read("{folder}/people.txt")),
  })

  branches = config.parse_branches(io.read("{folder}/branches.txt"), directory.common)
  (directory, branches)
}
