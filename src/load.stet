// Loads the configuration folder, and names the branches that it lists.
import io
import settings
import system
import ./config
import ./directory { Directory }
import ./registry

pub data Folders { config: Path, data: Path }

pub fn watched_files(folder: Path) -> List<Path> {
  ["{folder}/shared.txt", "{folder}/teams.txt", "{folder}/people.txt", "{folder}/branches.txt"]
}

// No preview name is served or listed before it's saved, so a crash can't change one.
pub fn load(folders: Folders) -> Directory {
  (directory, branches) = read_config(folders.config) catch e {
    fail settings.invalid("--config", "{system.unquoted_line("{e}")}")
  }

  saved = registry.save_labels(branches)
  var named = directory
  if edit named.common.previews is some(previews) {
    for branch in branches {
      previews.add(branch, saved.label_of(branch) else panic("every branch has been given a label"))
    }
  }

  publish_listing(folders.data, named.common.previews?.listing() else "")
  named
}

fn read_config(folder: Path) -> (Directory, List<Text>) {
  directory = config.parse(config.Files {
    shared: io.read_text("{folder}/shared.txt"),
    teams: io.read_text("{folder}/teams.txt"),
    people: io.read_text("{folder}/people.txt"),
  })

  branches = config.parse_branches(io.read("{folder}/branches.txt"), directory.common)
  (directory, branches)
}

// The server never reads this file, so it can answer queries without it, as on a full disk.
fn publish_listing(data: Path, listing: Str) {
  io.save("{data}/previews.txt", listing) catch e {
    Log.line("the list of preview names wasn't updated: {e}")
  }
}
