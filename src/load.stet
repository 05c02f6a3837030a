// Loads the configuration folder.
import io
import settings
import system
import ./config
import ./directory { Directory }

pub fn load(folder: Path) -> Directory fails settings.Invalid {
  files = config.Files {
    shared: read("{folder}/shared.txt"),
    teams: read("{folder}/teams.txt"),
    people: read("{folder}/people.txt"),
  }

  config.parse(files) catch config.Mistake(mistake) {
    fail settings.invalid("--config", "{system.unquoted_line("{mistake}")}")
  }
}

fn read(file: Path) -> Text fails settings.Invalid {
  io.read_text(file) catch e { fail settings.invalid("--config", "{e}") }
}
