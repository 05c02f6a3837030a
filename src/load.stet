// Loads the configuration folder.
import io
import settings
import system
import ./config
import ./view { Common }

pub fn load(folder: Path) -> Common fails settings.Invalid {
  config.parse_shared(read("{folder}/shared.txt")) catch config.Mistake(mistake) {
    fail settings.invalid("--config", "{system.unquoted_line("{mistake}")}")
  }
}

fn read(file: Path) -> Text fails settings.Invalid {
  io.read_text(file) catch e { fail settings.invalid("--config", "{e}") }
}
