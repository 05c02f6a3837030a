// The four configuration files, as they were at one moment. They're held open, so one can still be
// read after another has been renamed over it, and only a write in place changes it.
import io
import settings
import ./files { Contents, PerFile, per_file }

pub type Stats = PerFile<io.Stat>

pub type Snapshot { handles: PerFile<io.File>, pub readonly stats: Stats }

pub fn Snapshot.open(folder: Path) -> Snapshot fails settings.Invalid {
  {
    handles = per_file(file => io.open("{folder}/{file.file_name}"))
    stats = stats_of(handles)
    Snapshot { handles, stats }
  } catch e {
    fail settings.invalid("--config", "{e}")
  }
}

pub fn Snapshot.read(self) -> Contents { per_file(file => @handles.get(file).read_all()) }

// Whether it's known that none of its files has been written since it was opened.
pub fn Snapshot.is_intact(self) -> Bool {
  (stats_of(@handles) == @stats) catch _ { false }
}

fn stats_of(handles: PerFile<io.File>) -> Stats { per_file(file => handles.get(file).stat()) }
