// The four configuration files, as they were at one moment. They're held open, so one can still be
// read after another has been renamed over it, and only a write in place changes it.
import io
import settings

pub table File | file_name: Str {
  shared       | "shared.txt"
  teams        | "teams.txt"
  people       | "people.txt"
  branches     | "branches.txt"
}

// Both lists are in the order of `File.all`.
pub type Snapshot { handles: List<io.File>, pub readonly stats: List<io.Stat> }

pub fn Snapshot.open(folder: Path) -> Snapshot fails settings.Invalid {
  {
    handles = File.all.map(file => io.open("{folder}/{file.file_name}"))
    stats = handles.map(handle => handle.stat())
    Snapshot { handles, stats }
  } catch e {
    fail settings.invalid("--config", "{e}")
  }
}

pub fn Snapshot.read(self, file: File) -> List<u8> { @handles[Int(file)].read_all() }

// Whether it's known that none of its files has been written since it was opened.
pub fn Snapshot.is_intact(self) -> Bool {
  (@handles.map(handle => handle.stat()) == @stats) catch _ { false }
}
