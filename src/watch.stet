// Decides when the configuration is loaded again. `settings.on_reload` won't do, since it waits for
// all the files to be left alone, and one that's replaced every second never is.
import backoff
import error
import settings
import tasks
import ./directory { Directory }
import ./files { File }
import ./load { load }
import ./snapshot { Snapshot, Stats }

const check_interval = 1s
const first_retry_delay = 2s
const max_retry_delay = 1m

// Until this many checks in a row have found a change, the rest of an edit may still be coming.
const patience = 3

// After this many, the log says why nothing has been loaded.
const changes_before_warning = 5

// What one check found.
type Found = opened(Snapshot) | failed(settings.Invalid)

fn check(folder: Path) -> Found {
  :opened(Snapshot.open(folder) catch e { return :failed(e) })
}

fn Found.stats(self) -> Stats? {
  if self is :opened(files) { files.stats } else { none }
}

fn Found.is_intact(self) -> Bool { self is :opened(files) and files.is_intact() }

// Also returns the stats of the files that the directory came from.
pub fn load_at_start(folder: Path) -> (Frozen<Directory>, Stats) {
  files = Snapshot.open(folder)
  (load(files), files.stats)
}

// Passes each new directory to `put`, until it's canceled. Without a SIGHUP, a file is only read
// once nobody has written to it between two checks.
pub fn reload_on_changes(folder: Path, at_start: Stats, put: fn(take Frozen<Directory>)) {
  var in_use = copy at_start, earlier = check(folder)
  var due_at: MonotonicTime? = if earlier.stats() == in_use { none } else { Clock.monotonic() }
  var hangups = 0, changes = 0, failures = 0
  loop {
    signal = tasks.limit_waits(check_interval, () => Reload.wait(hangups))
    if tasks.is_canceled() { return }
    if signal is :again(total) { hangups = total }

    latest = check(folder)
    if latest.stats() == earlier.stats() {
      changes = 0
    } else {
      changes += 1
      failures = 0
      due_at = Clock.monotonic()
    }

    is_due = due_at is some(time) and time <= Clock.monotonic()
    if signal is :again(_) or (changes == 0 and is_due) {
      if reload(latest, edit in_use, put) {
        due_at = none
      } else {
        failures += 1
        delay = backoff.delay_after(failures, first_retry_delay, max_retry_delay)
        due_at = Clock.monotonic() + delay
      }
    } else if changes >= patience and earlier.is_intact() {
      // Files keep being replaced, so load the last check's. The latest ones stay due.
      _ = reload(earlier, edit in_use, put)
      changes = 0
    } else if changes == changes_before_warning {
      log_failure("a file keeps changing in place, so it won't be read until that stops")
    }

    earlier = latest
  }
}

// Returns false if the directory in use was kept.
fn reload(found: Found, edit in_use: Stats, put: fn(take Frozen<Directory>)) -> Bool {
  {
    files = match found {
      :opened(files) => files
      :failed(e) => fail copy e
    }

    put(load_if_whole(files, in_use))
    Log.line("reload: done")
    warn_of_shrinking(in_use, files.stats)
    in_use = files.stats
  } catch e {
    log_failure("{e}")
    return false
  }

  true
}

fn load_if_whole(files: Snapshot, in_use: Stats) -> Frozen<Directory> {
  for file in File.all {
    if files.stats.get(file).size == 0 and in_use.get(file).size > 0 {
      fail error.other("{file.file_name} is empty (if that's intended, put a blank line in it)")
    }
  }

  directory = load(files)
  if not files.is_intact() {
    fail error.other("a file was written while it was being loaded")
  }

  directory
}

fn warn_of_shrinking(before: Stats, after: Stats) {
  for file in File.all {
    (had, has) = (before.get(file).size, after.get(file).size)
    if has < had / 2 {
      Log.line("reload: WARNING: {file.file_name} had {had} bytes and now has {has}")
    }
  }
}

fn log_failure(reason: LogLine) {
  Log.line("reload: failed, so the last good value is kept: {reason}")
}
