// Checks the configuration folder each second, and loads it when the schedule says to.
// `settings.on_reload` won't do, since it waits for all the files to be left alone, and one that's
// replaced every second never is.
import error
import settings
import tasks
import ./directory { Directory }
import ./files { File }
import ./load { load }
import ./schedule { Check, Schedule }
import ./snapshot { Snapshot, Stats }

const check_interval = 1s

// What one check found.
type Found = opened(Snapshot) | failed(settings.Invalid)

fn look_in(folder: Path) -> Found {
  :opened(Snapshot.open(folder) catch e { return :failed(e) })
}

fn Found.stats(self) -> Stats? {
  if self is :opened(files) { files.stats } else { none }
}

fn Found.is_intact(self) -> Bool { self is :opened(files) and files.is_intact() }

// Also returns the stats of the files that the directory came from.
pub fn load_at_start(folder: Path) -> (Frozen<Directory>, Stats) {
  files = Snapshot.open(folder)
  (load(files), files.stats)
}

// Passes each new directory to `put`, until it's canceled.
pub fn reload_on_changes(folder: Path, at_start: Stats, put: fn(take Frozen<Directory>)) {
  var in_use = copy at_start, earlier = look_in(folder), sighups = 0
  var schedule = Schedule.new(if earlier.stats() == in_use { none } else { Clock.monotonic() })
  loop {
    got_sighup = wait_for_check(edit sighups)
    if tasks.is_canceled() { return }

    latest = look_in(folder)
    has_changed = latest.stats() != earlier.stats()
    check = Check { at: Clock.monotonic(), has_changed, got_sighup }
    match schedule.next_step(check, () => earlier.is_intact()) {
      :wait => {}
      :load_latest => {
        has_succeeded = reload(latest, edit in_use, put)
        schedule.record_load_of_latest(has_succeeded, Clock.monotonic())
      }
      // If this fails, there's no backing off, since the next load will be of other files.
      :load_earlier => _ = reload(earlier, edit in_use, put)
      :warn_of_writing => {
        log_failure("a file keeps changing in place, so it won't be read until that stops")
      }
    }

    earlier = latest
  }
}

// Returns true if a SIGHUP cut the wait short. `sighups` counts those that have been seen.
fn wait_for_check(edit sighups: Int) -> Bool {
  :again(total) = tasks.limit_waits(check_interval, () => Reload.wait(sighups)) else return false
  sighups = total
  true
}

// Returns false if the directory in use was kept.
fn reload(found: Found, edit in_use: Stats, put: fn(take Frozen<Directory>)) -> Bool {
  {
    files = match found {
      :opened(files) => files
      :failed(e) => fail copy e
    }

    put(load_if_whole(files, in_use))
    Log.line("reload: done")
    warn_of_shrinking(in_use, files.stats)
    in_use = files.stats
  } catch e {
    log_failure("{e}")
    return false
  }

  true
}

fn load_if_whole(files: Snapshot, in_use: Stats) -> Frozen<Directory> {
  for file in File.all {
    if files.stats.get(file).size == 0 and in_use.get(file).size > 0 {
      fail error.other("{file.file_name} is empty (if that's intended, put a blank line in it)")
    }
  }

  directory = load(files)
  if not files.is_intact() {
    fail error.other("a file was written while it was being loaded")
  }

  directory
}

fn warn_of_shrinking(before: Stats, after: Stats) {
  for file in File.all {
    (had, has) = (before.get(file).size, after.get(file).size)
    if has < had / 2 {
      Log.line("reload: WARNING: {file.file_name} had {had} bytes and now has {has}")
    }
  }
}

fn log_failure(reason: LogLine) {
  Log.line("reload: failed, so the last good value is kept: {reason}")
}
