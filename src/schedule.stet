// Decides what each check of the files should lead to, without using the disk or the clock.
import backoff

const first_retry_delay = 2s
const max_retry_delay = 1m

// Until this many checks in a row have found a change, the rest of an edit may still be coming.
const patience = 3

// Once a load has been overdue for this many checks, the log says why.
const overdue_before_warning = 3

// What the latest checks have found, and how many in a row it has been so.
type Activity = quiet | editing(checks: Int) | overdue(checks: Int)

fn Activity.after_change(self) -> Activity {
  match self {
    :quiet => :editing(1)
    :editing(checks) if checks + 1 < patience => :editing(checks + 1)
    :editing(_) => :overdue(1)
    :overdue(checks) => :overdue(checks + 1)
  }
}

pub type Schedule {
  due_at: MonotonicTime?,  // when the latest files are to be loaded, or none if they're in use
  failures: Int = 0,       // of their loads, since they last changed
  activity: Activity = :quiet,
}

pub fn Schedule.new(due_at: MonotonicTime?) -> Schedule { Schedule { due_at } }

// One check, compared with the one before it.
pub data Check { at: MonotonicTime, has_changed: Bool, got_sighup: Bool }

// The latest files are those that this check found, and the earlier ones the check's before it.
pub type Step = wait | load_latest | load_earlier | warn_of_writing

// Without a SIGHUP, files are only loaded once nobody has written to them between two checks. If
// they keep being replaced, that's only ever true of the earlier ones.
pub fn Schedule.next_step(edit self, check: Check, is_earlier_intact: fn() -> Bool) -> Step {
  if check.has_changed {
    self = Schedule { due_at: check.at, activity: @activity.after_change() }
  } else {
    @activity = :quiet
  }

  if check.got_sighup { return :load_latest }
  match @activity {
    :quiet if @due_at is some(time) and time <= check.at => :load_latest
    :quiet | :editing(_) => :wait
    :overdue(checks) => {
      if not is_earlier_intact() {
        return if checks == overdue_before_warning { :warn_of_writing } else { :wait }
      }

      @activity = :quiet  // The next edit gets as much patience.
      :load_earlier
    }
  }
}

// A load of the earlier files isn't recorded. They've already been replaced, so the latest stay due
// if it succeeds, and there's nothing to try again if it fails.
pub fn Schedule.record_load_of_latest(edit self, has_succeeded: Bool, now: MonotonicTime) {
  if has_succeeded {
    @due_at = none
  } else {
    @failures += 1
    @due_at = now + backoff.delay_after(@failures, first_retry_delay, max_retry_delay)
  }
}
