// What a check finds, by the letter that stands for it here.
table Event | letter: Str | has_changed: Bool | is_intact: Bool | got_sighup: Bool {
  nothing   | "."         | false             | true            | false
  renamed   | "r"         | true              | true            | false
  written   | "w"         | true              | false           | false
  sighup    | "h"         | false             | true            | true
  both      | "H"         | true              | false           | true
}

// There's an event each second, and the result has a letter for the step that each leads to.
fn steps_for(events: Str, do_loads_succeed: Bool = true) -> Text {
  var schedule = Schedule.new(none), at = MonotonicTime.distant_past(), steps = ""
  for letter in events.chars {
    event = Event.all.first_where(it => it.letter == "{letter}") else panic("that isn't an event")
    at += 1s
    check = Check { at, has_changed: event.has_changed, got_sighup: event.got_sighup }
    step = schedule.next_step(check, () => event.is_intact)
    if step is :load_latest { schedule.record_load_of_latest(do_loads_succeed, at) }
    steps.add(match step {
      :wait => "."
      :load_latest => "L"
      :load_earlier => "E"
      :warn_of_writing => "!"
    })
  }

  steps
}

test "an edit is loaded once, after a check that finds no change" {
  expect steps_for("..r...wr..") == "...L....L."
}

test "while files keep being replaced, every third check loads the earlier ones" {
  expect steps_for("rrrrrrrrr..", each(true, false)) == "..E..E..EL."
}

test "writes in place hold back a load, and the fifth in a row is warned of" {
  expect steps_for("wwwwwwww.") == "....!...L"
  expect steps_for("wwwrwwwwwr") == "...E....!E"
}

test "a SIGHUP loads at once, and doesn't restart the counts" {
  expect steps_for(".h.H.") == ".L.L."
  expect steps_for("rHr") == ".LE" and steps_for("wwHww") == "..L.!"
}

test "a failed load is tried again after 2, 4, 8 seconds and so on, or once a file changes" {
  expect steps_for("r.........r...", do_loads_succeed: false) == ".L.L...L...L.L"
  steps = steps_for("r{".".repeat(190)}", do_loads_succeed: false)
  expect steps.split('L').map(gap => gap.size + 1)[1..8] == [2, 4, 8, 16, 32, 60, 60]
}
