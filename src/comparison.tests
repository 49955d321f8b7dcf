import ./calendar { day, every_day }
import ./samples { at, utc }
import ./schedule { Interval }

// A job is due at 02:00 each day, and starts at these times in January 2027, whose 4th is a Monday.
// Returns how many faults are missed slots, doubled runs and unscheduled runs.
fn faults_of(purpose: Purpose, times: Str) -> (Int, Int, Int) {
  starts = times.split_text(", ").map(time => at("2027-01-{time}"))
  schedule = Schedule {
    pattern: :interval(Interval { every_seconds: day, anchor: starts[0] }),
    days: every_day,
    tolerance_seconds: 15m,
    since: starts[0],
  }

  comparison = Comparison(purpose, schedule, utc(), [], starts)
  (comparison.missed.size, comparison.doubled.size, comparison.unscheduled.size)
}

test faults_of {
  // It rests on a weekend.
  :fitting, "08 02:00, 11 02:00"           => (2, 0, 0)
  :bursts, "08 02:00, 11 02:00"            => (2, 0, 0)
  :dating, "08 02:00, 11 02:00"            => (0, 0, 0)

  // It runs twice in a slot, and once between slots.
  :fitting, "04 02:00, 04 02:01, 04 09:00" => (0, 1, 1)
  :bursts, "04 02:00, 04 02:01, 04 09:00"  => (0, 1, 1)
  :dating, "04 02:00, 04 02:01, 04 09:00"  => (0, 0, 1)

  // It's down for nine nights, and later for one.
  :fitting, "03 02:00, 13 02:00, 15 02:00" => (5, 0, 0)
  :bursts, "03 02:00, 13 02:00, 15 02:00"  => (10, 0, 0)
  :dating, "03 02:00, 13 02:00, 15 02:00"  => (3, 0, 0)
}
