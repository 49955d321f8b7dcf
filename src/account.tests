import ./calendar
import ./samples { at, utc }
import ./schedule { AfterJob, Interval }

const friday = at("2027-01-08 00:00")

fn hours(counts: [Int]) -> List<Moment> { counts.map(count => friday + 1h * count) }

type Hour = Int where 0 <= it <= 96

// A slot is due every sixth hour, give or take one. Hours 24 to 71 are the weekend.
test "an account agrees with looking at each slot by itself" (
  runs: List<Hour>,
  since: Hour,
  now: Hour,
) {
  starts = runs.map(hour => Int(hour)).sorted()
  schedule = Schedule {
    pattern: :interval(Interval { every_seconds: 6h, anchor: friday }),
    days: calendar.every_day,
    tolerance_seconds: 1h,
    since: friday + 1h * since,
  }

  var filled = 0, missed = List<Int>(), doubled = List<Int>()
  var unscheduled = starts.filter(start => start >= since)
  for due in since..=96 {
    if due % 6 != 0 { continue }
    on_time = starts.filter(start => (start - due).abs() <= 1)
    unscheduled.retain(start => not on_time.has(start))
    if not on_time.is_empty() {
      filled += 1
      doubled.extend(on_time[1..])
    } else if now > due + 1 and (due is not 24..=71 or starts.any(start => 24 <= start <= due)) {
      missed.push(due)
    }
  }

  expect account_of(schedule, utc(), [], hours(starts), friday + 1h * now) == Account {
    slots: Totals { past: filled + missed.size, filled, missed: missed.size },
    missed: hours(missed),
    doubled: hours(doubled),
    unscheduled: hours(unscheduled),
  }
}

test "one run can't stand for two finishes of its leader, however close they are" {
  schedule = Schedule {
    pattern: :after_job(AfterJob { job: "dump", delay_seconds: 0s }),
    days: calendar.every_day,
    tolerance_seconds: 2h,
    since: friday,
  }

  now = friday + 12h
  once = account_of(schedule, utc(), hours([3, 4]), hours([4]), now)
  expect once.slots.filled == 1 and once.missed == hours([4])
  twice = account_of(schedule, utc(), hours([3, 4]), hours([4, 4]), now)
  expect twice == Account { slots: Totals { past: 2, filled: 2, missed: 0 } }
}
