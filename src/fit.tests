// A job is given slack if its starts wander, and not just for being late.
import random
import ./calendar { day }
import ./learn { account_for, learned, totals }
import ./ledger { Totals }
import ./samples { delayed, monday, repeating }

test "a job whose starts wander is given more slack" (seed: u64) {
  (period, most_late) = each((day, 90m), (1h, 20m))
  starts = delayed(repeating(period, 60), most_late, seed)
  expect totals(starts) == Totals { past: 60, filled: 60, missed: 0 }
}

test "however far its starts wander, a job is missed on just the runs that it lost" (seed: u64) {
  set_time_limit(120s)
  var rng = random.new(seed)
  (period, longest) = each((day, 1h), (1h, 20m))
  saturday = monday + day * 5 + 1m * rng.below(1200)  // so that no weekend slot is excused
  var due = repeating(period, 63 + rng.below(300), from: saturday)
  outage = 2 + rng.below(due.size - 6)
  lost = copy due[outage..outage + 1 + rng.below(3)]
  due.retain(slot => not lost.has(slot))

  for step in 1..=12 {
    most_late = longest * step / 12
    starts = delayed(due, most_late, seed)
    account = account_for(starts)
    expect account.slots.filled == due.size and account.missed.size == lost.size
    for at, missed in account.missed { expect (missed - lost[at]).abs() <= most_late + 1m }
  }
}

test "a punctual job that's late twice isn't given more slack" {
  var starts = repeating(day, 30)
  for run in [10, 20] { starts[run] += 40m }
  expect learned(starts).tolerance_seconds == 15m and totals(starts).missed == 2
}

test "a job that keeps within five minutes is told of each late run" (seed: u64) {
  var rng = random.new(seed), late = List<Moment>()
  var starts = delayed(repeating(day, 60 + rng.below(100)), 1s + 1s * rng.below(300), seed)
  for run in 5..starts.size - 5 by 20 {
    starts[run] += 21m + 1m * rng.below(100)
    late.push(starts[run])
  }

  account = account_for(starts)
  expect account.unscheduled == late
}
