// A schedule is found in spite of lost runs and outages, and those are then missed.
import random
import time
import ./learn { learned, period_of, totals }
import ./ledger { audit, find_extras, totals_of, Totals }
import ./samples { at, cron, delayed, monday, repeating, utc, zone_named }

test "missed, extra and doubled runs don't hide an interval" {
  var starts = delayed(repeating(1h, 40), 20s)
  for run in [31, 20, 19, 7] { starts.remove(run) }
  starts = (starts + [monday + 150m, monday + 241m]).sorted()
  expect period_of(starts) == 1h and totals(starts) == Totals { past: 40, filled: 36, missed: 4 }

  twice = (repeating(1h, 20) + repeating(1h, 20, from: monday + 2m)).sorted()
  expect totals(twice).missed == 0
}

test "two misses on the same weekday are still misses" {
  starts =
    repeating(day, 21).filter(start => start != monday + day * 2 and start != monday + day * 9)
  expect totals(starts) == Totals { past: 21, filled: 19, missed: 2 }
}

test "an hourly job that loses the same hour on three nights of four has still missed them" {
  lost = [23, 47, 71].map(hour => monday + 1h * hour)
  starts = repeating(1h, 96).filter(start => not lost.has(start))
  expect totals(starts) == Totals { past: 96, filled: 93, missed: 3 }
}

test "an unreliable job's misses are exactly the runs that it skipped" (seed: u64) {
  berlin = zone_named("Europe/Berlin")
  (line, days) =
    each(("7 * * * *", 4), ("30 3 * * *", 120), ("0 9 * * 1-5", 120), ("0 8,20 * * *", 60))
  due = cron(line, berlin, monday, monday + day * days)

  // It skips one run in fifteen, at no steady rhythm, and is twice started by hand.
  var rng = random.new(seed), ran = List<Moment>(), skipped = List<Moment>()
  for position, group in due.chunks(15) {
    skip = if position == 0 or group.size < 15 { none } else { group[rng.below(14)] }
    for slot in group {
      if slot == skip { skipped.push(slot) } else { ran.push(slot) }
    }
  }

  by_hand = [due[rng.below(due.size - 1)] + 25m, due[rng.below(due.size - 1)] + 35m]
  starts = (delayed(ran, 20s, seed) + by_hand).sorted()
  schedule = learned(starts, berlin)
  slots = audit(schedule, berlin, [], starts, starts[starts.size - 1])
  expect slots.filter(slot => slot.outcome is :missed).map(slot => slot.due) == skipped
  expect find_extras(slots, starts, schedule).unscheduled == by_hand.sorted()
}

test "a monthly job's misses aren't put down to the day of the week" {
  // It loses one Sunday and three Wednesdays.
  lost = ["2027-08", "2027-09", "2027-12", "2028-03"].map(month => at("{month}-01 03:00"))
  due = cron("0 3 1 * *", utc(), monday, at("2028-09-02 00:00"))
  expect totals(due.filter(slot => not lost.has(slot)))
    == Totals { past: 20, filled: 16, missed: 4 }
}

test "a month-end job that loses the ends of short months has still missed them" {
  lost = ["2027-04-30", "2027-06-30", "2027-09-30", "2028-02-29"].map(date => at("{date} 18:00"))
  due = cron("0 18 L * *", utc(), monday, at("2028-05-01 00:00"))
  expect totals(due.filter(slot => not lost.has(slot)))
    == Totals { past: 16, filled: 12, missed: 4 }
}

test "an unreliable monthly job's misses are exactly the runs that it skipped" (seed: u64) {
  // Each of these is first due on a weekend, so that no slot is excused.
  (line, from) = each(("0 3 1 * *", "05-01"), ("0 3 15 * *", "05-01"), ("0 18 L * *", "01-01"))
  var rng = random.new(seed), ran = List<Moment>()
  due = cron(line, utc(), at("2027-{from} 00:00"), monday + day * (500 + rng.below(700)))
  for group in due.chunks(4) {
    skip = group[rng.below(group.size)]
    is_skipped = group.size == 4 and skip != due[due.size - 1] and time.date(skip).weekday() <= 5
    ran.extend(group.filter(slot => not is_skipped or slot != skip))
  }

  expect totals(delayed(ran, 20s, seed))
    == Totals { past: due.size, filled: ran.size, missed: due.size - ran.size }
}

test "a long outage is counted, and leaves the schedule as it was" {
  starts = repeating(1h, 10) + repeating(1h, 1, from: monday + 100h)
  expect totals(starts) == Totals { past: 101, filled: 11, missed: 90 }
}

// Returns the runs of a crontab line that was down for some whole weeks, and has been back for
// `runs_since` runs, and then the runs that it lost.
fn with_outage(
  line: Str,
  weeks_up: Int,
  weeks_down: Int,
  runs_since: Int,
) -> (List<Moment>, List<Moment>) {
  down = monday + day * 7 * weeks_up
  up = down + day * 7 * weeks_down
  before = cron(line, utc(), monday, down - 1s)
  since = cron(line, utc(), up, up + day * 28).first_items(runs_since)
  (before + since, cron(line, utc(), down, up - 1s))
}

test "a job that comes back from a long outage still has its schedule" {
  (line, weeks_up, weeks_down) =
    each(("* * * * *", 1, 5), ("*/15 9-17 * * 1-5", 4, 4), ("0 4 * * 1,4", 10, 12))
  (starts, lost) = with_outage(line, weeks_up, weeks_down, 1)
  expect totals(starts)
    == Totals { past: starts.size + lost.size, filled: starts.size, missed: lost.size }
}

// Moves up to 150 days of runs from `due` to `lost`, beginning with the one at `from`.
fn lose_days(edit due: List<Moment>, edit lost: List<Moment>, from: Int, edit rng: random.Rng) {
  back = due[from] + 1h * rng.below(150 * 24)
  until = due.partition_point(slot => slot <= back)
  lost.extend(due[from..until])
  due.remove_range(from, until)
}

test "whenever a job is down, and for however long, just the runs that it lost are missed" (
  seed: u64,
) {
  set_time_limit(120s)
  line = each(
    "*/10 * * * *",
    "17 * * * 1-5",
    "17 * * * 1-6",
    "*/30 9-17 * * 1-5",
    "0 8,20 * * *",
    "0 22 * * 1-6",
    "0 4 * * 1,4",
    "0 4 * * 0",
  )

  // After eight weeks it goes down, comes back for a few runs, and may do both again.
  var rng = random.new(seed), lost = List<Moment>()
  var ran = cron(line, utc(), monday, monday + day * 800)
  var count = ran.partition_point(slot => slot < monday + day * 56) + rng.below(7)
  for _ in 0..=rng.below(2) {
    lose_days(edit ran, edit lost, count, edit rng)
    count += 1 + rng.below(25)
  }

  starts = delayed(ran[..count], 3s, seed)
  slots = audit(learned(starts), utc(), [], starts, starts[count - 1])
  expect totals_of(slots) == Totals { past: count + lost.size, filled: count, missed: lost.size }
}
