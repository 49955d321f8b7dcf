// A job that was moved is learned at one of its two times, and one that drifts as an interval.
import random
import ./account { Account }
import ./guesses { Leader }
import ./learn { account_for, expects, follows, learned, period_of, totals }
import ./ledger { Totals }
import ./samples { at, cron, delayed, later, monday, repeating, utc }

test "a job that's moved to another time is relearned" {
  change = monday + day * 100 + 1h
  expect learned(repeating(day, 100) + repeating(day, 16, from: change)).since == change
}

test "an hourly job that was moved by ten minutes is still hourly" {
  starts = cron("0 * * * *", utc(), at("2027-01-01 00:00"), at("2027-01-06 23:00"))
    + cron("10 * * * *", utc(), at("2027-01-07 00:10"), at("2027-01-08 11:10"))
  next = learned(starts).slots(utc(), [], at("2027-01-09 00:00"), at("2027-01-09 23:59"))
  expect period_of(starts) == 1h
  expect [0m, 10m].any(past => next == repeating(1h, 24, from: at("2027-01-09 00:00") + past))
}

// Whether a job is expected by its second crontab line, some days after it left the first.
fn is_relearned(before: Str, after: Str, days: Int) -> Bool {
  change = monday + day * 100
  now = change + day * days
  starts = cron(before, utc(), monday, change - 1s) + cron(after, utc(), change, now)
  expects(learned(delayed(starts, 3s)), after, now)
}

test is_relearned {
  "0 9-17 * * *", "0 10-18 * * *", 10 => true
  "30 23 * * 1-5", "30 0 * * 1-5", 21 => true
  "30 23 * * 1-5", "30 0 * * 2-6", 21 => true
  "0 2 * * 1-5", "30 2 * * *", 15     => true
  "0 2 * * *", "30 2 * * 1-5", 21     => true
  "0 2 * * *", "30 2 * * *", 14       => false
}

// In these crontab lines M is a minute, H an hour and L eight hours later. Each has the number of
// days that it takes to show its pattern, and whether it's nightly.
const movable_lines: List<(Text, Int, Bool)> = [
  ("M H * * *", 5, true),
  ("M H * * 1-5", 14, true),
  ("M H * * 1-6", 28, true),
  ("M H * * 1,3,5", 21, false),
  ("M H * * 0", 35, false),
  ("M H 15 * *", 160, false),
  ("M H,L * * *", 5, false),
  ("M H-L * * 1-5", 14, false),
  ("M * * * *", 1, false),
  ("M * * * 1-6", 21, false),
]

fn at_time(line: Str, minute_of_day: Int) -> Text {
  hour = minute_of_day / 60
  line.replace("M", "{minute_of_day % 60}").replace("H", "{hour}").replace("L", "{hour + 8}")
}

test "whenever a job is moved, and however far, it's learned at its old time or its new one" (
  seed: u64,
) {
  set_time_limit(120s)
  (line, days, is_nightly) = movable_lines[each(0..movable_lines.size)]
  var rng = random.new(seed)
  minutes = 60 * if line.contains("L") { 16 } else { 24 }
  was = rng.below(minutes)
  is_now = (
    was + if each(true, false) { rng.below(minutes) } else { rng.below(61) - 30 }
  ).floor_mod(minutes)
  first = monday + 1h * rng.below(365 * 24)
  move = first + day * days + 1h * rng.below(days * 24 * (1 + 11 * rng.below(2)))
  now = move + 1h * rng.below(days * 24 * (1 + 5 * rng.below(2)))
  since = cron(at_time(line, is_now), utc(), move, now)
  schedule = learned(delayed(cron(at_time(line, was), utc(), first, move - 1s) + since, 3s, seed))

  (from, through) = (now + day + 30s, now + day * 40 + 30s)
  expected = schedule.slots(utc(), [], from, through)
  old_slots = cron(at_time(line, was), utc(), from, through)
  new_slots = cron(at_time(line, is_now), utc(), from, through)
  distance = 1m * min((is_now - was).abs(), 24 * 60 - (is_now - was).abs())
  if is_nightly and since.size >= 15 and distance > 15m {
    expect expected == new_slots
  } else if line.contains("L") and distance < schedule.tolerance_seconds {
    // Every run is on time for both, so each time of day goes over by itself.
    expect expected.size == old_slots.size
    expect expected.all(slot => old_slots.has(slot) or new_slots.has(slot))
  } else {
    expect expected == old_slots or expected == new_slots
  }
}

test "a moved job's slots count from the move, and just the run that it lost is missed" (
  seed: u64,
) {
  var rng = random.new(seed)
  nights = 5 + rng.below(100)
  move = monday + day * nights + 1m * (16 + rng.below(24 * 60 - 31))
  var since = repeating(day, 16 + rng.below(60), from: move)
  lost = since.remove(1 + rng.below(since.size - 2))
  starts = delayed(repeating(day, nights) + since, 3s, seed)
  expect account_for(starts) == Account {
    slots: Totals { past: since.size + 1, filled: since.size, missed: 1 },
    missed: [lost],
  }
}

test "a follower that's given another delay still follows" {
  dump = delayed(repeating(day, 100), 4m)
  starts = later(dump[..80], 1m) + later(dump[80..], 30m)
  expect follows(starts, [Leader { job: "dump", finishes: dump }]) == "dump by 1800s"
}

test "a job that's moved by just its tolerance isn't given a period that's a hair off" (seed: u64) {
  move = monday + day * 100 + each(-15m, 15m)
  starts = repeating(day, 100) + repeating(day, each(3, 20, 50, 150), from: move)
  expect learned(delayed(starts, 20s, seed)).pattern is :times_of_day(_)
}

test "a job that starts half a minute later each night is learned as an interval" {
  expect period_of(repeating(86_430s, 60, from: at("2026-11-01 02:00"))) == 86_430s
}

test "a slow drift isn't hidden by a late run that happens to be near the usual time" {
  var starts = repeating(86_428s, 60)
  starts[5] += 20m
  expect period_of(starts) == 86_428s
}

test "a job that drifts is an interval, though it loses a run and is late once" (seed: u64) {
  var rng = random.new(seed)
  period = each(1h, day) + 1s * each(-1, 1) * (20 + rng.below(280))
  saturday = monday + day * 5  // so that no weekend slot is excused
  var due = repeating(period, 60 + rng.below(60), from: saturday)
  due.remove(1 + rng.below(25))
  due[30 + rng.below(25)] += 20m
  starts = delayed(due, 3s, seed)
  expect period_of(starts) is some(measured) and (measured - period).abs() < 1s
  expect totals(starts) == Totals { past: due.size + 1, filled: due.size - 1, missed: 2 }
}
