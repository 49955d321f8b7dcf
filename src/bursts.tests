// A day's extra runs leave a settled schedule as it was, but don't hide a real change.
import random
import ./account { account_of }
import ./learn { best_schedule, expects, learn, learned }
import ./samples { cron, delayed, later, monday, repeating, utc, zone_named }

// Returns up to 1,500 extra runs within 24 hours of `from`: by hand, as retries at a steady rate,
// or at the times of day of some of the job's own runs.
fn extra_runs(from: Moment, own: [Moment], edit rng: random.Rng) -> List<Moment> {
  count = 1 + rng.below([3, 10, 60, 1500][rng.below(4)])
  match rng.below(3) {
    0 => delayed(List.filled(count, from), [1h, 8h, day][rng.below(3)], u64(rng.below(1000)))
    1 => {
      step = [10s, 1m, 5m, 1h, day][rng.below(5)]
      repeating(step, min(count, day / step + 1), from.round_down(1m))
    }
    else => {
      first = own[rng.below(own.size)]
      later(own.filter(start => first <= start <= first + day), (from - first).round_up(day))
    }
  }
}

// The harm that extra runs must never do, given the schedule that was learned without them.
fn expect_no_harm(kept: Schedule, own: [Moment], extra: [Moment], zone: Zone, leaders: [Leader]) {
  starts = (own + extra).sorted()
  schedule = learn(zone, starts, leaders) else panic("the schedule was taken away")
  finishes = leaders.flat_map(leader => copy leader.finishes)
  now = starts[starts.size - 1] + day * 40
  expect schedule.since == kept.since and schedule.days == kept.days
  expect schedule.slots(zone, finishes, starts[0], now)
    == kept.slots(zone, finishes, starts[0], now)

  missed = Set.of(account_of(schedule, zone, finishes, starts, now).missed)
  for due in account_of(kept, zone, finishes, own, now).missed {
    expect missed.has(due) or extra.any(start => (start - due).abs() <= kept.tolerance_seconds)
  }
}

// Each has the number of days in which it runs on ten, and shows any day off.
const settling_lines: List<(Text, Int)> = [
  ("0 2 * * *", 10),
  ("0 0 * * *", 10),
  ("0 8,20 * * *", 10),
  ("17 * * * *", 10),
  ("*/10 * * * *", 10),
  ("0 9 * * 1-5", 14),
  ("17 * * * 1-5", 14),
  ("*/15 9-17 * * 1-5", 14),
  ("15 6 * * 1,3,5", 28),
  ("0 4 * * 0", 70),
  ("0 18 L * *", 305),
]

test "after ten days, one day's extra runs change no schedule and clear no miss" (seed: u64) {
  set_time_limit(120s)
  (line, days) = settling_lines[each(0..settling_lines.size)]
  var rng = random.new(seed)
  zone = zone_named(["UTC", "Europe/Berlin"][rng.below(2)])
  first = monday + day * rng.below(365)
  settled = first + day * days
  end = settled + day * (rng.below(2) * rng.below(60))

  // The job may lose a run, and may have stopped by the time of the extra ones.
  var due = cron(line, zone, first, end - 1s)
  if end - settled > day * days { due.remove(1 + rng.below(due.size - 2)) }
  own = delayed(due, 3s, seed)
  from = settled + 1s * rng.below((end - settled + day * [1, 20][rng.below(2)]).seconds())
  expect_no_harm(learned(own, zone), own, extra_runs(from, own, edit rng), zone, [])
}

test "a nightly job outlasts extra runs on days that are weeks apart, even its first days" (
  seed: u64,
) {
  set_time_limit(120s)
  var rng = random.new(seed), extra = List<Moment>()
  var own = repeating(day, 15 + rng.below(100))
  own.remove(1 + rng.below(own.size - 2))
  var from = monday + 1m * rng.below(10 * 1440)
  while from < own[own.size - 1] {
    extra.extend(extra_runs(from, own, edit rng))
    from += day * (11 + rng.below(40))
  }

  expect_no_harm(learned(own), own, extra, utc(), [])
}

test "a follower outlasts a day of extra runs, whether its own or its leader's" (seed: u64) {
  set_time_limit(120s)
  var rng = random.new(seed)
  dump = delayed(repeating(day, 11 + rng.below(80)), 3h, seed)
  var own = later(dump, 1m)
  own.remove(1 + rng.below(own.size - 2))
  leaders = [Leader { job: "dump", finishes: dump }]
  kept = learn(utc(), own, leaders) else panic("no schedule was learned")
  extra = extra_runs(own[9] + 1m * (1 + rng.below((dump.size - 8) * 1440)), own, edit rng)
  expect_no_harm(kept, own, extra, utc(), leaders)

  // A few finishes that it didn't follow are misses like any other, which may reshape its schedule.
  retried = [Leader { job: "dump", finishes: (dump + extra).sorted() }]
  expect learn(utc(), (own + later(extra, 1m)).sorted(), retried) == kept
  if extra.size >= 10 { expect learn(utc(), own, retried) == kept }
}

test "leaving out extra runs delays a real change by a day at most" (seed: u64) {
  set_time_limit(120s)
  (before, after, hours) = each(
    ("0 2 * * *", "* * * * *", 3),
    ("0 2 * * *", "0 * * * *", 96),
    ("0 2 * * *", "0 5 * * *", 600),
    ("0 2 * * *", "0 2,14 * * *", 900),
    ("0 2 * * *", "0 4 * * 0", 4000),
    ("0 * * * *", "*/10 * * * *", 240),
    ("0 9 * * 1-5", "0 9 * * *", 900),
    ("*/10 * * * 1-5", "*/10 * * * *", 72),
  )

  // It changes on a Saturday.
  var rng = random.new(seed)
  change = monday + day * (5 + 7 * (2 + rng.below(10)))
  now = change + 1m * rng.below(hours * 60)
  due = cron(before, utc(), monday, change - 1s) + cron(after, utc(), change, now + day)
  starts = delayed(due, 3s, seed)
  counting_all = best_schedule(utc(), starts, [])
  if expects(best_schedule(utc(), starts.filter(start => start <= now), []), after, now + 30s)
      and expects(counting_all, after, now + day + 30s) {
    schedule = learned(starts)
    expect expects(schedule, after, now + day + 30s) and schedule.since == counting_all?.since
  }
}
