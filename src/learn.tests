// Which pattern is learned, and the helpers that the other tests of learning share.
import random
import time
import ./account { account_of, Account }
import ./calendar { day, weekdays }
import ./ledger { Totals }
import ./samples { at, cron, delayed, later, monday, repeating, utc, zone_named }

pub fn learned(starts: [Moment], zone: Zone = utc()) -> Schedule {
  learn(zone, starts) else panic("no schedule was learned")
}

pub fn period_of(starts: [Moment]) -> Duration? {
  if learned(starts).pattern is :interval(interval) { interval.every_seconds } else { none }
}

pub fn totals(starts: [Moment], zone: Zone = utc()) -> Totals {
  totals_of(audit(learned(starts, zone), zone, [], starts, starts[starts.size - 1]))
}

pub fn follows(starts: [Moment], leaders: [Leader]) -> Text? {
  :after_job(after) = (try learn(utc(), starts, leaders)).pattern else return none
  "{after.job} by {after.delay_seconds}"
}

// Returns what a report would say just after the last run.
pub fn account_for(starts: [Moment]) -> Account {
  account_of(learned(starts), utc(), [], starts, starts[starts.size - 1])
}

// Whether a schedule expects just what a crontab line does, from `from` until `ahead` later.
pub fn expects(
  schedule: Schedule?,
  line: Str,
  from: Moment,
  ahead: Duration = day * 14,
  zone: Zone = utc(),
) -> Bool {
  schedule is some(found)
    and found.slots(zone, [], from, from + ahead) == cron(line, zone, from, from + ahead)
}

test "runs at one instant have no schedule" {
  expect learn(utc(), List.filled(20, monday)) is none and learn(utc(), []) is none
}

test "runs at random times are seldom given a schedule" {
  count = each(5, 8, 13, 40)
  mean = each(10m, 3h, day)
  fooled = List
    .filled_by(100, seed => delayed(List.filled(count, monday), mean * count, u64(seed)))
    .count(starts => learn(utc(), starts) is not none)
  expect fooled <= 2
}

type Offset = Int where 0 <= it <= 400

test "whatever the history, a learned schedule is valid and has five filled slots" (
  offsets: List<Offset>,
) {
  unit = each(1s, 1m, 7h, day)
  starts = offsets.map(offset => monday + unit * offset).sorted()
  leaders = [Leader { job: "other", finishes: later(starts, -1s) }]
  zone = zone_named("America/Santiago")
  for given in [leaders[..0], leaders[..]] {
    schedule = learn(zone, starts, given) else continue
    expect repetitions(schedule, zone, leaders[0].finishes, starts) >= 5
  }
}

test "an interval is learned from five runs, and not from four" (seed: u64) {
  period = each(1m, 5m, 59m, 1h, 90m, 6h, 36h, day * 14)
  starts = delayed(repeating(period, 5), 1s, seed)
  expect period_of(starts) == period
  expect learn(utc(), starts[..4]) is none
}

test "a period that isn't round is measured" {
  starts = delayed(repeating(3_607_300ms, 500), 5s)
  expect period_of(starts) is some(period) and (period - 3_607_300ms).abs() < 20ms
  expect totals(starts) == Totals { past: 500, filled: 500, missed: 0 }
}

test "a clock change shows whether a job follows the clock or elapsed time" {
  berlin = zone_named("Europe/Berlin")
  end = at("2027-05-15 00:00")
  by_clock = cron("0 */6 * * *", berlin, monday, end)
  expect learned(by_clock, berlin).pattern is :times_of_day(_)
  expect totals(by_clock, berlin).filled == by_clock.size

  by_utc = cron("0 4 * * *", utc(), monday, end + day * 60)
  expect learned(by_utc, berlin).pattern is :interval(_)
  expect totals(by_utc, berlin).filled == by_utc.size
}

// Learns from the runs of a crontab line, and checks the prediction against the runs that follow.
fn predicts(line: Str, history: Duration, ahead: Duration, zone: Zone) -> Bool {
  now = monday + history
  schedule = learned(delayed(cron(line, zone, monday, now), 4s), zone)
  expects(schedule, line, now + 30s, ahead, zone)
}

test "daily and weekly patterns are learned, and hold through clock changes" {
  zone = zone_named(each("UTC", "Europe/Berlin", "Pacific/Auckland"))
  line = each(
    "30 2 * * *",
    "0 0 * * *",
    "0 9 * * 1-5",
    "0 0 * * 1-5",
    "15 6 * * 1,3,5",
    "0 4 * * 0",
    "0 22 * * 1-6",
    "0 9,17 * * 1-5",
    "0,20 9 * * *",
    "0 6-22 * * *",
    "*/15 9-17 * * 1-5",
  )
  expect predicts(line, day * 42, day * 100, zone)
}

test "a frequent job that rests at night or on weekends is learned" {
  expect predicts(each("*/10 * * * 1-5", "* 9-10 * * *"), day * 9, day * 7, utc())
}

test "one weekend is enough to show that a job runs on weekdays" {
  expect learned(cron("0 9 * * 1-5", utc(), monday + day * 2, monday + day * 9)).days == weekdays
}

test "a job that runs every minute for an hour each Monday isn't expected all week" {
  starts = cron("* 9 * * 1", utc(), monday, monday + day * 70)
  expect totals(starts) == Totals { past: 600, filled: 600, missed: 0 }
}

test "evenly spaced times are learned, however close they are and on whichever days" (seed: u64) {
  set_time_limit(120s)
  var rng = random.new(seed), days = List<Text>()
  for weekday in 0..7 {
    if rng.below(2) == 0 { days.push("{weekday}") }
  }

  if days.is_empty() { days.push("1") }
  step = each(1, 2, 5, 20)
  last_minute = step + rng.below(60 - step)
  line = "0-{last_minute}/{step} {rng.below(24)} * * {days.join(",")}"
  due = cron(line, utc(), monday, monday + day * (35 + rng.below(150)) - 1s)
  starts = delayed(later(due, 1s * rng.below(40)), 6s, seed)
  expect totals(starts) == Totals { past: due.size, filled: due.size, missed: 0 }
}

test "month ends and days of the month are learned" {
  zone = zone_named(each("UTC", "America/New_York"))
  line = each("0 23 L * *", "0 0 L * *", "0 0 1 * *", "30 6 15 * *", "0 12 30 * *")
  expect predicts(line, day * 250, day * 800, zone)
}

fn starts_on(dates: [Str]) -> List<Moment> { dates.map(date => at("2027-{date} 18:00")) }

test "the last weekday and a day before the month's end are learned, but not from four months" {
  last_weekdays = starts_on(["01-29", "02-26", "03-31", "04-30", "05-31"])
  expect learned(last_weekdays).pattern is :last_weekday(_)
  expect learn(utc(), last_weekdays[..4]) is none

  early = starts_on(["01-29", "02-26", "03-29", "04-28", "05-29"])
  expect learned(early).pattern is :month_end(end) and end.days_before == 2
}

test "month ends that were all weekdays are taken for the last weekday" {
  starts = cron("0 18 L * *", utc(), at("2026-06-01 00:00"), at("2026-10-01 00:00"))
  expect learned([at("2026-04-30 18:00")] + starts).pattern is :last_weekday(_)
}

test "a job follows the finishes of another, however that one is timed" {
  dump = delayed(repeating(day, 12), each(5m, 1h, 20h))
  other = delayed(repeating(day, 12), 1h, seed: 2)
  leaders = [Leader { job: "other", finishes: other }, Leader { job: "dump", finishes: dump }]
  expect follows(later(dump, 10m), leaders) == "dump by 600s"
  expect follows(later(dump[..4], 10m), leaders) is none
}

test "in a chain, a job follows the nearest" {
  dump = delayed(repeating(day, 12), 3h)
  pack = later(dump, 5m)
  leaders = [Leader { job: "dump", finishes: dump }, Leader { job: "pack", finishes: pack }]
  expect follows(later(pack, 30s), leaders) == "pack by 30s"
}

test "a job can follow another on weekdays only" {
  dump = delayed(repeating(day, 21), 3h)
  starts = later(dump, 1m).filter(start => time.date(start).weekday() <= 5)
  expect learn(utc(), starts, [Leader { job: "dump", finishes: dump }])?.days == weekdays
}

test "two jobs on the clock don't follow each other, even if they're missed together" {
  nights = repeating(day, 10) + repeating(day, 10, from: monday + day * 14)
  dump = delayed(later(nights, 10m), 2s)
  starts = delayed(later(nights, 1h), each(1s, 1m), seed: 2)
  expect learn(utc(), starts, [Leader { job: "dump", finishes: dump }])?.pattern
    is some(:times_of_day(_))
}
