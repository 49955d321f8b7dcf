import ./samples { at, cron, utc, zone_named }
import ./schedule { Interval }

fn minutes(counts: [Int]) -> List<Moment> { counts.map(count => Moment.epoch() + 1m * count) }

fn every_interval(every_seconds: Duration, since: Moment) -> Schedule {
  Schedule {
    pattern: :interval(Interval { every_seconds, anchor: since }),
    days: calendar.every_day,
    tolerance_seconds: 5m,
    since,
  }
}

// Returns the outcomes of slots with a tolerance of five minutes. All the times are in minutes.
fn outcomes(dues: List<Int>, starts: List<Int>, now: Int) -> List<Outcome> {
  settle(minutes(dues), minutes(starts), 5m, Moment.epoch() + 1m * now).map(slot => slot.outcome)
}

test outcomes {
  [0, 60, 120], [-5, 65], 125 => [:filled(0), :filled(1), :pending]
  [0, 60, 120], [-6, 66], 126 => [:missed, :missed, :missed]
  [0, 1], [1], 100            => [:filled(0), :missed]
  [0, 1], [1, 1], 100         => [:filled(0), :filled(1)]
  [0], [], 100                => [:missed]
  [], [0], 100                => []
}

test "a second run in a slot is doubled, and a run between slots is unscheduled" {
  hourly = every_interval(1h, Moment.epoch())
  starts = minutes([-30, 0, 0, 5, 30, 58, 62])
  extras = find_extras(audit(hourly, utc(), [], starts, starts[6]), starts, hourly)
  expect extras.doubled == minutes([0, 5, 62]) and extras.unscheduled == minutes([30])
}

fn missed_days(place: Zone, starts: [Moment], now: Moment) -> Text {
  slots = audit(every_interval(24h, starts[0]), place, [], starts, now)
  slots
    .filter(slot => slot.outcome is :missed)
    .map(slot => place.format("%a %-d", slot.due))
    .join(", ")
}

test "weekends count from the first weekend run, and not before" {
  week = cron("0 9 * * 1-5", utc(), at("2027-01-04 00:00"), at("2027-01-16 00:00"))
  now = at("2027-01-18 12:00")
  expect missed_days(utc(), week, now) == "Mon 18"
  expect missed_days(utc(), week + [at("2027-01-16 09:00")], now) == "Sun 17, Mon 18"
}

test "the weekend is the local one" {
  auckland = zone_named("Pacific/Auckland")
  week = cron("0 9 * * 1-5", auckland, at("2027-01-03 00:00"), at("2027-01-09 00:00"))
  expect is_weekend(utc(), week[0])
  expect missed_days(auckland, week, at("2027-01-11 00:00")) == "Mon 11"
}

test "a run just into Monday still fills a slot at the end of Sunday" {
  starts = [at("2027-01-04 00:01")]
  slots = audit(every_interval(1h, at("2027-01-03 23:59")), utc(), [], starts, starts[0])
  expect slots.map(slot => slot.outcome) == [:filled(0)]
}
