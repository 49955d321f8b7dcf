import random
import time
import zone
import ./calendar
import ./history { Run }
import ./samples { at, cron, utc }
import ./schedule { AfterJob, DayOfMonth, Interval, MonthEnd, Pattern, TimesOfDay }

fn history_of(starts: [Moment], duration: Duration, now: Moment) -> History {
  History(starts.map(started_at => {
    Run {
      started_at,
      finished_at: if started_at + duration <= now { started_at + duration } else { none },
    }
  }))
}

fn next_of(board: Board, job: Text, now: Moment) -> Text {
  next = next_start(board, board.verdicts([job]), job, now) else return "none"
  zone.format("%a %-d %b %R", next)
}

// The job ran by a crontab line until `stopped`.
fn next_by_cron(line: Str, stopped: Str, now: Str) -> Text {
  history = history_of(cron(line, utc(), at("2026-06-01 00:00"), at(stopped)), 1m, at(now))
  next_of(
    Board { zone: utc(), histories: Map.of_pairs([("job", history)]), pins: Map() },
    "job",
    at(now),
  )
}

test next_by_cron {
  "0 9 * * 1-5", "2027-01-08 09:00", "2027-01-08 09:01" => "Mon 11 Jan 09:00"
  "0 9 * * 1-5", "2027-01-07 09:00", "2027-01-08 09:15" => "Fri 8 Jan 09:00"
  "0 9 * * 1-5", "2027-01-07 09:00", "2027-01-08 09:16" => "Mon 11 Jan 09:00"
  "0 23 L * *", "2027-01-08 09:00", "2027-02-01 00:00"  => "Sun 28 Feb 23:00"
  "0 9 * * *", "2026-06-04 09:00", "2026-06-04 12:00"   => "none"
}

// A dump starts at 02:00 and takes half an hour. A pack follows it on weekdays and takes ten
// minutes, and an upload follows that. The dump's run on Friday 8 January may never finish.
fn next_upload(time: Str, has_crashed: Bool) -> Text {
  now = at(time)
  starts = cron("0 2 * * *", utc(), at("2026-12-20 00:00"), now)
  var runs = history_of(starts, 30m, now).runs
  if has_crashed { runs[runs.size - 1].finished_at = none }

  packs = cron("31 2 * * 1-5", utc(), at("2026-12-20 00:00"), at("2027-01-08 00:00"))
  histories = Map<Text, History>.of_pairs([
    ("dump", History(runs)),
    ("pack", history_of(packs, 10m, now)),
    ("upload", history_of(packs.map(start => start + 11m), 1m, now)),
  ])

  pins = Map<Text, Schedule>.of_pairs([("pack", after("dump")), ("upload", after("pack"))])
  next_of(Board { zone: utc(), histories, pins }, "upload", now)
}

fn after(job: Str) -> Schedule {
  Schedule {
    pattern: :after_job(AfterJob { job, delay_seconds: 1m }),
    days: calendar.weekdays,
    tolerance_seconds: 5m,
    since: at("2026-12-20 00:00"),
  }
}

test next_upload {
  "2027-01-07 12:00", false => "Fri 8 Jan 02:42"
  "2027-01-08 02:10", false => "Fri 8 Jan 02:42"
  "2027-01-08 02:50", true  => "Fri 8 Jan 03:02"
  "2027-01-08 04:00", true  => "Mon 11 Jan 02:42"
}

test "jobs that follow each other are forecast from the last finish" {
  now = at("2027-01-08 12:00")
  histories = Map<Text, History>.of_pairs([
    ("a", history_of([now - 10m], 10m, now)),
    ("b", history_of([now - 21m], 10m, now)),
  ])

  pins = Map<Text, Schedule>.of_pairs([("a", after("b")), ("b", after("a"))])
  board = Board { zone: utc(), histories, pins }
  expect next_of(board, "b", now) == "Fri 8 Jan 12:01"
    and next_of(board, "a", now) == "Fri 8 Jan 12:12"
}

// Returns the next start of a job that's pinned from its first run.
fn next_if_pinned(
  pattern: Pattern,
  days: List<calendar.Weekday>,
  starts: [Moment],
  now: Moment,
) -> Moment? {
  pin = Schedule { pattern, days, tolerance_seconds: 15m, since: starts[0] - 15m }
  histories = Map<Text, History>.of_pairs([("job", history_of(starts, 1m, now))])
  board = Board { zone: utc(), histories, pins: Map.of_pairs([("job", pin)]) }
  next_start(board, board.verdicts(["job"]), "job", now)
}

test "a pinned job's next start is its first slot that's neither filled nor past" (seed: u64) {
  var rng = random.new(seed)
  anchor = at("2026-12-01 04:00")
  four = time.time_of_day(anchor)
  end = anchor + day * 3700
  period = 1h * (24 + rng.below(365 * 24))
  (pattern, due) = each(
    (Pattern.times_of_day(TimesOfDay { times: [four] }), cron("0 4 * * *", utc(), anchor, end)),
    (Pattern.month_end(MonthEnd { time: four }), cron("0 4 L * *", utc(), anchor, end)),
    (
      Pattern.day_of_month(DayOfMonth { day: 31, time: four }),
      cron("0 4 31 * *", utc(), anchor, end),
    ),
    (
      Pattern.interval(Interval { every_seconds: period, anchor }),
      List.filled_by(200, n => anchor + period * n),
    ),
  )

  var days = calendar.every_day
  rng.shuffle(edit days)
  days.truncate(each(1, 2, 7))

  // It's read around the time of a slot, which may have had its run.
  now = due[1 + rng.below(5)] + 5m * (rng.below(9) - 4)
  starts: List<Moment> = if each(true, false) { [anchor, now] } else { [anchor] }
  expect next_if_pinned(pattern, days, starts, now) == due.first_where(slot => {
    days.has(calendar.weekday_of(time.date(slot)))
      and now - slot <= 15m
      and starts.all(start => (start - slot).abs() > 15m)
  })
}

test "a job that has only run on weekdays isn't expected on a weekend until it's pinned" {
  now = at("2027-01-08 12:00")
  week = cron("0 9 * * *", utc(), at("2027-01-04 00:00"), now)
  var board = Board {
    zone: utc(),
    histories: Map.of_pairs([("job", history_of(week, 1m, now))]),
    pins: Map(),
  }

  expect next_of(board, "job", now) == "Mon 11 Jan 09:00"
  board.pins["job"] = board.verdict("job").schedule() else panic("five runs are enough")
  expect next_of(board, "job", now) == "Sat 9 Jan 09:00"
}

test "a pinned job has a next start even if that's years away" {
  anchor = at("2026-12-01 04:00")
  yearly: Pattern = :interval(Interval { every_seconds: day * 365, anchor })
  expect next_if_pinned(yearly, [:sun], [anchor], anchor) == at("2031-11-30 04:00")
}
