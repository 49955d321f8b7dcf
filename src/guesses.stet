// Proposes patterns that might explain some starts. A bad guess only costs time, since each is
// judged by how well it fits.
import time { TimeOfDay }
import zone { Zone }
import ./calendar { date_at, day, days_to_month_end, is_weekend, weekday_of, Weekday }
import ./ledger { Slot }
import ./names { Name }
import ./schedule {
  min_period, AfterJob, DayOfMonth, DaysBefore, Delay, Interval, LastWeekday, MonthEnd, Pattern,
  Period, Schedule, Slack, Times, TimesOfDay,
}
import ./stats { commonest, gaps, is_whole, median, peaks, round_to, spread, wrapped }

// `starts` are in order. Of two guesses that are otherwise as good, the earlier is better.
pub fn clock_patterns(zone: Zone, starts: [Moment], slack: Slack) -> List<Pattern> {
  between = usual_gaps(starts)
  clock_times = clock_times_of(zone, starts)
  var patterns = List<Pattern>()
  for gap in typical_gaps(between) {
    if Times.of(usual_times(clock_times, gap, slack)) is some(times) {
      patterns.push_unique(:times_of_day(TimesOfDay { times }))
    }

    if gap >= day * 20 {
      for pattern in monthly_patterns(zone, starts, usual_times(clock_times, gap, slack)) {
        patterns.push_unique(pattern)
      }
    }

    for period in periods_near(gap, between, starts) {
      if interval_of(period, starts, slack) is some(pattern) { patterns.push_unique(pattern) }
    }
  }

  patterns
}

// Returns the gaps that are long enough to be between two slots, shortest first.
pub fn usual_gaps(starts: [Moment]) -> List<Duration> {
  gaps(starts).filter(gap => gap >= min_period / 2).sorted()
}

// Returns how long after midnight each run started.
pub fn clock_times_of(zone: Zone, starts: [Moment]) -> List<Duration> {
  starts.map(start => 1ms * zone.to_local(start).time.ms_since_midnight())
}

// Returns how far into a period each run started, counting from the first.
pub fn phases_of(starts: [Moment], period: Duration) -> List<Duration> {
  starts.map(start => wrapped(start - starts[0], period))
}

// Missed runs lengthen gaps and extra runs shorten them, so the quartiles are tried with the
// median.
fn typical_gaps(sorted_gaps: [Duration]) -> List<Duration> {
  var typical = List<Duration>()
  for quarters in [2, 1, 3] {
    gap = sorted_gaps.get(sorted_gaps.size * quarters / 4) else continue
    if not typical.any(other => is_similar_gap(gap, other)) { typical.push(gap) }
  }

  typical
}

fn is_similar_gap(gap: Duration, period: Duration) -> Bool { (gap - period).abs() <= period / 4 }

// Returns the round numbers that `gap` could be, roundest first, and then the period as it
// measures.
fn periods_near(gap: Duration, between: [Duration], starts: [Moment]) -> List<Period> {
  noise = 1s + spread(between.filter(other => is_similar_gap(other, gap))) * 3
  var periods = [day, 1h, 5m, 1m, 1s].map(unit => round_to(gap, unit))
  periods.retain(period => (period - gap).abs() <= noise)
  periods.dedup()
  if measured_period(gap, starts) is some(period) { periods.push_unique(period) }
  periods.filter_map(period => Period.of(period))
}

// A guess at the period is too rough to count the periods in a longer silence than this many.
const max_steps = 10

// The time from one run to the next, as a number of rough periods and what's left over.
data Stride { steps: Int, slip: Duration }

// Divides the time that the runs span by the periods that fit in it, so that their jitter cancels.
pub fn measured_period(gap: Duration, starts: [Moment]) -> Duration? {
  var strides = List<Stride>(), previous = try starts.first()
  for start in starts {
    elapsed = start - previous
    steps = round_to(elapsed, gap) / gap
    slip = elapsed - gap * steps
    if 1 <= steps <= max_steps and slip.abs() <= gap / 4 {
      strides.push(Stride { steps, slip })
    } else if steps < 2 {
      continue  // This is an extra run, so the next is measured from the one before it.
    }

    previous = start
  }

  if strides.is_empty() { return none }
  var total = 0s, count = 0
  for stride in without_moves(strides, gap) {
    total += gap * stride.steps + stride.slip
    count += stride.steps
  }

  round_to(total / count, 1ms)
}

// A smaller change of time than this leaves every run well within its tolerance.
pub fn least_move(gap: Duration) -> Duration { Slack.tight.tolerance(max(gap, min_period)) / 2 }

// A job that slips the same way more often than this is drifting.
const max_moves = 2

// A move to another time is a slip that stands out, and that isn't made up next to it, as a late
// run's is. If it were shared among all the periods, it would pass for drift.
fn without_moves(strides: [Stride], gap: Duration) -> List<Stride> {
  limit = max(least_move(gap), spread(strides.map(stride => stride.slip)) * 5)
  var kept = List<Stride>(), net_moves = 0
  for at, stride in strides {
    var lasting = 0s
    for near in strides[max(at - 1, 0)..min(at + 2, strides.size)] { lasting += near.slip }
    if stride.slip.abs() > limit and lasting.abs() > limit {
      net_moves += if lasting > 0s { 1 } else { -1 }
    } else {
      kept.push(stride)
    }
  }

  if net_moves.abs() > max_moves or kept.is_empty() { strides } else { kept }
}

fn usual_times(clock_times: [Duration], gap: Duration, slack: Slack) -> List<TimeOfDay> {
  width = slack.tolerance(max(gap, min_period))
  centers = peaks(clock_times, day, width).map(peak => peak.center)
  first = centers.first() else return []

  // Times that are about a whole number of minutes apart are tidied together, so they stay so.
  times = centers.map(center => {
    minutes = round_to(center - first, 1m)
    is_in_step = (center - first - minutes).abs() <= width / 2
    if is_in_step { tidied(first, width) + minutes } else { tidied(center, width) }
  })

  times.map(time => TimeOfDay.from_ms_since_midnight(time.ms().floor_mod(day.ms()))).sorted()
}

fn monthly_patterns(zone: Zone, starts: [Moment], times: [TimeOfDay]) -> List<Pattern> {
  var patterns = List<Pattern>()
  for time in times {
    // A run that's due near midnight can start on the date before or after.
    dates = starts.map(start => date_at(zone, start + 12h - 1ms * time.ms_since_midnight()))

    // The last day and the last weekday can agree for months. The second suits a job that has never
    // run on a weekend, and otherwise the first is simpler.
    last_weekday: Pattern = :last_weekday(LastWeekday { time })
    if not starts.any(start => is_weekend(zone, start)) { patterns.push(last_weekday) }
    to_end = commonest(dates.map(days_to_month_end))
    if DaysBefore.of(to_end) is some(days_before) {
      patterns.push(:month_end(MonthEnd { days_before, time }))
    }

    patterns.push_unique(last_weekday)

    // A job that has twice kept to a month's end, and not to its usual date, only shares that date.
    usual = commonest(dates.map(date => date.day))
    by_end = dates.count(date => days_to_month_end(date) == to_end)
    if by_end - dates.count(date => date.day == usual) < 2 {
      patterns.push(:day_of_month(DayOfMonth { day: usual, time }))
    }
  }

  patterns
}

// Nothing that repeats weekly rests for this long, so a longer silence is an outage.
pub const longest_rest = day * 8

// Returns the days of the week on which at least half of the slots were filled, in two weeks or
// more. An outage takes every day alike, so it doesn't count.
pub fn usual_days(zone: Zone, slots: [Slot]) -> List<Weekday> {
  var lead = [0; 7], dates: List<Set<Int>> = List.filled(7, Set<Int>())
  var last_filled: Moment? = none, missed = List<Weekday>()
  for slot in slots {
    date = date_at(zone, slot.due)
    if slot.outcome is :missed { missed.push(weekday_of(date)) }
    if slot.outcome is not :filled(_) { continue }

    lead[Int(weekday_of(date))] += 1
    dates[Int(weekday_of(date))].add(date.day_number())
    if last_filled is some(due) and slot.due - due < longest_rest {
      for weekday in missed { lead[Int(weekday)] -= 1 }
    }

    last_filled = slot.due
    missed.clear()
  }

  Weekday.all.filter(weekday => lead[Int(weekday)] >= 0 and dates[Int(weekday)].size >= 2)
}

fn interval_of(period: Period, starts: [Moment], slack: Slack) -> Pattern? {
  first = try starts.first()
  width = slack.tolerance(period)
  peak = try peaks(phases_of(starts, period), period, width).max_by(peak => peak.count)
  exact = first + peak.center - Moment.epoch()
  anchor = Moment.epoch()
    + if is_whole(period, 1m) { tidied(exact, width) } else { round_to(exact, 1ms) }
  :interval(Interval { every_seconds: period, anchor })
}

// Schedulers start jobs on the minute, so a time is moved there if that hardly uses up its
// tolerance.
fn tidied(exact: Duration, tolerance: Duration) -> Duration {
  minute = round_to(exact, 1m)
  if (minute - exact).abs() <= tolerance / 3 { minute } else { round_to(exact, 1s) }
}

// Another job, which this one might follow. Its finishes are in order.
pub data Leader { job: Str, finishes: [Moment] }

// Returns the finishes that a learned schedule's slots follow, if it has a leader.
pub fn finishes_for(schedule: Schedule, leaders: [Leader]) -> [Moment] {
  job = schedule.pattern.leader() else return []
  leaders.first_where(leader => leader.job == job)?.finishes else panic("it was learned from these")
}

// Returns the usual delay after the leader, unless that varies by more than `max_spread`. Every
// pair of jobs comes through here, so it only looks at the latest runs.
pub fn delay_after(leader: Leader, starts: [Moment], max_spread: Duration) -> AfterJob? {
  delays = starts.last_items(20).filter_map(start => {
    finished = leader.finishes.partition_point(finish => finish <= start)
    start - try leader.finishes.get(finished - 1)
  })

  if delays.is_empty() or spread(delays) > max_spread { return none }
  AfterJob { job: Name(leader.job), delay_seconds: try Delay.of(round_to(median(delays), 1s)) }
}
