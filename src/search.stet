// Tries the patterns that guesses.stet proposes on a window of runs, and keeps those that explain
// them.
import zone { Zone }
import ./bursts { steady_finishes }
import ./calendar { day, every_day, weekdays }
import ./fit { is_much_sharper, ranked, Fit }
import ./guesses { clock_patterns, delay_after, longest_rest, usual_days, Leader }
import ./ledger { settle, Slot }
import ./schedule { min_period, AfterJob, Pattern, Schedule, Slack }
import ./stats { gaps }

// A schedule is learned from the latest runs: enough to see a pattern, and for a frequent job,
// enough to see three of each weekday.
const usual_window = 60

const usual_span = day * 22
const largest_window = usual_span / min_period

pub const smallest_window = 10

// Returns how many of the latest runs to learn from. A silence counts as a day at most, or an
// outage would crowd out the runs from before it.
pub fn window_size(starts: [Moment]) -> Int {
  var count = 1, span = 0s
  for gap in reverse gaps(starts.last_items(largest_window)) {
    span += min(gap, day)
    if span > usual_span { break }
    count += 1
  }

  min(max(count, usual_window), starts.size)
}

// Returns the schedules by the clock or the calendar that explain the runs, best first.
pub fn clock_fits(zone: Zone, window: [Moment]) -> List<Fit> {
  var fits = List<Fit>()
  for slack in Slack.all {
    for pattern in clock_patterns(zone, window, slack) {
      fits.append(fits_of(pattern, slack, zone, [], window))
    }

    if fits.any(fit => fit.faults() == 0) and not fits.any(fit => fit.is_scattered) { break }
  }

  ranked(fits)
}

// Returns the best schedule that follows another job. It has to predict the starts far more closely
// than the clock does. Fewer misses aren't enough, or two jobs on a machine that goes down would
// each be said to follow the other, and neither would be missed.
pub fn best_follower(
  zone: Zone,
  window: [Moment],
  leaders: [Leader],
  clock_jitter: Duration?,
) -> Schedule? {
  if clock_jitter is some(jitter) and not is_much_sharper(0s, jitter) { return none }
  max_spread = if clock_jitter is some(jitter) { jitter / 2 } else { Slack.tight.tolerance(day) }

  var guesses = List<(AfterJob, [Moment])>()
  for leader in leaders {
    after = delay_after(leader, window, max_spread) else continue
    guesses.push((after, leader.finishes))
  }

  // In a chain of jobs, each is put after the nearest.
  guesses.sort_by(((after, _)) => after.delay_seconds)
  var fits = guesses.flat_map(((after, finishes)) => {
    from = finishes.partition_point(finish => window[0] - finish > day * 2)
    to = finishes.partition_point(finish => finish <= window[window.size - 1])
    fits_of(:after_job(after), :tight, zone, steady_finishes(zone, finishes[from..to]), window)
  })

  if clock_jitter is some(jitter) { fits.retain(fit => is_much_sharper(fit.jitter, jitter)) }
  ranked(fits).first()?.schedule
}

// Returns the schedules with this pattern that explain the runs.
fn fits_of(
  pattern: Pattern,
  slack: Slack,
  zone: Zone,
  finishes: [Moment],
  window: [Moment],
) -> List<Fit> {
  spacing = pattern.spacing(finishes)
  if spacing < min_period { return [] }
  tolerance = slack.tolerance(spacing)

  // An outage could have any number of slots, so only its beginning is held against the pattern.
  // That ends between slots, so that a run's lateness doesn't decide how many there are.
  spans = active_spans(window, tolerance, max(longest_rest, spacing * 8) + tolerance)

  // It isn't worth listing the slots of a pattern that has far more of them than there are runs.
  // This leaves room for two outages of a job that runs every minute.
  mean_gap = if pattern is :times_of_day(daily) { day / daily.times.size } else { spacing }
  slot_count = spans.sum(((from, through)) => (through - from) / mean_gap)
  if slot_count > 20 * window.size + 25_000 { return [] }

  daily = Schedule {
    pattern,
    days: every_day,
    tolerance_seconds: tolerance,
    since: window[0] - tolerance,
  }

  slots = slots_in(spans, window, daily, zone, finishes)
  var fits: List<Fit> = [Fit(daily, slack, slots, window)]
  if not fits[0].comparison.missed.is_empty() {
    // A rarer job has so few slots on each day of the week that any misses could be put down to it.
    usual = if spacing < longest_rest { usual_days(zone, slots) } else { [] }
    for days in [weekdays, usual] {
      if days.is_empty() or fits.any(fit => fit.schedule.days == days) { continue }
      schedule = Schedule { ..daily, days }
      fits.push(Fit(schedule, slack, slots_in(spans, window, schedule, zone, finishes), window))
    }
  }

  fits.filter(fit => fit.explains(spacing))
}

// Returns the time that the runs cover, less what comes after the first `longest` of each silence.
fn active_spans(
  window: [Moment],
  tolerance: Duration,
  longest: Duration,
) -> List<(Moment, Moment)> {
  var spans = List<(Moment, Moment)>(), from = window[0] - tolerance
  for at in 1..window.size {
    if window[at] - tolerance > window[at - 1] + longest {
      spans.push((from, window[at - 1] + longest))
      from = window[at] - tolerance
    }
  }

  spans + [(from, window[window.size - 1] + tolerance)]
}

// Returns the slots in the spans. As is right for fitting, no weekend is excused.
fn slots_in(
  spans: [(Moment, Moment)],
  window: [Moment],
  schedule: Schedule,
  zone: Zone,
  finishes: [Moment],
) -> List<Slot> {
  dues = spans.flat_map(((from, through)) => schedule.slots(zone, finishes, from, through))
  settle(dues, window, schedule.tolerance_seconds, window[window.size - 1])
}
