// Proposes patterns that might explain some starts. A bad guess only costs time, since each is
// judged by how well it fits.
import ./calendar { day }
import ./schedule { min_period, tight_tolerance, Interval, Pattern, Period }
import ./stats { gaps, peaks, round_to, spread }

// `starts` are in order. Of two guesses that are otherwise as good, the earlier is better.
pub fn clock_patterns(starts: [Moment]) -> List<Pattern> {
  between = gaps(starts).filter(gap => gap >= min_period / 2).sorted()
  var patterns = List<Pattern>()
  for gap in typical_gaps(between) {
    for period in periods_near(gap, between, starts) {
      if interval_of(period, starts) is some(pattern) { patterns.push_unique(pattern) }
    }
  }

  patterns
}

// Missed runs lengthen gaps and extra runs shorten them, so the quartiles are tried with the
// median.
fn typical_gaps(sorted_gaps: [Duration]) -> List<Duration> {
  var typical = List<Duration>()
  for quarters in [2, 1, 3] {
    gap = sorted_gaps.get(sorted_gaps.size * quarters / 4) else continue
    if not typical.any(other => is_near(gap, other)) { typical.push(gap) }
  }

  typical
}

fn is_near(gap: Duration, period: Duration) -> Bool { (gap - period).abs() <= period / 4 }

// Returns the round numbers that `gap` could be, roundest first, and then the period as it
// measures.
fn periods_near(gap: Duration, between: [Duration], starts: [Moment]) -> List<Period> {
  noise = 1s + spread(between.filter(other => is_near(other, gap))) * 3
  var periods = [day, 1h, 5m, 1m, 1s].map(unit => round_to(gap, unit))
  periods.retain(period => (period - gap).abs() <= noise)
  periods.dedup()
  if measured_period(gap, starts) is some(period) { periods.push_unique(period) }
  periods.filter_map(period => Period.of(period))
}

// Divides the time that the runs span by the periods that fit in it, so that their jitter cancels.
fn measured_period(gap: Duration, starts: [Moment]) -> Duration? {
  var total = 0s, count = 0, previous = try starts.first()
  for start in starts {
    elapsed = start - previous
    steps = round_to(elapsed, gap) / gap
    if steps >= 1 and (elapsed - gap * steps).abs() <= gap / 4 {
      total += elapsed
      count += steps
    } else if steps < 2 {
      continue  // This is an extra run, so the next is measured from the one before it.
    }

    previous = start
  }

  if count == 0 { none } else { round_to(total / count, 1ms) }
}

fn interval_of(period: Period, starts: [Moment]) -> Pattern? {
  first = try starts.first()
  width = tight_tolerance(period)
  phases = starts.map(start => (start - first) - (start - first).round_down(period))
  peak = try peaks(phases, period, width).max_by(peak => peak.count)
  exact = first + peak.center - Moment.epoch()
  anchor = Moment.epoch()
    + if period.round_down(1m) == period { tidied(exact, width) } else { round_to(exact, 1ms) }
  :interval(Interval { every_seconds: period, anchor })
}

// Schedulers start jobs on the minute, so a time is moved there if that hardly uses up its
// tolerance.
fn tidied(time: Duration, tolerance: Duration) -> Duration {
  minute = round_to(time, 1m)
  if (minute - time).abs() <= tolerance / 3 { minute } else { round_to(time, 1s) }
}
