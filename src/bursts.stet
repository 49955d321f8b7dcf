// A burst is extra runs that all start within 24 hours, such as retries or runs by hand. This finds
// them, so that a schedule can be learned without them.
import zone { Zone }
import ./calendar { date_at, day }
import ./comparison { Comparison }
import ./ledger { Slot }
import ./stats { count_before }

// A schedule is safe from bursts once its slots have been filled on this many dates.
const settled_dates = 10

// Splits off the times on each of the latest `count` dates that have any, earliest first.
fn latest_dates(zone: Zone, times: [Moment], count: Int) -> List<[Moment]> {
  var dates = List<[Moment]>(), end = times.size
  while end > 0 and dates.size < count {
    date = date_at(zone, times[end - 1])
    first = times[..end - 1].partition_point(time => date_at(zone, time) < date)
    dates.push(times[first..end])
    end = first
  }

  dates.reversed()
}

pub fn has_enough_dates(zone: Zone, times: [Moment]) -> Bool {
  latest_dates(zone, times, settled_dates).size == settled_dates
}

fn count_in_day(times: [Moment], from: Moment) -> Int {
  times.partition_point(time => time <= from + day) - count_before(times, from)
}

// Extra runs that come again may be another schedule's. So a burst has to have over twice as many
// as the day before and the day after it together, and so on for as long as a schedule can rest.
// Only one with a single run a day rests for over a week.
fn begins_burst(extras: [Moment], from: Moment) -> Bool {
  count = count_in_day(extras, from)
  for days in 1..=(if count == 1 { 32 } else { 8 }) {
    shift = (day + 1us) * days
    others = count_in_day(extras, from - shift) + count_in_day(extras, from + shift)
    if count <= 2 * others { return false }
  }

  true
}

// `extras` are in order, and so is the result.
fn outside_bursts(extras: [Moment]) -> List<Moment> {
  var rest = List<Moment>(), burst_end: Moment? = none
  for time in extras {
    if begins_burst(extras, time) { burst_end = time + day }
    if not (burst_end is some(end) and time <= end) { rest.push(time) }
  }

  rest
}

// Returns the runs less the bursts among those that `slots` have no need of. A slot keeps its
// nearest run, since the one that filled it may only be a retry that came first.
pub fn without_bursts(starts: [Moment], slots: [Slot]) -> List<Moment> {
  var needed = List<Moment>(), extras = List<Moment>(), next = 0
  for slot in slots {
    :filled(earliest) = slot.outcome else continue
    var run = max(earliest, next)
    if run == starts.size { break }
    while starts.get(run + 1) is some(later) and later - slot.due <= slot.due - starts[run] {
      run += 1
    }

    extras.extend(starts[next..run])
    needed.push(starts[run])
    next = run + 1
  }

  (needed + outside_bursts(extras + starts[next..])).sorted()
}

// A leader's retries mustn't make its follower seem a frequent job, or a broken one.
pub fn steady_finishes(zone: Zone, finishes: [Moment]) -> List<Moment> {
  if has_enough_dates(zone, finishes) { outside_bursts(finishes) } else { copy finishes }
}

// No schedule is learned from runs on more dates than this.
const recent_dates = 60

// Returns the recent runs without those on dates that had far more than is usual of late, if there
// are any such dates.
pub fn on_calm_dates(zone: Zone, starts: [Moment]) -> List<Moment>? {
  dates = latest_dates(zone, starts, recent_dates)
  counts = dates.last_items(2 * settled_dates).map(runs => runs.size).sorted()
  (low, high) = (counts[counts.size / 4], counts[counts.size * 3 / 4])
  calm = dates.filter(runs => runs.size <= high + 2 * (high - low))
  if calm.size == dates.size { none } else { calm.flat_map(runs => copy runs) }
}

// Finds the last time that the job ran on a day of the week that it had long rested on, and returns
// the runs from over a day before that.
pub fn before_new_weekday(zone: Zone, starts: [Moment]) -> [Moment]? {
  firsts = latest_dates(zone, starts, recent_dates).map(runs => runs[0])
  weekdays = firsts.map(start => date_at(zone, start).weekday())
  for at in reverse settled_dates..firsts.size {
    if not weekdays[at - settled_dates..at].has(weekdays[at]) {
      return starts[..starts.partition_point(start => firsts[at] - start > day)]
    }
  }

  none
}

// So that a fault or two can't make a burst pass for a change of schedule.
const margin_for_change = 3

// Whether a rival has well under half as many faults, leaving out the day with the most extra runs.
// That takes a real change. They're also counted from just around that day, since the rival may
// reach back to before the change.
pub fn shows_change(usual: Comparison, rival: Comparison) -> Bool {
  since = max(usual.since, rival.since)
  extras = (usual.doubled + usual.unscheduled).filter(time => since <= time).sorted()
  worst = extras.max_by(time => count_in_day(extras, time)) else since
  [since, max(since, worst - day)].any(from => {
    faults_from(usual, from, worst) >= 2 * faults_from(rival, from, worst) + margin_for_change
  })
}

// Counts the faults since `from`, less those in the day that begins at `spared`.
fn faults_from(comparison: Comparison, from: Moment, spared: Moment) -> Int {
  [comparison.missed[..], comparison.doubled[..], comparison.unscheduled[..]].sum(times => {
    times.size - count_before(times, from) - count_in_day(times, spared)
  })
}
