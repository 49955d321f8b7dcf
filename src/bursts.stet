// A burst is extra runs that all start within 24 hours, such as retries or runs by hand. This finds
// them, so that a schedule can be learned without them.
import zone { Zone }
import ./calendar { date_at, day, every_day }
import ./comparison { Comparison }
import ./guesses { finishes_for, Leader }
import ./ledger { all_slots }
import ./schedule { Schedule }
import ./stats { count_before }

// A schedule is safe from bursts once its slots have been filled on this many dates.
const settled_dates = 10

// Learns without the bursts, if that leaves a schedule that the job has kept on enough days, and
// they weren't the beginning of another. `learn_from` gives the best schedule for some of `starts`.
pub fn learn_without_bursts(
  zone: Zone,
  starts: [Moment],
  leaders: [Leader],
  learn_from: fn([Moment]) -> Schedule?,
) -> Schedule? {
  var best = learn_from(starts), runs = copy starts
  if not can_tell_bursts(zone, starts) { return best }
  for sign in Sign.all {
    steady = sign.steady_runs(best, zone, runs, leaders, learn_from) else continue
    if steady.size == runs.size { continue }
    usual = learn_from(steady) else continue
    if stands_against(usual, best, zone, runs, leaders) {
      best = usual
      runs = steady
    }
  }

  best
}

// What gives a burst away. It takes several, since a burst can hide the job's own schedule. They're
// tried in this order, and each begins with the schedule and the runs that those before it left.
type Sign =
  // It has far more runs than other days. This comes first, since such a burst may have taken the
  // schedule over, and it's the only sign that doesn't go by the best schedule so far.
  | busy_date
  // It's extra to the best schedule so far, which is now likely to have the job's own times.
  | extra_runs
  // It's at the usual times on a day off, so it may have added that day, and then wasn't extra.
  | new_weekday
  // It's the latest runs, and they don't carry on from those before. This comes last, since it
  // leaves out the job's own runs of that day too.
  | last_day

// Returns the runs without the bursts that show this sign, or none if it doesn't apply.
fn Sign.steady_runs(
  self,
  best: Schedule?,
  zone: Zone,
  starts: [Moment],
  leaders: [Leader],
  learn_from: fn([Moment]) -> Schedule?,
) -> List<Moment>? {
  match self {
    :busy_date => {
      // The dates that are left out mustn't pass for days off.
      calm = try learn_from(try on_calm_dates(zone, starts))
      without_bursts(Schedule { ..calm, days: every_day }, zone, starts, leaders)
    }
    :extra_runs => without_bursts(try best, zone, starts, leaders)
    :new_weekday => {
      latest = try best
      before = try learn_from(try before_new_weekday(zone, starts))
      without_bursts(Schedule { ..latest, days: before.days }, zone, starts, leaders)
    }
    :last_day => before_last_day(best, zone, starts, leaders)
  }
}

// No schedule is learned from runs on more dates than this.
const recent_dates = 60

// Returns the recent runs without those on dates that had far more than is usual of late, if there
// are any such dates.
fn on_calm_dates(zone: Zone, starts: [Moment]) -> List<Moment>? {
  dates = latest_dates(zone, starts, recent_dates)
  counts = dates.last_items(2 * settled_dates).map(runs => runs.size).sorted()
  (low, high) = (counts[counts.size / 4], counts[counts.size * 3 / 4])
  calm = dates.filter(runs => runs.size <= high + 2 * (high - low))
  if calm.size == dates.size { none } else { calm.flat_map(runs => copy runs) }
}

// Finds the last time that the job ran on a day of the week that it had long rested on, and returns
// the runs from over a day before that.
fn before_new_weekday(zone: Zone, starts: [Moment]) -> [Moment]? {
  firsts = latest_dates(zone, starts, recent_dates).map(runs => runs[0])
  weekdays = firsts.map(start => date_at(zone, start).weekday())
  for at in reverse settled_dates..firsts.size {
    if not weekdays[at - settled_dates..at].has(weekdays[at]) {
      return starts[..starts.partition_point(start => firsts[at] - start > day)]
    }
  }

  none
}

// Returns the runs before the last 24 hours', unless those carry on as `best` says. After a silence
// or a clock change, a day's runs can suit another schedule without being extra to it.
fn before_last_day(
  best: Schedule?,
  zone: Zone,
  starts: [Moment],
  leaders: [Leader],
) -> List<Moment>? {
  last = try starts.last()
  earlier = starts[..starts.partition_point(start => last - start > day)]
  previous = try earlier.last()
  if best is some(schedule) and zone.offset_at(previous) == zone.offset_at(last) {
    from = previous + schedule.tolerance_seconds
    through = starts[earlier.size] - schedule.tolerance_seconds
    ever = Schedule { ..schedule, since: from }
    if ever.slots(zone, finishes_for(schedule, leaders), from, through).size < 2 { return none }
  }

  copy earlier
}

// Returns the runs less the bursts among those that the schedule's slots have no need of. A slot
// keeps its nearest run, since the one that filled it may only be a retry that came first.
fn without_bursts(
  usual: Schedule,
  zone: Zone,
  starts: [Moment],
  leaders: [Leader],
) -> List<Moment> {
  finishes = steady_finishes(zone, finishes_for(usual, leaders))
  last = starts[starts.size - 1]
  slots = all_slots(usual.reaching_back_to(starts[0]), zone, finishes, starts, last, 0s)
  var needed = List<Moment>(), extras = List<Moment>(), next = 0
  for slot in slots {
    :filled(earliest) = slot.outcome else continue
    var run = max(earliest, next)
    if run == starts.size { break }
    while starts.get(run + 1) is some(later) and later - slot.due <= slot.due - starts[run] {
      run += 1
    }

    extras.extend(starts[next..run])
    needed.push(starts[run])
    next = run + 1
  }

  (needed + outside_bursts(extras + starts[next..])).sorted()
}

// A leader's retries mustn't make its follower seem a frequent job, or a broken one.
pub fn steady_finishes(zone: Zone, finishes: [Moment]) -> List<Moment> {
  if can_tell_bursts(zone, finishes) { outside_bursts(finishes) } else { copy finishes }
}

// `extras` are in order, and so is the result.
fn outside_bursts(extras: [Moment]) -> List<Moment> {
  var rest = List<Moment>(), burst_end: Moment? = none
  for time in extras {
    if begins_burst(extras, time) { burst_end = time + day }
    if not (burst_end is some(end) and time <= end) { rest.push(time) }
  }

  rest
}

// Extra runs that come again may be another schedule's. So a burst has to have over twice as many
// as the day before and the day after it together, and so on for as long as a schedule can rest.
// Only one with a single run a day rests for over a week.
fn begins_burst(extras: [Moment], from: Moment) -> Bool {
  count = count_in_day(extras, from)
  for days in 1..=(if count == 1 { 32 } else { 8 }) {
    // A day includes both its ends, so without the 1us a run at one of those would be in two days.
    shift = (day + 1us) * days
    others = count_in_day(extras, from - shift) + count_in_day(extras, from + shift)
    if count <= 2 * others { return false }
  }

  true
}

// Whether a schedule that was learned without some runs holds against the one learned with them.
fn stands_against(
  usual: Schedule,
  rival: Schedule?,
  zone: Zone,
  starts: [Moment],
  leaders: [Leader],
) -> Bool {
  kept = Comparison(:bursts, usual, zone, finishes_for(usual, leaders), starts)
  if not can_tell_bursts(zone, kept.filled) { return false }
  other = rival else return true
  not shows_change(kept, Comparison(:bursts, other, zone, finishes_for(other, leaders), starts))
}

// So that a fault or two can't make a burst pass for a change of schedule.
const margin_for_change = 3

// Whether a rival has well under half as many faults, leaving out the day with the most extra runs.
// That takes a real change. They're also counted from just around that day, since the rival may
// reach back to before the change.
fn shows_change(usual: Comparison, rival: Comparison) -> Bool {
  since = max(usual.since, rival.since)
  extras = (usual.doubled + usual.unscheduled).filter(time => since <= time).sorted()
  worst = extras.max_by(time => count_in_day(extras, time)) else since
  [since, max(since, worst - day)].any(from => {
    faults_from(usual, from, worst) >= 2 * faults_from(rival, from, worst) + margin_for_change
  })
}

// Counts the faults since `from`, less those in the day that begins at `spared`.
fn faults_from(comparison: Comparison, from: Moment, spared: Moment) -> Int {
  [comparison.missed[..], comparison.doubled[..], comparison.unscheduled[..]].sum(times => {
    times.size - count_before(times, from) - count_in_day(times, spared)
  })
}

// Whether the times are on enough dates to show what's usual, so that a burst can be told from it.
fn can_tell_bursts(zone: Zone, times: [Moment]) -> Bool {
  latest_dates(zone, times, settled_dates).size == settled_dates
}

// Splits off the times on each of the latest `count` dates that have any, earliest first.
fn latest_dates(zone: Zone, times: [Moment], count: Int) -> List<[Moment]> {
  var dates = List<[Moment]>(), end = times.size
  while end > 0 and dates.size < count {
    date = date_at(zone, times[end - 1])
    first = times[..end - 1].partition_point(time => date_at(zone, time) < date)
    dates.push(times[first..end])
    end = first
  }

  dates.reversed()
}

// Counts the times from `from` through 24 hours later, including both ends.
fn count_in_day(times: [Moment], from: Moment) -> Int {
  times.partition_point(time => time <= from + day) - count_before(times, from)
}
