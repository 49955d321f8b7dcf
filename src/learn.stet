// Picks the simplest schedule that explains a job's history. Nothing here knows the present time,
// so a job that falls silent keeps its schedule.
import zone { Zone }
import ./bursts {
  before_new_weekday, has_enough_dates, on_calm_dates, shows_change, steady_finishes,
  without_bursts,
}
import ./calendar { day, every_day }
import ./comparison { Comparison }
import ./dating { dated }
import ./fit { min_repetitions, Fit }
import ./guesses { finishes_for, Leader }
import ./ledger { audit, totals_of }
import ./moves { has_false_drift, side_of_move }
import ./schedule { Schedule }
import ./search { best_follower, clock_fits, smallest_window, window_size }

// Returns how many slots the runs have filled.
pub fn repetitions(schedule: Schedule, zone: Zone, finishes: [Moment], starts: [Moment]) -> Int {
  claim result
    == if starts.last() is some(last) {
      audit(schedule, zone, finishes, starts, last).count(slot => slot.outcome is :filled(_))
    } else {
      0
    }

  last = starts.last() else return 0
  totals_of(audit(schedule, zone, finishes, starts, last)).filled
}

// Learns without the bursts of extra runs, if that leaves a schedule that the job has kept on
// enough days, and they weren't the beginning of another. `starts` are in order.
pub fn learn(zone: Zone, starts: [Moment], leaders: [Leader] = []) -> Schedule? {
  var best = best_schedule(zone, starts, leaders), runs = copy starts
  if not has_enough_dates(zone, starts) { return best }
  for sign in Sign.all {
    steady = sign.steady_runs(best, zone, runs, leaders) else continue
    if steady.size == runs.size { continue }
    usual = best_schedule(zone, steady, leaders) else continue
    if stands_against(usual, best, zone, runs, leaders) {
      best = usual
      runs = steady
    }
  }

  best
}

// What gives a burst away. It takes several, since a burst can hide the job's own schedule.
type Sign =
  | busy_date    // It has far more runs than other days, and may have taken the schedule over.
  | extra_runs   // It's extra to the best schedule so far.
  | new_weekday  // It's at the usual times on a day off, so it may have added that day.
  | last_day     // It's the latest runs, and they don't carry on from those before.

// Returns the runs without the bursts that show this sign.
fn Sign.steady_runs(
  self,
  best: Schedule?,
  zone: Zone,
  starts: [Moment],
  leaders: [Leader],
) -> List<Moment>? {
  usual = match self {
    :busy_date => {
      // The dates that are left out mustn't pass for days off.
      calm = try best_schedule(zone, try on_calm_dates(zone, starts), leaders)
      Schedule { ..calm, days: every_day }
    }
    :extra_runs => try best
    :new_weekday => {
      latest = try best
      before = try best_schedule(zone, try before_new_weekday(zone, starts), leaders)
      Schedule { ..latest, days: before.days }
    }
    :last_day => return before_last_day(best, zone, starts, leaders)
  }

  ever = usual.reaching_back_to(starts[0])
  finishes = steady_finishes(zone, finishes_for(usual, leaders))
  without_bursts(starts, audit(ever, zone, finishes, starts, try starts.last()))
}

// Returns the runs before the last 24 hours', unless those carry on as `best` says. After a silence
// or a clock change, a day's runs can suit another schedule without being extra to it.
fn before_last_day(
  best: Schedule?,
  zone: Zone,
  starts: [Moment],
  leaders: [Leader],
) -> List<Moment>? {
  last = try starts.last()
  earlier = starts[..starts.partition_point(start => last - start > day)]
  previous = try earlier.last()
  if best is some(schedule) and zone.offset_at(previous) == zone.offset_at(last) {
    from = previous + schedule.tolerance_seconds
    through = starts[earlier.size] - schedule.tolerance_seconds
    ever = Schedule { ..schedule, since: from }
    if ever.slots(zone, finishes_for(schedule, leaders), from, through).size < 2 { return none }
  }

  copy earlier
}

// Whether a schedule that was learned without some runs holds against the one learned with them.
fn stands_against(
  usual: Schedule,
  rival: Schedule?,
  zone: Zone,
  starts: [Moment],
  leaders: [Leader],
) -> Bool {
  kept = Comparison(:bursts, usual, zone, finishes_for(usual, leaders), starts)
  if not has_enough_dates(zone, kept.filled) { return false }
  other = rival else return true
  not shows_change(kept, Comparison(:bursts, other, zone, finishes_for(other, leaders), starts))
}

// Returns the schedule that best explains the runs, counting every one.
fn best_schedule(zone: Zone, starts: [Moment], leaders: [Leader]) -> Schedule? {
  if starts.is_empty() { return none }
  var count = window_size(starts)

  // If nothing explains the runs, the schedule may have changed, so this tries the later half.
  loop {
    window = starts.last_items(count)
    var fits = clock_fits(zone, window)
    side = side_of_move(zone, window, fits.first())
    if side is some(moved) { fits = moved.fits }

    // A follower that's given another delay looks moved too, and only follows on one side of that.
    jitter = fits.first()?.jitter
    follower = best_follower(zone, window, leaders, jitter)
      else if side is some(moved) { best_follower(zone, moved.runs, leaders, jitter) } else { none }
    if follower is some(schedule) {
      return dated(schedule, zone, finishes_for(schedule, leaders), starts)
    }

    if not fits.is_empty() { return longest_standing(fits, zone, starts) }
    if count <= smallest_window { return none }
    count = max(count / 2, smallest_window)
  }
}

// Some schedules, such as every six hours and four times a day, only differ when the clocks change.
// So the best fit gives way to one that's as good for the latest runs and explains more of the
// rest.
fn longest_standing(ranking: [Fit], zone: Zone, starts: [Moment]) -> Schedule? {
  fits = ranking[(ranking.find_where(fit => not has_false_drift(fit, ranking, starts)) else 0)..]
  best = try dated(fits[0].schedule, zone, [], starts)
  earlier_runs = starts.partition_point(start => best.since - start > best.tolerance_seconds)
  if earlier_runs < min_repetitions { return best }

  // A few more runs may only mean that the rival puts the same change a little earlier.
  filled = repetitions(best, zone, [], starts)
  to_beat = filled + max(min(filled, earlier_runs) / 4, min_repetitions)
  for fit in fits[1..] {
    if fit.faults() > fits[0].faults() or fit.schedule.tolerance_seconds > best.tolerance_seconds {
      continue
    }

    rival = dated(fit.schedule, zone, [], starts) else continue
    if repetitions(rival, zone, [], starts) >= to_beat
        and not has_false_drift(fit, ranking, starts) {
      return rival
    }
  }

  best
}
