// Picks the simplest schedule that explains a job's history. search.stet finds those that fit,
// moves.stet allows for a change of time, dating.stet says since when one has been kept, and
// bursts.stet leaves out extra runs. Nothing here knows the present time, so a job that falls
// silent keeps its schedule.
import zone { Zone }
import ./bursts { learn_without_bursts }
import ./dating { dated }
import ./fit { min_repetitions, Fit }
import ./guesses { finishes_for, Leader }
import ./ledger { audit, totals_of }
import ./moves { has_false_drift, side_of_move }
import ./schedule { Schedule }
import ./search { best_follower, clock_fits, smallest_window, window_size }

// `starts` are in order.
pub fn learn(zone: Zone, starts: [Moment], leaders: [Leader] = []) -> Schedule? {
  learn_without_bursts(zone, starts, leaders, runs => best_schedule(zone, runs, leaders))
}

// Returns the schedule that best explains the runs, counting every one.
pub fn best_schedule(zone: Zone, starts: [Moment], leaders: [Leader]) -> Schedule? {
  if starts.is_empty() { return none }
  var count = window_size(starts)

  // If nothing explains the runs, the schedule may have changed, so this tries the later half.
  loop {
    window = starts.last_items(count)
    var fits = clock_fits(zone, window)
    side = side_of_move(zone, window, fits.first())
    if side is some(moved) { fits = moved.fits }

    // A follower that's given another delay looks moved too, and only follows on one side of that.
    jitter = fits.first()?.jitter
    follower = best_follower(zone, window, leaders, jitter)
      else if side is some(moved) { best_follower(zone, moved.runs, leaders, jitter) } else { none }
    if follower is some(schedule) {
      return dated(schedule, zone, finishes_for(schedule, leaders), starts)
    }

    if not fits.is_empty() { return longest_standing(fits, zone, starts) }
    if count <= smallest_window { return none }
    count = max(count / 2, smallest_window)
  }
}

// Some schedules, such as every six hours and four times a day, only differ when the clocks change.
// So the best fit gives way to one that's as good for the latest runs and explains more of the
// rest.
fn longest_standing(ranking: [Fit], zone: Zone, starts: [Moment]) -> Schedule? {
  fits = ranking[(ranking.find_where(fit => not has_false_drift(fit, ranking, starts)) else 0)..]
  best = try dated(fits[0].schedule, zone, [], starts)
  earlier_runs = starts.partition_point(start => best.since - start > best.tolerance_seconds)
  if earlier_runs < min_repetitions { return best }

  // A few more runs may only mean that the rival puts the same change a little earlier.
  filled = repetitions(best, zone, [], starts)
  to_beat = filled + max(min(filled, earlier_runs) / 4, min_repetitions)
  for fit in fits[1..] {
    if fit.faults() > fits[0].faults() or fit.schedule.tolerance_seconds > best.tolerance_seconds {
      continue
    }

    rival = dated(fit.schedule, zone, [], starts) else continue
    if repetitions(rival, zone, [], starts) >= to_beat
        and not has_false_drift(fit, ranking, starts) {
      return rival
    }
  }

  best
}

// Returns how many slots the runs have filled.
pub fn repetitions(schedule: Schedule, zone: Zone, finishes: [Moment], starts: [Moment]) -> Int {
  claim result
    == if starts.last() is some(last) {
      audit(schedule, zone, finishes, starts, last).count(slot => slot.outcome is :filled(_))
    } else {
      0
    }

  last = starts.last() else return 0
  totals_of(audit(schedule, zone, finishes, starts, last)).filled
}
