// Picks the simplest schedule that explains a job's history. Nothing here knows the present time,
// so a job that falls silent keeps its schedule.
import zone { Zone }
import ./calendar { day }
import ./fit { min_repetitions, ranked, Fit }
import ./guesses { clock_patterns }
import ./ledger { audit, find_extras, settle, totals_of }
import ./schedule { min_period, tight_tolerance, Pattern, Schedule }

// A schedule is learned from the latest runs: enough to see a pattern, and for a frequent job,
// enough to see three of each weekday.
const usual_window = 60
const usual_span = day * 22
const largest_window = usual_span / min_period
const smallest_window = 10

// Returns how many slots the runs have filled.
pub fn repetitions(schedule: Schedule, zone: Zone, finishes: [Moment], starts: [Moment]) -> Int {
  last = starts.last() else return 0
  totals_of(audit(schedule, zone, finishes, starts, last)).filled
}

// `starts` are in order.
pub fn learn(zone: Zone, starts: [Moment]) -> Schedule? {
  last = try starts.last()
  in_span = starts.size - starts.partition_point(start => last - start > usual_span)
  var count = min(starts.size, in_span.clamp(usual_window, largest_window))

  // If nothing explains the runs, the schedule may have changed, so this tries the later half.
  loop {
    window = starts.last_items(count)
    fits = clock_patterns(window).filter_map(pattern => fit_of(pattern, zone, window))
    if ranked(fits).first() is some(best) { return backdated(best.schedule, zone, [], starts) }

    if count <= smallest_window { return none }
    count = max(count / 2, smallest_window)
  }
}

// Returns none unless the pattern explains the runs.
fn fit_of(pattern: Pattern, zone: Zone, window: [Moment]) -> Fit? {
  first = try window.first()
  last = try window.last()
  spacing = pattern.spacing([])

  // It isn't worth listing the slots of a pattern that has far more of them than there are runs.
  if spacing < min_period or (last - first) / spacing > 20 * window.size + 10_000 { return none }

  tolerance = tight_tolerance(spacing)
  schedule = Schedule {
    pattern,
    days: calendar.every_day,
    tolerance_seconds: tolerance,
    since: first - tolerance,
  }

  slots =
    settle(schedule.slots(zone, [], schedule.since, last + tolerance), window, tolerance, last)
  fit = Fit(schedule, slots, window)
  if fit.explains(spacing) { fit } else { none }
}

// How much the earlier history has to say against a schedule to show that the job had another then.
const evidence_of_change = 10

// Returns the schedule as of the first slot that the job filled, or if it clearly kept another
// schedule at first, as of the first slot after the change.
fn backdated(schedule: Schedule, zone: Zone, finishes: [Moment], starts: [Moment]) -> Schedule? {
  whole = Schedule { ..schedule, since: (try starts.first()) - schedule.tolerance_seconds }
  slots = audit(whole, zone, finishes, starts, try starts.last())
  unscheduled = find_extras(slots, starts, whole).unscheduled
  total = totals_of(slots).filled

  var since: Moment? = none, strongest = evidence_of_change - 1, filled = 0, outages = 0, missed = 0
  for slot in slots {
    if slot.outcome is :missed { missed += 1 }
    if slot.outcome is not :filled(_) or total - filled < min_repetitions { continue }

    outages += min(replace(edit missed, 0), 2)
    against = 2 * unscheduled.partition_point(start => start < slot.due) + outages - filled
    if since is none or against > strongest { since = slot.due }
    strongest = max(strongest, against)
    filled += 1
  }

  Schedule { ..schedule, since: try since }
}
