// Picks the simplest schedule that explains a job's history. Nothing here knows the present time,
// so a job that falls silent keeps its schedule.
import zone { Zone }
import ./bursts {
  before_new_weekday, has_enough_dates, on_calm_dates, shows_change, steady_finishes,
  without_bursts,
}
import ./calendar { day, every_day }
import ./comparison { Comparison }
import ./fit { evidence_of_move, min_repetitions, Fit }
import ./guesses { finishes_for, least_move, measured_period, Leader }
import ./ledger { audit, totals_of }
import ./moves { possible_moves, Move }
import ./schedule { Schedule }
import ./search { best_follower, clock_fits, smallest_window, window_size }
import ./stats { count_before, round_to }

// Returns how many slots the runs have filled.
pub fn repetitions(schedule: Schedule, zone: Zone, finishes: [Moment], starts: [Moment]) -> Int {
  claim result
    == if starts.last() is some(last) {
      audit(schedule, zone, finishes, starts, last).count(slot => slot.outcome is :filled(_))
    } else {
      0
    }

  last = starts.last() else return 0
  totals_of(audit(schedule, zone, finishes, starts, last)).filled
}

// Learns without the bursts of extra runs, if that leaves a schedule that the job has kept on
// enough days, and they weren't the beginning of another. `starts` are in order.
pub fn learn(zone: Zone, starts: [Moment], leaders: [Leader] = []) -> Schedule? {
  var best = best_schedule(zone, starts, leaders), runs = copy starts
  if not has_enough_dates(zone, starts) { return best }
  for sign in Sign.all {
    steady = sign.steady_runs(best, zone, runs, leaders) else continue
    if steady.size == runs.size { continue }
    usual = best_schedule(zone, steady, leaders) else continue
    if stands_against(usual, best, zone, runs, leaders) {
      best = usual
      runs = steady
    }
  }

  best
}

// What gives a burst away. It takes several, since a burst can hide the job's own schedule.
type Sign =
  | busy_date    // It has far more runs than other days, and may have taken the schedule over.
  | extra_runs   // It's extra to the best schedule so far.
  | new_weekday  // It's at the usual times on a day off, so it may have added that day.
  | last_day     // It's the latest runs, and they don't carry on from those before.

// Returns the runs without the bursts that show this sign.
fn Sign.steady_runs(
  self,
  best: Schedule?,
  zone: Zone,
  starts: [Moment],
  leaders: [Leader],
) -> List<Moment>? {
  usual = match self {
    :busy_date => {
      // The dates that are left out mustn't pass for days off.
      calm = try best_schedule(zone, try on_calm_dates(zone, starts), leaders)
      Schedule { ..calm, days: every_day }
    }
    :extra_runs => try best
    :new_weekday => {
      latest = try best
      before = try best_schedule(zone, try before_new_weekday(zone, starts), leaders)
      Schedule { ..latest, days: before.days }
    }
    :last_day => return before_last_day(best, zone, starts, leaders)
  }

  ever = usual.reaching_back_to(starts[0])
  finishes = steady_finishes(zone, finishes_for(usual, leaders))
  without_bursts(starts, audit(ever, zone, finishes, starts, try starts.last()))
}

// Returns the runs before the last 24 hours', unless those carry on as `best` says. After a silence
// or a clock change, a day's runs can suit another schedule without being extra to it.
fn before_last_day(
  best: Schedule?,
  zone: Zone,
  starts: [Moment],
  leaders: [Leader],
) -> List<Moment>? {
  last = try starts.last()
  earlier = starts[..starts.partition_point(start => last - start > day)]
  previous = try earlier.last()
  if best is some(schedule) and zone.offset_at(previous) == zone.offset_at(last) {
    from = previous + schedule.tolerance_seconds
    through = starts[earlier.size] - schedule.tolerance_seconds
    ever = Schedule { ..schedule, since: from }
    if ever.slots(zone, finishes_for(schedule, leaders), from, through).size < 2 { return none }
  }

  copy earlier
}

// Whether a schedule that was learned without some runs holds against the one learned with them.
fn stands_against(
  usual: Schedule,
  rival: Schedule?,
  zone: Zone,
  starts: [Moment],
  leaders: [Leader],
) -> Bool {
  kept = Comparison(:bursts, usual, zone, finishes_for(usual, leaders), starts)
  if not has_enough_dates(zone, kept.filled) { return false }
  other = rival else return true
  not shows_change(kept, Comparison(:bursts, other, zone, finishes_for(other, leaders), starts))
}

// Returns the schedule that best explains the runs, counting every one.
fn best_schedule(zone: Zone, starts: [Moment], leaders: [Leader]) -> Schedule? {
  if starts.is_empty() { return none }
  var count = window_size(starts)

  // If nothing explains the runs, the schedule may have changed, so this tries the later half.
  loop {
    window = starts.last_items(count)
    var fits = clock_fits(zone, window)
    side = side_of_move(zone, window, fits.first())
    if side is some(moved) { fits = moved.fits }

    // A follower that's given another delay looks moved too, and only follows on one side of that.
    jitter = fits.first()?.jitter
    follower = best_follower(zone, window, leaders, jitter)
      else if side is some(moved) { best_follower(zone, moved.runs, leaders, jitter) } else { none }
    if follower is some(schedule) {
      return dated(schedule, zone, finishes_for(schedule, leaders), starts)
    }

    if not fits.is_empty() { return longest_standing(fits, zone, starts) }
    if count <= smallest_window { return none }
    count = max(count / 2, smallest_window)
  }
}

// The runs on one side of a move, and the schedules that they kept, best first.
data Side { runs: [Moment], fits: List<Fit> }

// Finds whether the job kept one schedule punctually and then the same at another time, unless
// `unmoved` explains that as well. The schedule is learned from the runs on both sides, lined up,
// so that it keeps its days. It's at the new time once a quarter of the runs are.
fn side_of_move(zone: Zone, window: [Moment], unmoved: Fit?) -> Side? {
  if unmoved is some(fit) and fit.is_beyond_doubt() { return none }
  var to_beat = unmoved, best: (Move, List<Fit>)? = none
  for move in possible_moves(zone, window) {
    undone = move.undone(window)
    fits = clock_fits(zone, undone)
    fit = fits.first() else continue
    if not fit.is_punctual() { continue }

    // Shifting an unreliable job's runs can mend a few faults by chance, but not most of them.
    mends_most = faults_on(fit, zone, window) > 2 * faults_on(fit, zone, undone)
    if fit.clearly_beats(to_beat, mends_most) {
      to_beat = fit
      best = (move, fits)
    }
  }

  (move, old_fits) = try best
  since = window[move.first..]
  if since.size < min_repetitions or since.size * 4 < window.size {
    return Side { runs: window[..move.first], fits: old_fits }
  }

  // Its days may have changed along with its time.
  lined_up = clock_fits(zone, move.undone(window).map(start => start + move.shift))
  alone = clock_fits(zone, since)
  has_changed = lined_up.first() is some(same)
    and alone.first() is some(other)
    and faults_on(same, zone, since) - faults_on(other, zone, since) >= evidence_of_move
  Side { runs: since, fits: if has_changed { alone } else { lined_up } }
}

fn faults_on(fit: Fit, zone: Zone, starts: [Moment]) -> Int {
  Comparison(:fitting, fit.schedule.reaching_back_to(starts[0]), zone, [], starts).faults()
}

// Some schedules, such as every six hours and four times a day, only differ when the clocks change.
// So the best fit gives way to one that's as good for the latest runs and explains more of the
// rest.
fn longest_standing(ranking: [Fit], zone: Zone, starts: [Moment]) -> Schedule? {
  fits = ranking[(ranking.find_where(fit => not has_false_drift(fit, ranking, starts)) else 0)..]
  best = try dated(fits[0].schedule, zone, [], starts)
  earlier_runs = starts.partition_point(start => best.since - start > best.tolerance_seconds)
  if earlier_runs < min_repetitions { return best }

  // A few more runs may only mean that the rival puts the same change a little earlier.
  filled = repetitions(best, zone, [], starts)
  to_beat = filled + max(min(filled, earlier_runs) / 4, min_repetitions)
  for fit in fits[1..] {
    if fit.faults() > fits[0].faults() or fit.schedule.tolerance_seconds > best.tolerance_seconds {
      continue
    }

    rival = dated(fit.schedule, zone, [], starts) else continue
    if repetitions(rival, zone, [], starts) >= to_beat
        and not has_false_drift(fit, ranking, starts) {
      return rival
    }
  }

  best
}

// A period that's a hair off a round one can just reach the runs on both sides of a small move.
// It's false if the round one fits too, and moves apart, the runs have hardly slipped from that.
fn has_false_drift(fit: Fit, others: [Fit], starts: [Moment]) -> Bool {
  period = fit.odd_period() else return false
  round = round_to(period, 1m)
  if not others.any(other => other.period() == round) { return false }
  measured = measured_period(round, starts) else round
  (measured - round).abs() * ((starts[starts.size - 1] - starts[0]) / round) <= least_move(round)
}

// How much the earlier history has to say against a schedule to show that the job had another then.
const evidence_of_change = 10

// Returns the filled slots that a schedule could count from, and still have enough repetitions.
fn possible_beginnings(comparison: Comparison) -> [Moment] {
  comparison.filled[..max(comparison.filled.size - min_repetitions + 1, 0)]
}

// Returns the schedule as of the first slot that the job filled, or if its first runs mostly went
// against it, as of the first slot after those.
fn backdated(schedule: Schedule, zone: Zone, finishes: [Moment], starts: [Moment]) -> Schedule? {
  whole = Comparison(:dating, schedule.reaching_back_to(try starts.first()), zone, finishes, starts)
  beginnings = possible_beginnings(whole)
  var since = try beginnings.first(), strongest = evidence_of_change - 1
  for filled, due in beginnings {
    // This scores the history before the slot. An unscheduled run counts twice, since it shows that
    // the job was running to some other plan, while a miss may only be a failure. Each filled slot
    // speaks for the schedule, so a job that's just unreliable doesn't lose its early misses.
    against = 2 * count_before(whole.unscheduled, due) + count_before(whole.missed, due) - filled
    if against > strongest {
      since = due
      strongest = against
    }
  }

  Schedule { ..schedule, since }
}

// Returns the schedule as of when the job began to keep it. An earlier one that shared many slots
// with it looks to `backdated` like a job that often failed. So this goes from each such schedule
// to the next, by learning from its first runs.
fn dated(latest: Schedule, zone: Zone, finishes: [Moment], starts: [Moment]) -> Schedule? {
  var schedule = try backdated(latest, zone, finishes, starts)
  tolerance = schedule.tolerance_seconds
  var first = 0
  loop {
    rest = schedule.reaching_back_to(starts[first])
    change = first_change(rest, zone, finishes, starts[first..])
    schedule.since = max(schedule.since, change else schedule.since)

    // If the first runs kept no schedule, it goes on from where `backdated` found that they ended.
    from = change else schedule.since
    next = starts.partition_point(start => from - start > tolerance)
    if next <= first { return schedule }
    first = next
  }
}

// Returns the first slot after the job left some other schedule for this one.
fn first_change(schedule: Schedule, zone: Zone, finishes: [Moment], starts: [Moment]) -> Moment? {
  latest = Comparison(:dating, schedule, zone, finishes, starts)
  if latest.faults() < evidence_of_change { return none }

  // The other schedule may have been kept for any length of time, so several are tried. Each has to
  // explain its own runs better than those so far, before it's set against the whole history.
  var others = List<Comparison>(), count = smallest_window
  while count <= min(starts.size, 2 * window_size(starts)) {
    window = starts[..count]
    count *= 2
    end = window[window.size - 1]
    to_beat = (others.last() else latest).faults_before(end)
    if to_beat == 0 { continue }
    other = clock_fits(zone, window).first()?.schedule else continue
    if Comparison(:dating, other, zone, [], window).faults() < to_beat {
      others.push(Comparison(:dating, other, zone, [], starts))
    }
  }

  others.filter_map(other => change_between(other, latest)).max_by(change => change.evidence)?.at
}

data Change { at: Moment, evidence: Int }

const min_evidence_since = 3

// Returns the slot by which the earlier schedule had done best against the latest. It has to do
// worse from then on, or one that's merely more lenient would hide every late run.
fn change_between(earlier: Comparison, latest: Comparison) -> Change? {
  at = try possible_beginnings(latest)
    .max_by(due => latest.faults_before(due) - earlier.faults_before(due))
  evidence = latest.faults_before(at) - earlier.faults_before(at)
  evidence_since = evidence + earlier.faults() - latest.faults()
  if evidence >= evidence_of_change and evidence_since >= min_evidence_since {
    Change { at, evidence }
  } else {
    none
  }
}
