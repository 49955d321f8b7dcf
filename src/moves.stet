// Finds whether a job was moved to another time, and tells that from drift.
import zone { Zone }
import ./calendar { day }
import ./comparison { Comparison }
import ./fit { is_much_sharper, min_repetitions, Fit }
import ./guesses { clock_times_of, least_move, measured_period, phases_of, usual_gaps }
import ./search { clock_fits }
import ./stats { peaks, round_to, wrapped }

// How many faults it takes to show that a job was moved.
const evidence_of_move = 3

// The runs on one side of a move, and the schedules that they kept, best first.
pub data Side { runs: [Moment], fits: List<Fit> }

// Finds whether the job kept one schedule punctually and then the same at another time, unless
// `unmoved` explains that as well. The schedule is learned from the runs on both sides, lined up,
// so that it keeps its days. It's at the new time once a quarter of the runs are.
pub fn side_of_move(zone: Zone, window: [Moment], unmoved: Fit?) -> Side? {
  if unmoved is some(fit) and is_beyond_doubt(fit) { return none }
  var to_beat = unmoved, best: (Move, List<Fit>)? = none
  for move in possible_moves(zone, window) {
    undone = move.undone(window)
    fits = clock_fits(zone, undone)
    fit = fits.first() else continue
    if not is_punctual(fit) { continue }

    // Shifting an unreliable job's runs can mend a few faults by chance, but not most of them.
    mends_most = faults_on(fit, zone, window) > 2 * faults_on(fit, zone, undone)
    if clearly_beats(fit, to_beat, mends_most) {
      to_beat = fit
      best = (move, fits)
    }
  }

  (move, old_fits) = try best
  since = window[move.first..]
  if since.size < min_repetitions or since.size * 4 < window.size {
    return Side { runs: window[..move.first], fits: old_fits }
  }

  // Its days may have changed along with its time.
  lined_up = clock_fits(zone, move.undone(window).map(start => start + move.shift))
  alone = clock_fits(zone, since)
  has_changed = lined_up.first() is some(same)
    and alone.first() is some(other)
    and faults_on(same, zone, since) - faults_on(other, zone, since) >= evidence_of_move
  Side { runs: since, fits: if has_changed { alone } else { lined_up } }
}

fn faults_on(fit: Fit, zone: Zone, starts: [Moment]) -> Int {
  Comparison(:fitting, fit.schedule.reaching_back_to(starts[0]), zone, [], starts).faults()
}

fn is_beyond_doubt(fit: Fit) -> Bool {
  fit.inexactness() < evidence_of_move and fit.odd_period() is none
}

fn is_punctual(fit: Fit) -> Bool {
  fit.slack is :tight and fit.jitter * 8 <= fit.schedule.tolerance_seconds
}

// For a fit that assumes a move. Being simpler isn't enough, or a slow drift could pass for one.
fn clearly_beats(moved: Fit, rival: Fit?, mends_most: Bool) -> Bool {
  other = rival else return mends_most
  gain = other.inexactness() - moved.inexactness()
  (gain >= evidence_of_move and mends_most)
    or (gain >= 0 and is_much_sharper(moved.jitter, other.jitter))
}

// A period that's a hair off a round one can just reach the runs on both sides of a small move.
// It's false if the round one fits too, and moves apart, the runs have hardly slipped from that.
pub fn has_false_drift(fit: Fit, others: [Fit], starts: [Moment]) -> Bool {
  period = fit.odd_period() else return false
  round = round_to(period, 1m)
  if not others.any(other => other.period() == round) { return false }
  measured = measured_period(round, starts) else round
  (measured - round).abs() * ((starts[starts.size - 1] - starts[0]) / round) <= least_move(round)
}

// The runs from position `first` on start `shift` later than they used to.
data Move { first: Int, shift: Duration }

// Returns the runs as they'd have been if the job had stayed where it was.
fn Move.undone(self, starts: [Moment]) -> List<Moment> {
  (starts[..@first] + starts[@first..].map(start => start - @shift)).sorted()
}

// Proposes moves, by where the runs fall in the day and in the job's own period. As with a guess at
// a pattern, a bad one only costs time. `starts` are in order.
fn possible_moves(zone: Zone, starts: [Moment]) -> List<Move> {
  between = usual_gaps(starts)
  gap = between.get(between.size / 2) else return []
  width = least_move(gap)
  var cycles: List<(Duration, List<Duration>)> = [(day, clock_times_of(zone, starts))]
  if measured_period(gap, starts) is some(period) {
    cycles.push((period, phases_of(starts, period)))
  }

  cycles.flat_map(((cycle, phases)) => {
    moves_in(phases, cycle, width).filter(move => {
      // When the clocks change, a job that stays put in one of the two is shifted in the other.
      jump = offset_at(zone, starts[move.first + 1]) - offset_at(zone, starts[move.first - 2])
      [jump, -jump].all(shift => not is_same_phase(move.shift, shift, cycle, width))
    })
  })
}

fn offset_at(zone: Zone, at: Moment) -> Duration { 1s * zone.offset_at(at).seconds }

// `phases` are where each run falls in the cycle. A move shows as an early phase that's given up,
// and then a new one. It could have gone either way round the cycle, which matters to a job with
// days off.
fn moves_in(phases: [Duration], cycle: Duration, width: Duration) -> List<Move> {
  last_uses = peaks(phases[..phases.size.ceil_div(2)], cycle, width).filter_map(peak => {
    phases.find_last_where(phase => is_same_phase(phase, peak.center, cycle, width))
  })

  given_up = 1 + (last_uses.min() else return [])
  before = usual_phases(phases[..given_up], cycle, width) else return []
  to_new = phases[given_up..].find_where(phase => not is_among(phase, before, cycle, width))
  first = given_up + (to_new else return [])
  if phases.size - first < 2 { return [] }
  after = usual_phases(phases[first..], cycle, width) else phases[first..].sorted()

  shifts = before.map(phase => wrapped(after[0] - phase, cycle)).sorted()
  least = shifts.first_where(shift => lines_up(before, after, shift, cycle, width)) else return []
  most = shifts.last_where(shift => lines_up(before, after, shift, cycle, width)) else return []

  // A job that's moved usually keeps its dates, so the way that doesn't pass midnight comes first.
  ways = if least <= after[0] { [least, most - cycle] } else { [most - cycle, least] }
  ways.map(shift => Move { first, shift })
}

// Returns where the phases bunch up, in order, if that accounts for three in four of them.
fn usual_phases(phases: [Duration], cycle: Duration, width: Duration) -> List<Duration>? {
  bunches = peaks(phases, cycle, width)
  if bunches.sum(peak => peak.count) * 4 < phases.size * 3 { return none }
  bunches.map(peak => peak.center).sorted()
}

fn lines_up(
  before: [Duration],
  after: [Duration],
  shift: Duration,
  cycle: Duration,
  width: Duration,
) -> Bool {
  after.all(phase => is_among(phase - shift, before, cycle, width))
}

// `usual` is in order, and isn't empty.
fn is_among(phase: Duration, usual: [Duration], cycle: Duration, width: Duration) -> Bool {
  from = wrapped(phase - width, cycle)
  next = usual[usual.partition_point(other => other < from) % usual.size]
  is_same_phase(phase, next, cycle, width)
}

// Whether two phases are within `width` of each other, either way round the cycle.
fn is_same_phase(phase: Duration, other: Duration, cycle: Duration, width: Duration) -> Bool {
  wrapped(phase - other + width, cycle) <= width * 2
}
