// Proposes when a job may have been moved to another time, and by how much. As with a guess at a
// pattern, a bad one only costs time.
import zone { Zone }
import ./calendar { day }
import ./guesses { clock_times_of, least_move, measured_period, phases_of, usual_gaps }
import ./stats { peaks, wrapped }

// The runs from position `first` on start `shift` later than they used to.
pub data Move { first: Int, shift: Duration }

// Returns the runs as they'd have been if the job had stayed where it was.
pub fn Move.undone(self, starts: [Moment]) -> List<Moment> {
  (starts[..@first] + starts[@first..].map(start => start - @shift)).sorted()
}

// Looks at where the runs fall in the day, and in the job's own period. `starts` are in order.
pub fn possible_moves(zone: Zone, starts: [Moment]) -> List<Move> {
  between = usual_gaps(starts)
  gap = between.get(between.size / 2) else return []
  width = least_move(gap)
  var cycles: List<(Duration, List<Duration>)> = [(day, clock_times_of(zone, starts))]
  if measured_period(gap, starts) is some(period) {
    cycles.push((period, phases_of(starts, period)))
  }

  cycles.flat_map(((cycle, phases)) => {
    moves_in(phases, cycle, width).filter(move => {
      // When the clocks change, a job that stays put in one of the two is shifted in the other.
      jump = offset_at(zone, starts[move.first + 1]) - offset_at(zone, starts[move.first - 2])
      [jump, -jump].all(shift => not is_same_phase(move.shift, shift, cycle, width))
    })
  })
}

fn offset_at(zone: Zone, at: Moment) -> Duration { 1s * zone.offset_at(at).seconds }

// `phases` are where each run falls in the cycle. A move shows as an early phase that's given up,
// and then a new one. It could have gone either way round the cycle, which matters to a job with
// days off.
fn moves_in(phases: [Duration], cycle: Duration, width: Duration) -> List<Move> {
  last_uses = peaks(phases[..phases.size.ceil_div(2)], cycle, width).filter_map(peak => {
    phases.find_last_where(phase => is_same_phase(phase, peak.center, cycle, width))
  })

  given_up = 1 + (last_uses.min() else return [])
  before = usual_phases(phases[..given_up], cycle, width) else return []
  to_new = phases[given_up..].find_where(phase => not is_among(phase, before, cycle, width))
  first = given_up + (to_new else return [])
  if phases.size - first < 2 { return [] }
  after = usual_phases(phases[first..], cycle, width) else phases[first..].sorted()

  shifts = before.map(phase => wrapped(after[0] - phase, cycle)).sorted()
  least = shifts.first_where(shift => lines_up(before, after, shift, cycle, width)) else return []
  most = shifts.last_where(shift => lines_up(before, after, shift, cycle, width)) else return []

  // A job that's moved usually keeps its dates, so the way that doesn't pass midnight comes first.
  ways = if least <= after[0] { [least, most - cycle] } else { [most - cycle, least] }
  ways.map(shift => Move { first, shift })
}

// Returns where the phases bunch up, in order, if that accounts for three in four of them.
fn usual_phases(phases: [Duration], cycle: Duration, width: Duration) -> List<Duration>? {
  bunches = peaks(phases, cycle, width)
  if bunches.sum(peak => peak.count) * 4 < phases.size * 3 { return none }
  bunches.map(peak => peak.center).sorted()
}

fn lines_up(
  before: [Duration],
  after: [Duration],
  shift: Duration,
  cycle: Duration,
  width: Duration,
) -> Bool {
  after.all(phase => is_among(phase - shift, before, cycle, width))
}

// `usual` is in order, and isn't empty.
fn is_among(phase: Duration, usual: [Duration], cycle: Duration, width: Duration) -> Bool {
  from = wrapped(phase - width, cycle)
  is_same_phase(
    phase,
    usual[usual.partition_point(other => other < from) % usual.size],
    cycle,
    width,
  )
}

// Whether two phases are within `width` of each other, either way round the cycle.
fn is_same_phase(phase: Duration, other: Duration, cycle: Duration, width: Duration) -> Bool {
  wrapped(phase - other + width, cycle) <= width * 2
}
