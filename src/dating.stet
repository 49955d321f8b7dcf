// Finds since when a job has kept a schedule, so that it isn't held against the runs from before.
import zone { Zone }
import ./comparison { Comparison }
import ./fit { min_repetitions }
import ./schedule { Schedule }
import ./search { clock_fits, smallest_window, window_size }
import ./stats { count_before }

// How much the earlier history has to say against a schedule to show that the job had another then.
const evidence_of_change = 10

// Returns the schedule as of when the job began to keep it. An earlier one that shared many slots
// with it looks to `backdated` like a job that often failed. So this goes from each such schedule
// to the next, by learning from its first runs.
pub fn dated(latest: Schedule, zone: Zone, finishes: [Moment], starts: [Moment]) -> Schedule? {
  var compared =
    Comparison(:dating, latest.reaching_back_to(try starts.first()), zone, finishes, starts)
  var since = try backdated(compared), first = 0
  loop {
    change = first_change(compared, zone, starts[first..])
    since = max(since, change else since)

    // If the first runs kept no schedule, it goes on from where `backdated` found that they ended.
    from = change else since
    next = starts.partition_point(start => from - start > latest.tolerance_seconds)
    if next <= first { return Schedule { ..latest, since } }
    first = next
    compared =
      Comparison(:dating, latest.reaching_back_to(starts[first]), zone, finishes, starts[first..])
  }
}

// Returns the filled slots that a schedule could count from, and still have enough repetitions.
fn possible_beginnings(comparison: Comparison) -> [Moment] {
  comparison.filled[..max(comparison.filled.size - min_repetitions + 1, 0)]
}

// Returns the first slot that the job filled, or if its first runs mostly went against the
// schedule, the first slot after those.
fn backdated(whole: Comparison) -> Moment? {
  beginnings = possible_beginnings(whole)
  var since = try beginnings.first(), strongest = evidence_of_change - 1
  for filled, due in beginnings {
    // This scores the history before the slot. An unscheduled run counts twice, since it shows that
    // the job was running to some other plan, while a miss may only be a failure. Each filled slot
    // speaks for the schedule, so a job that's just unreliable doesn't lose its early misses.
    against = 2 * count_before(whole.unscheduled, due) + count_before(whole.missed, due) - filled
    if against > strongest {
      since = due
      strongest = against
    }
  }

  since
}

// Returns the first slot after the job left some other schedule for the latest.
fn first_change(latest: Comparison, zone: Zone, starts: [Moment]) -> Moment? {
  if latest.faults() < evidence_of_change { return none }

  // The other schedule may have been kept for any length of time, so several are tried. Each has to
  // explain its own runs better than those so far, before it's set against the whole history.
  var others = List<Comparison>(), count = smallest_window
  while count <= min(starts.size, 2 * window_size(starts)) {
    window = starts[..count]
    count *= 2
    end = window[window.size - 1]
    to_beat = (others.last() else latest).faults_before(end)
    if to_beat == 0 { continue }
    other = clock_fits(zone, window).first()?.schedule else continue
    if Comparison(:dating, other, zone, [], window).faults() < to_beat {
      others.push(Comparison(:dating, other, zone, [], starts))
    }
  }

  others.filter_map(other => change_between(other, latest)).max_by(change => change.evidence)?.at
}

data Change { at: Moment, evidence: Int }

// How many more faults the earlier schedule has to have since the change.
const min_evidence_since = 3

// Returns the slot by which the earlier schedule had done best against the latest. It has to do
// worse from then on, or one that's merely more lenient would hide every late run.
fn change_between(earlier: Comparison, latest: Comparison) -> Change? {
  at = try possible_beginnings(latest)
    .max_by(due => latest.faults_before(due) - earlier.faults_before(due))
  evidence = latest.faults_before(at) - earlier.faults_before(at)
  evidence_since = evidence + earlier.faults() - latest.faults()
  if evidence >= evidence_of_change and evidence_since >= min_evidence_since {
    Change { at, evidence }
  } else {
    none
  }
}
