// What's known of a job from its pings alone.
import json { Json }

pub data Run { started_at: Moment, finished_at: Moment?, has_failed: Bool = false }

pub fn Run.duration(self) -> Duration? { (try @finished_at) - @started_at }

// Each list is in order of time.
pub type History {
  pub readonly runs: List<Run>,
  pub readonly starts: List<Moment>,
  pub readonly finishes: List<Moment>,
}
  claim @starts.is_sorted() and @starts == @runs.map(run => run.started_at)
  claim @finishes.is_sorted()
    and is_permutation(@finishes, @runs.filter_map(run => run.finished_at))

pub fn History.new(take runs: List<Run>) -> History {
  claim is_permutation(result.runs, old runs)

  runs.sort_by(run => run.started_at)
  starts = runs.map(run => run.started_at)
  finishes = runs.filter_map(run => run.finished_at).sorted()
  History { runs, starts, finishes }
}

// A run that started while an earlier one was still going.
pub data Overlap { started_at: Moment, earlier_started_at: Moment, earlier_finished_at: Moment }
pub Overlap is Json

// A run with no finish may have crashed, so nothing is said to overlap it until its finish comes.
pub fn History.overlaps(self) -> List<Overlap> {
  var overlaps = List<Overlap>(), last_to_finish: (Moment, Moment)? = none
  for run in @runs {
    if last_to_finish is some((earlier_started_at, earlier_finished_at))
        and run.started_at < earlier_finished_at {
      overlaps.push(Overlap { started_at: run.started_at, earlier_started_at, earlier_finished_at })
    }

    finished_at = run.finished_at else continue
    if last_to_finish is some((_, latest)) and finished_at <= latest { continue }
    last_to_finish = (run.started_at, finished_at)
  }

  overlaps
}

// Returns the runs that finished without failing.
pub fn History.successes(self) -> List<Run> {
  @runs.filter(run => run.finished_at is not none and not run.has_failed)
}

// Returns the starts of the runs that are still going, or that crashed.
pub fn History.unfinished(self) -> List<Moment> {
  @runs.filter(run => run.finished_at is none).map(run => run.started_at)
}

// Returns the starts of the runs that failed.
pub fn History.failed(self) -> List<Moment> {
  @runs.filter(run => run.has_failed).map(run => run.started_at)
}
