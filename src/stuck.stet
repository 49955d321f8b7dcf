// Tells a run that has hung from one that's still going.
import ./history { History }

const min_allowance = 10m
const compared_runs = 50

// An unfinished run, and the last moment at which it wasn't stuck.
pub data StuckRun { started_at: Moment, allowed_until: Moment }

// Returns the runs that are stuck, in order. Each is measured only against runs that started before
// it, so a job that has since become quicker or slower doesn't change the verdict on an old one.
pub fn stuck_runs(history: History, now: Moment) -> List<StuckRun> {
  successes = history.successes()
  durations = successes.filter_map(run => run.duration())
  history.unfinished().filter_map(started_at => {
    earlier = successes.partition_point(run => run.started_at < started_at)
    longest = try durations[..earlier].last_items(compared_runs).max()
    allowed_until = started_at + max(min_allowance, longest * 2)
    if now > allowed_until { StuckRun { started_at, allowed_until } } else { none }
  })
}

// The first and the last start of each unbroken series of stuck runs. A job that stops sending its
// finishes may have millions of stuck runs, but they make just one series.
pub type Spans = Map<Moment, Moment>

pub fn stuck_spans(history: History, now: Moment) -> Spans {
  stuck = Set.of(stuck_runs(history, now).map(run => run.started_at))
  unfinished = history.unfinished()
  var spans = Spans()
  for series in unfinished.chunks_by(start => stuck.has(start)) {
    if stuck.has(series[0]) { spans[series[0]] = series[series.size - 1] }
  }

  spans
}
