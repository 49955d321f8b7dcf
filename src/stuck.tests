import ./calendar { day }
import ./history { Run }
import ./samples { at }

const last_start = at("2027-01-08 02:00")

// Daily runs of these lengths, and then one that hasn't finished.
fn after_runs(lengths: [Duration], failed: Int? = none) -> History {
  finished = List.filled_by(lengths.size, run => {
    started_at = last_start - day * (lengths.size - run)
    Run { started_at, finished_at: started_at + lengths[run], has_failed: failed == run }
  })

  History(finished + [Run { started_at: last_start, finished_at: none }])
}

fn is_allowed_just(history: History, allowance: Duration) -> Bool {
  allowed_until = last_start + allowance
  stuck_runs(history, allowed_until).is_empty()
    and stuck_runs(history, allowed_until + 1ms)
      == [StuckRun { started_at: last_start, allowed_until }]
}

test "a run is stuck after twice the longest success, and ten minutes" {
  expect is_allowed_just(after_runs([20m, 20m, 3h, 20m, 20m, 20m, 20m], failed: 2), 40m)
  expect is_allowed_just(after_runs([1m, 1m, 3h, 1m, 1m, 1m, 1m], failed: 2), 10m)
}

test "a run is measured against the latest 50 successes" {
  expect is_allowed_just(after_runs([3h] + List.filled(49, 20m)), 6h)
  expect is_allowed_just(after_runs([3h] + List.filled(50, 20m)), 40m)
  expect is_allowed_just(after_runs([3h] + List.filled(50, 20m), failed: 9), 6h)
}

test "a run is never stuck if no earlier one has succeeded" {
  for history in [after_runs([]), after_runs([1m], failed: 0)] {
    expect stuck_runs(history, last_start + day * 9999).is_empty()
  }
}

type Minute = Int where 0 <= it <= 30

test "stuck runs agree with looking at each run by itself" (
  spans: List<(Minute, (Minute, Bool)?)>,
  minutes: u8,
) {
  now = Moment.epoch() + 1m * Int(minutes)
  history = History(spans.map(((start, ending)) => {
    started_at = Moment.epoch() + 1m * start
    finished_at = ending.map(((length, _)) => started_at + 1m * length)
    Run { started_at, finished_at, has_failed: ending is some((_, true)) }
  }))

  expected = history.runs.filter(run => {
    lasted = now - run.started_at
    earlier = history.runs
      .filter(other => other.started_at < run.started_at and not other.has_failed)
      .filter_map(other => other.duration())
    run.finished_at is none
      and lasted > 10m
      and not earlier.is_empty()
      and earlier.last_items(50).all(length => lasted > length * 2)
  })

  expect stuck_runs(history, now).map(run => run.started_at) == expected.map(run => run.started_at)
  series = stuck_spans(history, now)
  expect expected == history.runs.filter(run => {
    run.finished_at is none and series.any((first, last) => first <= run.started_at <= last)
  })
}

test "a run that still has time isn't in a span with the stuck runs around it" {
  lengths: List<Duration?> =
    [some(1m), none, none, some(day * 99), none] + List.filled(50, some(1m)) + [none]
  starts = List.filled_by(lengths.size, run => last_start + day * run)
  history = History(List.filled_by(lengths.size, run => {
    Run { started_at: starts[run], finished_at: lengths[run].map(length => starts[run] + length) }
  }))

  expect stuck_spans(history, last_start + day * 110)
      .entry_list()
      .map(span => (span.key, span.value))
    == [(starts[1], starts[2]), (starts[55], starts[55])]
}
