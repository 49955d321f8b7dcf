type Minute = Int where 0 <= it <= 12

test "overlaps agree with a comparison of every pair" (spans: List<(Minute, Minute?)>) {
  history = History(spans.map(((start, length)) => {
    started_at = Moment.epoch() + 1m * start
    Run { started_at, finished_at: length.map(minutes => started_at + 1m * minutes) }
  }))

  var expected = List<Moment>()
  for position, run in history.runs {
    if history.runs[..position].any(
      earlier => earlier.finished_at is some(end) and end > run.started_at
    ) {
      expected.push(run.started_at)
    }
  }

  expect history.overlaps().map(overlap => overlap.started_at) == expected
  for overlap in history.overlaps() {
    expect history.runs.has(Run {
      started_at: overlap.earlier_started_at,
      finished_at: overlap.earlier_finished_at,
    })

    expect overlap.earlier_started_at <= overlap.started_at < overlap.earlier_finished_at
  }
}
