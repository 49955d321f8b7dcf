import ./history { Run }

fn direction_of(count: Int, seconds: fn(Int) -> Int, gap: Duration = day) -> Direction? {
  trend_of(History(List.filled_by(count, run => {
    started_at = Moment.epoch() + gap * run
    Run { started_at, finished_at: started_at + 1s * seconds(run) }
  })))?.direction
}

test "a trend takes ten finished runs" {
  expect direction_of(9, run => 60 * (run + 1)) is none
  expect direction_of(10, run => 60 * (run + 1)) == :slowing
}

test "a step and a slow creep are both noticed" {
  expect direction_of(30, run => if run < 27 { 100 } else { 130 }) == :slowing
  expect direction_of(30, run => if run < 27 { 130 } else { 100 }) == :speeding_up
  expect direction_of(100, run => 200 + run) == :slowing
  expect direction_of(720, run => 200 + run / 7, gap: 1h) == :slowing
}

test "two slow runs, a small change and the usual noise aren't a trend" {
  expect direction_of(30, run => if run < 28 { 100 } else { 900 }) == :steady
  expect direction_of(30, run => if run < 25 { 100 } else { 125 }) == :steady
  expect direction_of(30, run => if run < 25 { 0 } else { 1 }) == :steady
  expect direction_of(30, run => if run < 25 { 40 + 30 * (run % 5) } else { 160 }) == :steady
}

test "failed runs make no difference to a trend" (lengths: List<(u8, Bool)>) {
  runs = List.filled_by(lengths.size + 9, run => {
    (seconds, has_failed) = lengths.get(run) else (60, false)
    started_at = Moment.epoch() + day * run
    Run { started_at, finished_at: started_at + 1s * Int(seconds), has_failed }
  })

  expect trend_of(History(runs)) == trend_of(History(runs.filter(run => not run.has_failed)))
}
