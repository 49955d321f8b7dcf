// Each test breaks a rule on purpose, so that it's noticed if the rule is weakened or removed.

fn is_allowed(before: State, change: fn(edit State)) -> Bool {
  var after = copy before, tx = saved_state.fake_tx("", Moment.epoch())
  change(edit after)
  saved_state.run_rules(before, after, edit tx)
  tx.broken_rule is none
}

fn may_finish(was: Moment?, finished_at: Moment?) -> Bool {
  key: RunKey = ("backup", Moment.epoch(), "1")
  var before = State {}
  before.runs.insert(key, RunRow { finished_at: was })
  is_allowed(before, state => state.runs.put(key, RunRow { finished_at }))
}

test "a run finishes once, and not before it starts" {
  started_at = Moment.epoch()
  expect may_finish(none, started_at)
  expect not may_finish(none, started_at - 1s)
  expect not may_finish(started_at, started_at + 1s) and not may_finish(started_at, none)
}
