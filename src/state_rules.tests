// Each test breaks a rule on purpose, so that it's noticed if the rule is weakened or removed.
import time
import ./schedule
import ./scope { all_kinds }

// Returns the name of the first rule that the change breaks.
fn rule_broken(before: State, change: fn(edit State)) -> Text? {
  var after = copy before, tx = saved_state.fake_tx("", Moment.epoch())
  change(edit after)
  saved_state.run_rules(before, after, edit tx)
  tx.broken_rule.map(broken => "{broken.text()}")
}

fn is_allowed(before: State, change: fn(edit State)) -> Bool { rule_broken(before, change) is none }

const key: RunKey = ("backup", Moment.epoch(), "1")

fn with_run(finished_at: Moment?) -> State {
  var state = State {}
  state.jobs.insert("backup", Job {})
  state.runs.insert(key, RunRow { finished_at })
  state
}

fn may_finish(was: Moment?, finished_at: Moment?) -> Bool {
  is_allowed(with_run(was), state => state.runs.put(key, RunRow { finished_at }))
}

test "a run finishes once, and not before it starts" {
  started_at = Moment.epoch()
  expect may_finish(none, started_at)
  expect not may_finish(none, started_at - 1s)
  expect not may_finish(started_at, started_at + 1s) and not may_finish(started_at, none)
}

test "a finished run's exit code never changes" {
  var state = with_run(none)
  finished = RunRow { finished_at: key.1, exit: each(none, some(0), some(3)) }
  state.runs.put(key, finished)
  exit: ExitCode? = each(none, some(0), some(3))
  expect is_allowed(state, after => after.runs.put(key, RunRow { ..finished, exit }))
    == (exit == finished.exit)
}

test "a failure is stamped later than all before it" {
  var state = with_run(none)
  earlier = state.new_stamp(key.1 + 1h)
  shift = each(-1us, 0us, 1us, 2us)
  expect (shift == 1us) == is_allowed(state, after => {
    _ = after.new_stamp(key.1)  // The clock has been set back.
    after.runs.put(key, RunRow { finished_at: key.1, exit: 1, finish_stamp: earlier + shift })
  })

  expect not is_allowed(state, after => after.last_stamp = earlier - 1us)
}

test "every run has its job" {
  expect rule_broken(State {}, state => state.runs.insert(key, RunRow {}))
    == "every run has its job"
  expect not is_allowed(with_run(none), state => state.jobs.remove("backup"))
}

test "a ping never changes a pin" {
  var pinned = with_run(none)
  pin = Schedule {
    pattern: :day_of_month(schedule.DayOfMonth { day: 1, time: time.time_of_day(key.1) }),
    days: [:mon],
    tolerance_seconds: 1m,
    since: key.1,
  }

  pinned.jobs.put("backup", Job { pin })
  expect is_allowed(pinned, state => state.jobs.put("backup", Job {}))
  expect not is_allowed(pinned, state => {
    state.runs.put(key, RunRow { finished_at: key.1 })
    state.jobs.put("backup", Job {})
  })
}

test "a run goes only once its job has been deleted" {
  var state = with_run(none)
  expect not is_allowed(state, after => after.runs.remove(key))
  state.jobs.put("backup", Job { is_deleted: true })
  expect is_allowed(state, after => after.runs.remove(key))
}

test "a pin only follows a job that exists" {
  pattern: schedule.Pattern = :after_job(schedule.AfterJob { job: "backup", delay_seconds: 0s })
  follower = Job { pin: Schedule { pattern, days: [:mon], tolerance_seconds: 1m, since: key.1 } }
  expect not is_allowed(State {}, after => after.jobs.put("upload", follower))

  var state = with_run(none)
  expect is_allowed(state, after => after.jobs.put("upload", follower))
  state.jobs.put("upload", follower)
  expect not is_allowed(state, after => after.jobs.put("backup", Job { is_deleted: true }))
}

test "a change to one job leaves the others alone" {
  var state = with_run(none)
  state.add_job("upload", first_stamp)
  pattern: schedule.Pattern = :interval(schedule.Interval { every_seconds: 1h, anchor: key.1 })
  pin = Schedule { pattern, days: [:mon], tolerance_seconds: 1m, since: key.1 }
  expect state.set_pin("upload", pin, key.1)

  expect is_allowed(state, after => _ = after.set_pin("backup", pin, key.1))
  expect is_allowed(state, after => _ = after.mark_deleted("backup"))
  deletes = each(true, false)
  expect not is_allowed(state, after => {
    _ = if deletes { after.mark_deleted("backup") } else { after.set_pin("backup", pin, key.1) }
    _ = after.set_pin("upload", none, key.1)
  })
}

test "a deleted job takes no pings, and doesn't come back" {
  var state = with_run(none)
  later: RunKey = ("backup", key.1 + 1h, "2")
  expect is_allowed(state, after => after.runs.insert(later, RunRow {}))
  expect state.mark_deleted("backup")
  expect not is_allowed(state, after => after.runs.insert(later, RunRow {}))
  expect not is_allowed(state, after => after.runs.put(key, RunRow { finished_at: key.1 }))
  expect not is_allowed(state, after => after.jobs.put("backup", Job {}))
}

test "only what has arrived is acknowledged, until its job goes" {
  var state = State {}
  stamp = state.new_stamp(key.1)
  state.add_job("backup", stamp)
  expect is_allowed(state, after => after.acknowledge("backup", Acknowledged { stamp }, all_kinds))
  expect not is_allowed(
    state,
    after => after.acknowledge("other", Acknowledged { stamp }, all_kinds),
  )
  expect not is_allowed(state, after => after.acknowledged.put("backup", Acknowledged {
    stamp: stamp + 1us,
  }))

  state.acknowledge("backup", Acknowledged { stamp }, all_kinds)
  expect not is_allowed(state, after => after.acknowledged.remove("backup"))
  expect is_allowed(state, after => after.remove_job("backup"))
}

test "acknowledging changes no ping or pin" {
  pattern: schedule.Pattern = :interval(schedule.Interval { every_seconds: 1h, anchor: key.1 })
  pin = Schedule { pattern, days: [:mon], tolerance_seconds: 1m, since: key.1 }
  finishes = each(true, false)
  expect "acknowledging changes no ping or pin" == rule_broken(with_run(none), after => {
    after.acknowledge("backup", Acknowledged {}, all_kinds)
    if finishes {
      after.runs.put(key, RunRow { finished_at: key.1 })
    } else {
      _ = after.set_pin("backup", pin, key.1)
    }
  })
}
