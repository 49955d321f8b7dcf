import ./acknowledged { Acknowledged }
import ./mark { first_stamp }
import ./scope { all_kinds }
import ./state { ReplacedPin, RunRow }

test "a deleted job's runs go in batches, and no other job's go with them" {
  var state = State.empty()
  for job in ["a", "ab"] {
    state.add_job(job, first_stamp)
    state.acknowledge(job, Acknowledged {}, all_kinds)
    for run in 0..5 { state.runs.insert((job, Moment.epoch(), "{run}"), RunRow {}) }
  }

  expect state.mark_deleted("a")
  expect not purge_some(edit state, "ab", 2)
  expect purge_some(edit state, "a", 2) and state.runs.size() == 8
  while purge_some(edit state, "a", 2) {}
  expect not state.jobs.has("a") and state.runs.size() == 5 and state.runs.count_under("ab") == 5
  expect state.acknowledged.all().keys() == ["ab"]
}

test "a deleted job's earlier pins go with it" {
  var state = State.empty()
  for job in ["a", "ab"] {
    state.add_job(job, first_stamp)
    for change in 0..5 {
      state.replaced_pins.insert((job, first_stamp + 1s * change), ReplacedPin { pin: none })
    }
  }

  expect state.mark_deleted("a")
  while purge_some(edit state, "a", 2) {}
  expect not state.jobs.has("a")
  expect state.replaced_pins.size() == 5 and state.replaced_pins.count_under("ab") == 5
}
