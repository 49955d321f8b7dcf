import ./state { Job, RunRow }

test "a deleted job's runs go in batches, and no other job's go with them" {
  var state = State {}
  for job in ["a", "ab"] {
    state.jobs.insert(job, Job { is_deleted: job == "a" })
    for run in 0..5 { state.runs.insert((job, Moment.epoch(), "{run}"), RunRow {}) }
  }

  expect not purge_some(edit state, "ab", 2)
  expect purge_some(edit state, "a", 2) and state.runs.size() == 8
  while purge_some(edit state, "a", 2) {}
  expect not state.jobs.has("a") and state.runs.size() == 5 and state.runs.count_under("ab") == 5
}
