// The stored failures that haven't been acknowledged.
import ./mark { first_stamp }
import ./state { RunKey, State }

// Whether the run has an exit code above 0, which arrived after the latest list that was
// acknowledged for its job.
pub spec fn is_open_failure(state: State, key: RunKey) -> Bool {
  state.runs.row(key) is some(row)
    and row.exit is some(1..=255)
    and row.finish_stamp > (state.acknowledged.row(key.0)?.stamp else first_stamp)
}

// Returns the starts of the job's failures that haven't been acknowledged.
pub fn open_failures(state: State, job: Str) -> List<Moment> {
  claim every key: RunKey {
    if key.0 == job and is_open_failure(state, key) { result.has(key.1) }
  }

  claim every start in result {
    any key: RunKey {
      key.0 == job and key.1 == start and is_open_failure(state, key)
    }
  }

  acknowledged = state.acknowledged_of(job).stamp
  var starts = List<Moment>()
  for stored in state.runs.all().under(job) {
    invariant every key: RunKey {
      if key.0 == job and is_open_failure(state, key) {
        _rest.rows_left().get(key) == state.runs.row(key) or starts.has(key.1)
      }
    }

    row = stored.value()
    if row.has_failed() and row.finish_stamp > acknowledged { starts.push(stored.key().1) }
  }

  starts
}
