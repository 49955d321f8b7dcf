// Reads the stored jobs onto a board. With no `as_of` that's as they are now, and with one it's as
// they were at that stamp, without the jobs that have been deleted since.
import zone { Zone }
import ./board { Board }
import ./history { History, Run }
import ./mark { Stamp }
import ./schedule { Schedule }
import ./state { Job, RunKey, RunRow, State }

pub fn board_of(state: State, zone: Zone, as_of: Stamp? = none) -> Board {
  // The present board has each job that isn't deleted, with that job's own pin and runs.
  claim identical(result.zone, zone)
  claim if as_of is none {
    every job: Text {
      result.histories.has(job) == state.has_job(job)
        and result.pins.get(job) == if state.has_job(job) { state.jobs.row(job)?.pin } else { none }
    }
  }

  claim every job, history in result.histories {
    is_permutation(history.runs, runs_of(state, job, as_of))
  }

  var histories = Map<Text, History>(), pins = Map<Text, Schedule>()
  for (job, stored) in state.jobs.all().to_list() {
    if stored.is_deleted or is_later(stored.stamp, as_of) { continue }
    if pin_of(state, job, stored, as_of) is some(pin) { pins[job] = pin }
    histories[job] = History(runs_of(state, job, as_of))
  }

  Board { zone, histories, pins }
}

fn is_later(stamp: Stamp, as_of: Stamp?) -> Bool { as_of is some(limit) and stamp > limit }

fn pin_of(state: State, job: Text, stored: Job, as_of: Stamp?) -> Schedule? {
  claim if as_of is none { result == stored.pin }

  stamp = as_of else return stored.pin
  replaced = state.replaced_pins.all().under(job).after((job, stamp)).limit(1).values()
  if replaced.first() is some(earlier) { earlier.pin } else { stored.pin }
}

fn runs_of(state: State, job: Str, as_of: Stamp?) -> List<Run> {
  // The present runs are just those that are stored.
  claim if as_of is none { result.size == state.runs.count_under(job) }
  claim every key: RunKey {
    if key.0 == job and state.runs.row(key) is some(row) and not is_later(row.start_stamp, as_of) {
      result.has(run_of(row, key.1, as_of))
    }
  }

  claim every run in result {
    any key: RunKey {
      key.0 == job and state.runs.row(key) is some(row) and run_of(row, key.1, as_of) == run
    }
  }

  var runs = List<Run>()
  for stored in state.runs.all().under(job) {
    invariant if as_of is none {
      runs.size + _rest.rows_left().size() == state.runs.count_under(job)
    }

    invariant every key: RunKey {
      if key.0 == job
          and state.runs.row(key) is some(row)
          and not is_later(row.start_stamp, as_of) {
        _rest.rows_left().get(key) == row or runs.has(run_of(row, key.1, as_of))
      }
    }

    row = stored.value()
    if not is_later(row.start_stamp, as_of) { runs.push(run_of(row, stored.key().1, as_of)) }
  }

  runs
}

fn run_of(row: RunRow, started_at: Moment, as_of: Stamp?) -> Run {
  claim result.started_at == started_at
  claim if as_of is none {
    result.finished_at == row.finished_at and result.has_failed == (row.exit is some(1..=255))
  }

  if is_later(row.finish_stamp, as_of) { return Run { started_at, finished_at: none } }
  Run { started_at, finished_at: row.finished_at, has_failed: row.has_failed() }
}
