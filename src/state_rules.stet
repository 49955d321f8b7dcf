// The rules that every change to the stored data follows.
part of state

pub State is saved_state.Stored {
  fn rules(before: State, after: State, edit tx: Tx) {
    // A new table doesn't compile until it's named here, as a reminder to give it its rules.
    State { jobs: _, runs: _, replaced_pins: _, acknowledged: _, last_stamp: _ } = after

    kept_pings = tx.keeps_rule(
      "a ping is never rewritten, and goes only with its job",
      keeps_pings(before, after),
    )
    proved require kept_pings

    kept_order =
      tx.keeps_rule("no run finishes before it starts", finishes_after_starts(before, after))
    proved require kept_order

    kept_stamps =
      tx.keeps_rule("a failure is stamped later than all before it", stamps_failures(before, after))
    proved require kept_stamps

    kept_past = tx.keeps_rule(
      "only what has arrived is acknowledged, until its job goes",
      acknowledges_only_past(before, after),
    )
    proved require kept_past

    kept_rest =
      tx.keeps_rule("acknowledging changes no ping or pin", acknowledges_alone(before, after))
    proved require kept_rest

    kept_jobs = tx.keeps_rule("every run has its job", keeps_jobs_of_runs(before, after))
    proved require kept_jobs

    kept_final = tx.keeps_rule(
      "a deleted job takes no pings, and doesn't come back",
      keeps_deletions(before, after),
    )
    proved require kept_final

    kept_pins = tx.keeps_rule("a ping never changes a pin", pings_leave_pins(before, after))
    proved require kept_pins

    kept_apart =
      tx.keeps_rule("a change to one job leaves the others alone", changes_one_job(before, after))
    proved require kept_apart

    have_leaders = keeps_leaders(before, after)
    tx.guard_rule("a pin only follows a job that exists", have_leaders)
    if not tx.skips_proof {
      proved require if before.has_all_leaders() { after.has_all_leaders() and have_leaders }
    }
  }
}

fn keeps_pings(before: State, after: State) -> Bool {
  after.runs.all_changes(before.runs, (key, old_row, new_row) => {
    was = old_row else return true
    row = new_row else return before.jobs.get(key.0)?.is_deleted == true
    was.finished_at is none or was == row
  })
}

fn finishes_after_starts(before: State, after: State) -> Bool {
  after.runs.all_changes(before.runs, (key, _, row) => {
    finished_at = row?.finished_at else return true
    key.1 <= finished_at
  })
}

// So no list that was read before a failure arrived has a mark that covers it.
fn stamps_failures(before: State, after: State) -> Bool {
  before.last_stamp <= after.last_stamp and after.runs.all_changes(before.runs, (_, _, new_row) => {
    row = new_row else return true
    not row.has_failed() or before.last_stamp < row.finish_stamp <= after.last_stamp
  })
}

// So a failure that arrives later isn't covered by an acknowledgement that's already stored.
fn acknowledges_only_past(before: State, after: State) -> Bool {
  after.acknowledged.all_changes(before.acknowledged, (job, was, row) => {
    stamp = row?.stamp else return not after.jobs.has(job)
    after.has_job(job) and (stamp <= before.last_stamp or stamp == (was?.stamp else first_stamp))
  })
}

fn acknowledges_alone(before: State, after: State) -> Bool {
  after.acknowledged.all_changes(before.acknowledged, (_, _, row) => row is none)
    or (after.runs.all_changes(before.runs, (_, _, _) => false)
      and after.jobs.all_changes(before.jobs, (_, _, _) => false))
}

fn keeps_jobs_of_runs(before: State, after: State) -> Bool {
  after.runs.all_changes(before.runs, (key, _, row) => row is none or after.jobs.has(key.0))
    and after.jobs.all_changes(before.jobs, (name, _, job) => {
      job is not none or after.runs.count_under(name) == 0
    })
}

// A deleted job is hidden while its runs are removed, so a ping for it would be lost, and
// bringing it back would show a history with holes.
fn keeps_deletions(before: State, after: State) -> Bool {
  after.runs.all_changes(before.runs, (key, _, row) => row is none or after.has_job(key.0))
    and after.jobs.all_changes(before.jobs, (_, was, job) => {
      was?.is_deleted != true or job?.is_deleted != false
    })
}

fn pings_leave_pins(before: State, after: State) -> Bool {
  after.runs.all_changes(before.runs, (_, _, _) => false)
    or after.jobs.all_changes(before.jobs, (_, was, job) => was?.pin == job?.pin)
}

fn changes_one_job(before: State, after: State) -> Bool {
  after.jobs.all_changes(before.jobs, (name, _, _) => {
    after.jobs.all_changes(before.jobs, (other, _, _) => other == name)
  })
}

fn keeps_leaders(before: State, after: State) -> Bool {
  after.jobs.all_changes(before.jobs, (name, _, job) => {
    if not after.has_job(name) { return not after.is_pinned_leader(name) }
    after.has_job(job?.pin?.pattern.leader() else return true)
  })
}

spec fn State.has_all_leaders(self) -> Bool {
  every name: Text {
    if @has_job(name) and @jobs.row(name)?.pin?.pattern.leader() is some(leader) {
      @has_job(leader)
    }
  }
}

pub proof fn new_state_has_all_leaders() { claim State {}.has_all_leaders() }
