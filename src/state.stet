// The stored data, and the ways to edit it. Only pings, pins and acknowledgements are stored.
// Everything else is worked out from them when it's read.
part state_rules

import server/saved_state { Tx }
import server/store
import ./acknowledged { Acknowledged }
import ./mark { first_stamp, Stamp }
import ./schedule { Schedule }
import ./scope { Kind, Kinds }

// A run's job, start and id, so that a job's runs are stored in the order that they started.
pub type RunKey = (Text, Moment, Text)

pub type ExitCode = Int where 0 <= it <= 255, "must be 0 to 255"

pub data RunRow {
  finished_at: Moment? = none,
  exit: ExitCode? = none,
  start_stamp: Stamp = first_stamp,
  finish_stamp: Stamp = first_stamp,
}

pub fn RunRow.has_failed(self) -> Bool { @exit is some(code) and code > 0 }

pub data RunIndexes {
  id: store.Index<(Text, Text)>,            // by job and id
  unfinished: store.Index<(Text, Moment)>,  // by job and start
}

RunIndexes is store.Indexes<RunKey, RunRow> {
  fn add_keys(edit self, key: RunKey, row: RunRow) {
    @id.add((key.0, key.2))
    if row.finished_at is none { @unfinished.add((key.0, key.1)) }
  }
}

pub const max_jobs = 500
pub data Job { pin: Schedule? = none, is_deleted: Bool = false, stamp: Stamp = first_stamp }

// What a job's pin was until it was changed, so that a mark can be read by the schedule of its
// time.
pub data ReplacedPin { pin: Schedule? }

pub type State {
  pub readonly jobs: store.Table<Text, Job> = store.Table(),
  pub runs: store.Table<RunKey, RunRow, store.InMemory, RunIndexes> = store.Table(),
  pub replaced_pins: store.Table<(Text, Stamp), ReplacedPin> = store.Table(),
  pub readonly acknowledged: store.Table<Text, Acknowledged> = store.Table(),
  pub readonly last_stamp: Stamp = first_stamp,
}

pub State is store.Tables
pub const database = saved_state.Database<State>.new()
pub fn State.empty() -> State { State {} }

pub fn State.new_stamp(edit self, now: Moment) -> Stamp {
  claim result > old @last_stamp and result >= now
  claim identical(self, State { ..old self, last_stamp: result })

  stamp = max(now, @last_stamp + 1us)
  if stamp == @last_stamp { panic("the clock is thousands of years ahead") }
  @last_stamp = stamp
  stamp
}

pub fn State.has_job(self, name: Str) -> Bool { @jobs.get(name)?.is_deleted == false }

// Whether the job was there by this stamp, and isn't another that has taken its name since.
pub fn State.had_job(self, name: Str, stamp: Stamp) -> Bool {
  @jobs.get(name) is some(job) and not job.is_deleted and job.stamp <= stamp
}

pub fn State.is_pinned_leader(self, name: Str) -> Bool {
  @jobs.all()
    .values()
    .any(job => not job.is_deleted and job.pin?.pattern.leader() is some(leader) and leader == name)
}

// These four are the only ways to edit a job's row, and package.stet says which modules may call
// them. Each leaves every other job, and every run, as it was.
pub fn State.add_job(edit self, name: Text, stamp: Stamp) {
  claim @changes_only_job(old self, name)
  claim (old @jobs).row(name) is none and @jobs.row(name) == Job { stamp }

  @jobs.insert(name, Job { stamp })
}

// Returns false if there's no such job.
pub fn State.set_pin(edit self, name: Text, pin: Schedule?, now: Moment) -> Bool {
  claim @changes_only_job(old self, name)
  claim result == (old self).has_job(name)
  claim @jobs.row(name)
    == (old @jobs).row(name).map(job => if result { Job { ..job, pin } } else { job })

  if not @has_job(name) { return false }
  was = @jobs.get(name)?.pin
  if was != pin {
    stamp = @new_stamp(now)
    @replaced_pins.put((name, stamp), ReplacedPin { pin: was })
  }

  @jobs.update(name, job => { job.pin = pin })
}

// Returns false if there's no such job, not even one that's still being deleted.
pub fn State.mark_deleted(edit self, name: Text) -> Bool {
  claim @changes_only_job(old self, name)
  claim result == ((old @jobs).row(name) is not none) and not @has_job(name)

  @jobs.update(name, job => { job.is_deleted = true })
}

pub fn State.remove_job(edit self, name: Text) {
  claim @changes_only_job(old self, name) and @jobs.row(name) is none

  @jobs.remove(name)
  @acknowledged.remove(name)
}

spec fn State.changes_only_job(self, before: State, name: Text) -> Bool {
  identical(@runs, before.runs)
    and every other: Text { other == name or @jobs.row(other) == before.jobs.row(other) }
}

pub fn State.acknowledged_of(self, job: Str) -> Acknowledged {
  @acknowledged.get(job) else Acknowledged {}
}

pub fn State.acknowledge(edit self, job: Text, more: Acknowledged, kinds: Kinds) {
  require more.stamp <= @last_stamp
  spec was = (old self).acknowledged_of(job)
  claim every kind: Kind { @acknowledged_of(job).covers_all_of(was, kind) }
  claim every kind in kinds { @acknowledged_of(job).covers_all_of(more, kind) }
  claim every kind: Kind {
    kinds.has(kind) or was.covers_all_of(@acknowledged_of(job), kind)
  }

  claim @acknowledged.row(job)?.stamp
    == if kinds.has(:failed) { max(was.stamp, more.stamp) } else { was.stamp }
  claim @acknowledged.differs_only_at(old @acknowledged, job)
  claim identical(self, State { ..old self, acknowledged: @acknowledged })

  @acknowledged.put(job, @acknowledged_of(job).merged(more, kinds))
}
