// All the jobs at one moment, and the schedule that each is held to.
import zone { Zone }
import ./history { History }
import ./schedule { Pattern, Schedule }

pub data Board { zone: Zone, histories: Map<Text, History>, pins: Map<Text, Schedule> }

pub type Verdict = pinned(Schedule) | unknown

pub fn Verdict.schedule(self) -> Schedule? {
  match self {
    :pinned(schedule) => schedule
    :unknown => none
  }
}

pub fn Board.history(self, job: Str) -> read History {
  @histories.get(job) else panic("a job is looked up only once it's known to exist")
}

// Returns the finishes that a pattern's slots follow, if it has a leader.
pub fn Board.leader_finishes(self, pattern: Pattern) -> [Moment] {
  if pattern is :after_job(after) { @history(after.job).finishes } else { [] }
}

pub fn Board.verdict(self, job: Str) -> Verdict {
  // A pin is the job's schedule, whatever its history.
  claim if @pins.get(job) is some(pin) { result == :pinned(pin) }

  if @pins.get(job) is some(pin) { return :pinned(pin) }
  :unknown
}
