// All the jobs at one moment, and the schedule that each is held to.
import zone { Zone }
import ./account { account_of, Account }
import ./fit { min_repetitions }
import ./guesses { Leader }
import ./history { History }
import ./learn { learn, repetitions }
import ./schedule { Pattern, Schedule }

pub data Board { zone: Zone, histories: Map<Text, History>, pins: Map<Text, Schedule> }

pub type Verdict = pinned(Schedule) | learned(Schedule) | too_few_runs | irregular

pub fn Verdict.schedule(self) -> Schedule? {
  match self {
    :pinned(schedule) | :learned(schedule) => schedule
    :too_few_runs | :irregular => none
  }
}

pub fn Board.history(self, job: Str) -> read History {
  claim @histories.get(job) is some(history) and identical(result, history)

  @histories.get(job) else panic("a job is looked up only once it's known to exist")
}

// Returns the finishes that a pattern's slots follow, if it has a leader.
pub fn Board.leader_finishes(self, pattern: Pattern) -> [Moment] {
  claim if pattern is :after_job(after) { result == @histories[after.job].finishes }

  if pattern is :after_job(after) { @history(after.job).finishes } else { [] }
}

// Sets a job's runs against the schedule that it's held to. With no schedule there are no findings.
pub fn Board.account(self, job: Str, schedule: Schedule?, now: Moment) -> Account {
  held_to = schedule else return Account {}
  account_of(held_to, @zone, @leader_finishes(held_to.pattern), @history(job).starts, now)
}

fn Board.leaders_for(self, job: Str) -> List<Leader> {
  var leaders = List<Leader>()
  for other, history in @histories {
    if other != job {
      leaders.push(Leader { job: other, finishes: history.finishes })
    }
  }

  leaders
}

pub fn Board.verdict(self, job: Str) -> Verdict {
  // A pin is the job's schedule, whatever its history.
  claim if @pins.get(job) is some(pin) { result == :pinned(pin) } else { result is not :pinned(_) }

  // No schedule is claimed from too few repetitions.
  claim if result is :learned(schedule) {
    @history(job).starts.size >= 5
      and repetitions(schedule, @zone, @leader_finishes(schedule.pattern), @history(job).starts)
        >= 5
  }

  if @pins.get(job) is some(pin) { return :pinned(pin) }
  starts = @history(job).starts
  if starts.size < min_repetitions { return :too_few_runs }
  schedule = learn(@zone, starts, @leaders_for(job)) else return :irregular
  if repetitions(schedule, @zone, @leader_finishes(schedule.pattern), starts) < min_repetitions {
    return :too_few_runs
  }

  :learned(schedule)
}

// Returns the verdicts on these jobs, and on all that they follow.
pub fn Board.verdicts(self, jobs: [Text]) -> Map<Text, Verdict> {
  claim every job in jobs { result.has(job) }
  claim every job, verdict in result { verdict == @verdict(job) }

  var verdicts = Map<Text, Verdict>(), waiting = jobs.reversed()
  while waiting.pop() is some(job) {
    invariant every asked in jobs { verdicts.has(asked) or waiting.has(asked) }

    if verdicts.has(job) { continue }
    verdict = @verdict(job)
    if verdict.schedule()?.pattern.leader() is some(leader) { waiting.push(leader) }
    verdicts[job] = verdict
  }

  verdicts
}
