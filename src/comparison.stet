// Where a schedule and the runs disagree, as learning sees it. Each disagreement that counts is a
// fault. What a report shows is in account.stet.
import zone { Zone }
import ./ledger { all_slots, audit, find_extras, Extras, Slot }
import ./schedule { Schedule }
import ./stats { count_before }

// Learning compares for three purposes. An unscheduled run is a fault for them all, and the rest
// differs on purpose:
// - `fitting` chooses among patterns, so a pattern has to say if it leaves weekends out, and has to
//   account for a second run. An outage has one cause, so it counts for much less than its length.
//   A very long one is also cut short, where `slots_in` of search.stet lists the slots.
// - `bursts` asks if extra runs were a real change. They may be on a weekend, or double a slot. And
//   a schedule that they've taken over shows as one long outage, so that counts in full.
// - `dating` decides from when a report judges the job, so it goes by the report's slots. A doubled
//   run was on time for this schedule, and a long outage says no more of another than a short one.
pub table Purpose | excuses_idle_weekends: Bool | counts_doubled: Bool | outages: OutageCost {
  fitting         | false                       | true                 | :each_doubling
  bursts          | false                       | true                 | :every_slot
  dating          | true                        | false                | :first_two
}

pub type OutageCost = each_doubling | every_slot | first_two

// Returns how many of an outage's first slots are faults.
fn OutageCost.of(self, length: Int) -> Int {
  match self {
    :each_doubling => length.bit_width()
    :every_slot => length
    :first_two => min(length, 2)
  }
}

// Each list is in order of time. `missed`, `doubled` and `unscheduled` have just the faults.
pub data Comparison {
  since: Moment,
  filled: List<Moment> = [],
  lateness: List<Duration> = [],  // of the run in each filled slot
  missed: List<Moment> = [],
  doubled: List<Moment> = [],
  unscheduled: List<Moment> = [],
  worst_outage: Int = 0,  // the most that one outage has in `missed`
}

// Compares all of the schedule's slots, as of the last run. `finishes` are the leader's, if any.
pub fn Comparison.new(
  purpose: Purpose,
  schedule: Schedule,
  zone: Zone,
  finishes: [Moment],
  starts: [Moment],
) -> Comparison {
  last = starts[starts.size - 1]
  slots = if purpose.excuses_idle_weekends {
    audit(schedule, zone, finishes, starts, last)
  } else {
    all_slots(schedule, zone, finishes, starts, last, 0s)
  }

  Comparison.of_slots(purpose, schedule, slots, starts)
}

// Compares just these slots, and excuses none of them.
pub fn Comparison.of_slots(
  purpose: Purpose,
  schedule: Schedule,
  slots: [Slot],
  starts: [Moment],
) -> Comparison {
  Extras { doubled, unscheduled } = find_extras(slots, starts, schedule)
  var comparison = Comparison { since: schedule.since, unscheduled }, unfilled_from = 0
  if purpose.counts_doubled { comparison.doubled = doubled }
  for at, slot in slots {
    :filled(run) = slot.outcome else continue
    if unfilled_from < at { comparison.add_outage(purpose, slots[unfilled_from..at]) }
    unfilled_from = at + 1
    comparison.filled.push(slot.due)
    comparison.lateness.push(starts[run] - slot.due)
  }

  comparison.add_outage(purpose, slots[unfilled_from..])
  comparison
}

// Any of `unfilled` that are still pending come after those that were missed.
fn Comparison.add_outage(edit self, purpose: Purpose, unfilled: [Slot]) {
  cost = purpose.outages.of(unfilled.partition_point(slot => slot.outcome is :missed))
  for slot in unfilled[..cost] { @missed.push(slot.due) }
  @worst_outage = max(@worst_outage, cost)
}

pub fn Comparison.faults(self) -> Int { @missed.size + @doubled.size + @unscheduled.size }

pub fn Comparison.faults_before(self, at: Moment) -> Int {
  count_before(@missed, at) + count_before(@doubled, at) + count_before(@unscheduled, at)
}
