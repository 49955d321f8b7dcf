// Where a schedule and the runs disagree, as learning sees it. Each disagreement that counts is a
// fault. What a report shows is in account.stet.
import zone { Zone }
import ./ledger { all_slots, audit, find_extras, Extras, Slot }
import ./schedule { Schedule }
import ./stats { count_before }

// Learning compares for three purposes. An unscheduled run is a fault for them all, and the rest
// differs on purpose:
// - `fitting` chooses among patterns, so a pattern has to say if it leaves weekends out, and has to
//   account for a second run. An outage has one cause, so it counts for much less than its length.
// - `bursts` asks if extra runs were a real change. They may be on a weekend, or double a slot. And
//   a schedule that they've taken over shows as one long outage, so that counts in full.
// - `dating` decides from when a report judges the job, so it goes by the report's slots. A doubled
//   run was on time for this schedule, and a long outage says no more of another than a short one.
pub table Purpose | excuses_idle_weekends: Bool | counts_doubled: Bool | outages: OutageCost {
  fitting         | false                       | true                 | :each_doubling
  bursts          | false                       | true                 | :every_slot
  dating          | true                        | false                | :first_two
}

pub type OutageCost = each_doubling | every_slot | first_two

// Whether the slot that brings an outage to this length is a fault.
fn OutageCost.counts(self, length: Int) -> Bool {
  match self {
    :each_doubling => length.is_power_of_two()
    :every_slot => true
    :first_two => length <= 2
  }
}

// Each list is in order of time. Apart from `filled`, they have just the faults.
pub data Comparison {
  since: Moment,
  filled: List<Moment>,
  missed: List<Moment>,
  doubled: List<Moment>,
  unscheduled: List<Moment>,
  worst_outage: Int,  // the most that one outage has in `missed`
}

// Compares all of the schedule's slots, as of the last run. `finishes` are the leader's, if any.
pub fn Comparison.new(
  purpose: Purpose,
  schedule: Schedule,
  zone: Zone,
  finishes: [Moment],
  starts: [Moment],
) -> Comparison {
  last = starts[starts.size - 1]
  slots = if purpose.excuses_idle_weekends {
    audit(schedule, zone, finishes, starts, last)
  } else {
    all_slots(schedule, zone, finishes, starts, last, 0s)
  }

  Comparison.of_slots(purpose, schedule, slots, starts)
}

// Compares just these slots, and excuses none of them.
pub fn Comparison.of_slots(
  purpose: Purpose,
  schedule: Schedule,
  slots: [Slot],
  starts: [Moment],
) -> Comparison {
  var filled = List<Moment>(), missed = List<Moment>(), length = 0, cost = 0, worst_outage = 0
  for slot in slots {
    match slot.outcome {
      :filled(_) => {
        filled.push(slot.due)
        length = 0
        cost = 0
      }
      :missed => {
        length += 1
        if not purpose.outages.counts(length) { continue }
        missed.push(slot.due)
        cost += 1
        worst_outage = max(worst_outage, cost)
      }
      :pending => {}
    }
  }

  Extras { doubled, unscheduled } = find_extras(slots, starts, schedule)
  Comparison {
    since: schedule.since,
    filled,
    missed,
    doubled: if purpose.counts_doubled { doubled } else { [] },
    unscheduled,
    worst_outage,
  }
}

pub fn Comparison.faults(self) -> Int { @missed.size + @doubled.size + @unscheduled.size }

pub fn Comparison.faults_before(self, at: Moment) -> Int {
  count_before(@missed, at) + count_before(@doubled, at) + count_before(@unscheduled, at)
}
