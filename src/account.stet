// What a report says about a job's slots and runs. The claims here are in terms of the schedule and
// the pings alone, so they hold however the ledger matches them.
import zone { Zone }
import ./calendar { is_near_utc, is_weekend }
import ./ledger {
  are_in_order, audit, find_extras, is_idle_weekend, is_judged, is_on_time, totals_of, Slot, Totals,
}
import ./schedule { Schedule }

// Each list is in order of time.
pub data Account {
  slots: Totals = Totals { past: 0, filled: 0, missed: 0 },
  missed: List<Moment> = [],
  doubled: List<Moment> = [],
  unscheduled: List<Moment> = [],
}

spec fn are_two_on_time(starts: [Moment], due: Moment, tolerance: Duration) -> Bool {
  any i, one in starts {
    any j, other in starts {
      i != j and is_on_time(one, due, tolerance) and is_on_time(other, due, tolerance)
    }
  }
}

// Counts the runs since the schedule began, and any earlier that are on time for one of its slots.
pub spec fn judged_count(
  schedule: Schedule,
  zone: Zone,
  finishes: [Moment],
  starts: [Moment],
  now: Moment,
) -> Int {
  slots = audit(schedule, zone, finishes, starts, now)
  starts.count(start => is_judged(slots, schedule, start))
}

// `finishes` are the leader's, if the job has one.
pub fn account_of(
  schedule: Schedule,
  zone: Zone,
  finishes: [Moment],
  starts: [Moment],
  now: Moment,
) -> Account {
  require starts.is_sorted()
  spec tolerance = schedule.tolerance_seconds

  // The numbers agree with the lists, no slot is missed twice, and every run is counted once.
  claim result.slots == totals_of(audit(schedule, zone, finishes, starts, now))
  claim result.slots.missed == result.missed.size
  claim result.slots.past == result.slots.filled + result.slots.missed
  claim every j in 0..result.missed.size {
    every i in 0..j { result.missed[i] < result.missed[j] }
  }

  claim result.slots.filled + result.doubled.size + result.unscheduled.size
    == judged_count(schedule, zone, finishes, starts, now)

  // A missed slot is one of the schedule's whose time is up, and isn't on an idle weekend.
  claim every due in result.missed {
    schedule.is_due(zone, finishes, due)
      and now - due > tolerance
      and not is_idle_weekend(zone, starts, due)
  }

  // No false alarm: a run that was on time for a missed slot was on time for an earlier one too.
  claim every due in result.missed {
    every start in starts {
      if is_on_time(start, due, tolerance) {
        any earlier: Moment {
          earlier < due
            and schedule.is_due(zone, finishes, earlier)
            and is_on_time(start, earlier, tolerance)
        }
      }
    }
  }

  // No silent failure: a past slot that no run was on time for is missed, idle weekends apart.
  claim every due: Moment {
    if is_near_utc(zone)
        and schedule.is_due(zone, finishes, due)
        and now - due > tolerance
        and not is_idle_weekend(zone, starts, due)
        and not starts.any(start => is_on_time(start, due, tolerance)) {
      result.missed.has(due)
    }
  }

  // A doubled run shared a slot with another run.
  claim every start in result.doubled {
    any due: Moment {
      schedule.is_due(zone, finishes, due)
        and is_on_time(start, due, tolerance)
        and are_two_on_time(starts, due, tolerance)
    }
  }

  // The unscheduled runs are those since the schedule began that were on time for no slot.
  claim every start in result.unscheduled { starts.has(start) and schedule.since <= start }
  claim every start in starts {
    if is_near_utc(zone) and schedule.since <= start {
      result.unscheduled.has(start) == not any due: Moment {
        schedule.is_due(zone, finishes, due) and is_on_time(start, due, tolerance)
      }
    }
  }

  slots = audit(schedule, zone, finishes, starts, now)
  extras = find_extras(slots, starts, schedule)
  Account {
    slots: totals_of(slots),
    missed: missed_in(slots),
    doubled: extras.doubled,
    unscheduled: extras.unscheduled,
  }
}

fn missed_in(slots: [Slot]) -> List<Moment> {
  claim result.size == slots.count(slot => slot.outcome is :missed)
  claim every due in result {
    slots.any(slot => slot.outcome is :missed and slot.due == due)
  }

  claim every slot in slots {
    if slot.outcome is :missed { result.has(slot.due) }
  }

  claim if are_in_order(slots) {
    every j in 0..result.size {
      every i in 0..j { result[i] < result[j] }
    }
  }

  slots.filter(slot => slot.outcome is :missed).map(slot => slot.due)
}
