// Sets a job's runs against the slots of its schedule.
part proofs/ledger

import zone { Zone }
import ./calendar { is_weekend }
import ./schedule { Schedule }

// A filled slot has the position of its run among the job's starts. A pending one isn't past yet.
pub type Outcome = filled(Size) | missed | pending

pub data Slot { due: Moment, outcome: Outcome }

pub spec fn is_on_time(start: Moment, due: Moment, tolerance: Duration) -> Bool {
  start - due <= tolerance and due - start <= tolerance
}

spec fn Slot.is_filled_by(self, run: Int) -> Bool { @outcome is :filled(taken) and taken == run }

pub spec fn are_in_order(slots: [Slot]) -> Bool {
  every j in 0..slots.size {
    every i in 0..j { slots[i].due < slots[j].due }
  }
}

// Whether one of the first `count` slots has this run.
spec fn is_taken(slots: [Slot], count: Int, run: Int) -> Bool {
  any i in 0..count {
    slots.get(i)?.outcome is some(:filled(taken)) and taken == run
  }
}

// Gives each slot the earliest run that's on time for it and that no earlier slot has taken.
pub fn settle(dues: [Moment], starts: [Moment], tolerance: Duration, now: Moment) -> List<Slot> {
  require dues.is_sorted(), starts.is_sorted()
  claim result.size == dues.size and every i, slot in result { slot.due == dues[i] }

  // A slot is filled by a run that was on time for it, and no run fills two.
  claim every slot in result {
    if slot.outcome is :filled(run) {
      run < starts.size and is_on_time(starts[run], slot.due, tolerance)
    }
  }

  claim every j in 0..result.size {
    every i in 0..j {
      if result[i].outcome is :filled(_) { result[i].outcome != result[j].outcome }
    }
  }

  // Every past slot is filled or missed, and no slot is missed while there's still time.
  claim every slot in result {
    if now - slot.due > tolerance {
      slot.outcome is not :pending
    } else {
      slot.outcome is not :missed
    }
  }

  // No false alarm: if a run was on time for a slot that isn't filled, an earlier slot has that
  // run.
  claim every j, slot in result {
    every run, start in starts {
      if slot.outcome is not :filled(_) and is_on_time(start, slot.due, tolerance) {
        is_taken(result, j, run)
      }
    }
  }

  var slots = List<Slot>(), next: Size = 0
  for at, due in dues {
    invariant every slot in slots {
      if slot.outcome is :filled(run) { run < next }
    }

    invariant every run in 0..next {
      is_taken(slots, at, run) or (at > 0 and dues[at - 1] - starts[run] > tolerance)
    }

    while next < starts.size and due - starts[next] > tolerance { next += 1 }
    if next < starts.size and starts[next] - due <= tolerance {
      slots.push(Slot { due, outcome: :filled(next) })
      next += 1
    } else {
      slots.push(Slot { due, outcome: if now - due > tolerance { :missed } else { :pending } })
    }
  }

  slots
}

// Whether this is on a weekend, and the job had never started on a weekend by then.
pub spec fn is_idle_weekend(zone: Zone, starts: [Moment], due: Moment) -> Bool {
  is_weekend(zone, due) and every start in starts { due < start or not is_weekend(zone, start) }
}

// Removes the unfilled weekend slots from before the job's first weekend run. They stay removed
// afterward, so that one run by hand on a Saturday doesn't turn every earlier weekend into misses.
fn without_idle_weekends(slots: [Slot], zone: Zone, starts: [Moment]) -> List<Slot> {
  proved require starts.is_sorted()

  // It excuses just those, so a job that has run on a weekend is held to every later one.
  claim result == slots.filter(
    slot => slot.outcome is :filled(_) or not is_idle_weekend(zone, starts, slot.due)
  )

  first = starts.first_where(start => is_weekend(zone, start))
  slots.filter(slot => {
    slot.outcome is :filled(_)
      or (first is some(start) and start <= slot.due)
      or not is_weekend(zone, slot.due)
  })
}

// The starts of the runs that fill no slot. A doubled one was on time for a slot that another
// filled.
pub data Extras { doubled: List<Moment> = [], unscheduled: List<Moment> = [] }

// A run from before the schedule began isn't judged, unless it's on time for a slot.
pub spec fn is_judged(slots: [Slot], schedule: Schedule, start: Moment) -> Bool {
  schedule.since <= start
    or slots.any(slot => is_on_time(start, slot.due, schedule.tolerance_seconds))
}

spec type Role = fills_slot | doubled | unscheduled | not_judged

spec fn role_of(slots: [Slot], starts: [Moment], schedule: Schedule, run: Int) -> Role {
  start = starts.get(run) else return :not_judged
  if slots.any(slot => slot.is_filled_by(run)) { return :fills_slot }
  if not is_judged(slots, schedule, start) { return :not_judged }
  is_near_slot = slots.any(slot => is_on_time(start, slot.due, schedule.tolerance_seconds))
  if is_near_slot { :doubled } else { :unscheduled }
}

// The starts of those of the first `count` runs that have this role.
spec fn starts_as(
  role: Role,
  slots: [Slot],
  starts: [Moment],
  schedule: Schedule,
  count: Int,
) -> [Moment] {
  opaque

  claim every start in result {
    any run in 0..count {
      starts.get(run) == start and role_of(slots, starts, schedule, run) == role
    } or role is :not_judged
  }

  claim every run, start in starts {
    if run < count and role_of(slots, starts, schedule, run) == role { result.has(start) }
  }

  range_list(0, count)
    .filter(run => role_of(slots, starts, schedule, run) == role)
    .map(run => starts.get(run) else Moment.epoch())
}

// Whether the filled slots each have a different run, and one that's judged.
spec fn fill_one_each(slots: [Slot], starts: [Moment], schedule: Schedule) -> Bool {
  every j, slot in slots {
    if slot.outcome is :filled(run) {
      run < starts.size and is_judged(slots, schedule, starts[run]) and not is_taken(slots, j, run)
    }
  }
}

pub fn find_extras(slots: [Slot], starts: [Moment], schedule: Schedule) -> Extras {
  claim if are_in_order(slots) {
    result.doubled == starts_as(:doubled, slots, starts, schedule, starts.size)
      and result.unscheduled == starts_as(:unscheduled, slots, starts, schedule, starts.size)
  }

  // Each run that's judged is exactly one of filling a slot, doubled and unscheduled.
  claim if are_in_order(slots) and fill_one_each(slots, starts, schedule) {
    slots.count(slot => slot.outcome is :filled(_)) + result.doubled.size + result.unscheduled.size
      == starts.count(start => is_judged(slots, schedule, start))
  } by {
    roles_add_up(slots, starts, schedule)
  }

  tolerance = schedule.tolerance_seconds
  var fills_slot = List.filled(starts.size, false)
  for done, slot in slots {
    invariant fills_slot.size == starts.size
      and every run in 0..starts.size { fills_slot[run] == is_taken(slots, done, run) }

    if slot.outcome is :filled(run) { fills_slot[run] = true }
  }

  var extras = Extras {}
  for run, start in starts {
    invariant if are_in_order(slots) {
      extras.doubled == starts_as(:doubled, slots, starts, schedule, run)
        and extras.unscheduled == starts_as(:unscheduled, slots, starts, schedule, run)
    }

    if fills_slot[run] { continue }
    nearest = slots.partition_point(slot => start - slot.due > tolerance)
    if slots.get(nearest) is some(slot) and slot.due - start <= tolerance {
      extras.doubled.push(start)
    } else if schedule.since <= start {
      extras.unscheduled.push(start)
    }
  }

  extras
}

// Returns every slot that's expected of the job, as far as any that a run could have filled by now,
// and then `ahead` further. `finishes` are its leader's, if it has one.
pub fn audit(
  schedule: Schedule,
  zone: Zone,
  finishes: [Moment],
  starts: [Moment],
  now: Moment,
  ahead: Duration = 0s,
) -> List<Slot> {
  require starts.is_sorted()

  // These are the schedule's slots, each once. Only an unfilled one on an idle weekend is left out.
  claim are_in_order(result)
  claim every slot in result {
    schedule.is_due(zone, finishes, slot.due)
      and (slot.outcome is :filled(_) or not is_idle_weekend(zone, starts, slot.due))
  }

  claim if calendar.is_near_utc(zone) and ahead >= 0s {
    every due: Moment {
      if schedule.is_due(zone, finishes, due)
          and due <= now + ahead
          and not is_idle_weekend(zone, starts, due) {
        result.any(slot => slot.due == due)
      }
    }
  }

  // A slot is filled by a run that was on time for it, and no run fills two.
  claim every slot in result {
    if slot.outcome is :filled(run) {
      run < starts.size and is_on_time(starts[run], slot.due, schedule.tolerance_seconds)
    }
  }

  claim every a in result {
    every b in result {
      if a.outcome is :filled(_) and a.outcome == b.outcome { a.due == b.due }
    }
  }

  // No false alarm: if a run was on time for a slot that isn't filled, an earlier slot has that
  // run.
  claim every slot in result {
    every run, start in starts {
      if slot.outcome is not :filled(_)
          and is_on_time(start, slot.due, schedule.tolerance_seconds) {
        result.any(earlier => earlier.due < slot.due and earlier.is_filled_by(run))
      }
    }
  }

  // No run is overlooked: if it was on time for a slot and fills none, another run fills that slot.
  claim if calendar.is_near_utc(zone) and ahead >= 0s {
    every run, start in starts {
      every due: Moment {
        if schedule.is_due(zone, finishes, due)
            and is_on_time(start, due, schedule.tolerance_seconds) {
          result.any(slot => slot.is_filled_by(run))
            or result.any(slot => slot.due == due and slot.outcome is :filled(_))
        }
      }
    }
  }

  // Every past slot is filled or missed, and no slot is missed while there's still time.
  claim every slot in result {
    if now - slot.due > schedule.tolerance_seconds {
      slot.outcome is not :pending
    } else {
      slot.outcome is not :missed
    }
  }

  // A job that has only run on weekdays is never missing on a weekend.
  claim if starts.all(start => not is_weekend(zone, start)) {
    every slot in result {
      if is_weekend(zone, slot.due) { slot.outcome is not :missed }
    }
  }

  slots = all_slots(schedule, zone, finishes, starts, now, ahead)

  // The slots reach as far as any that a run was on time for.
  prove if calendar.is_near_utc(zone) and ahead >= 0s {
    every start in starts {
      every due: Moment {
        if schedule.is_due(zone, finishes, due)
            and is_on_time(start, due, schedule.tolerance_seconds) {
          slots.any(slot => slot.due == due)
        }
      }
    }
  }

  without_idle_weekends(slots, zone, starts)
}

// Like `audit`, but with idle weekends left in, so it's not for finding what was missed.
pub fn all_slots(
  schedule: Schedule,
  zone: Zone,
  finishes: [Moment],
  starts: [Moment],
  now: Moment,
  ahead: Duration,
) -> List<Slot> {
  tolerance = schedule.tolerance_seconds
  through = max(now, starts.last() else now) + tolerance + ahead
  settle(schedule.slots(zone, finishes, schedule.since, through), starts, tolerance, now)
}

// `past` counts the slots that are settled, which are those that are filled or whose time is up.
pub data Totals { past: Int, filled: Int, missed: Int }

pub fn totals_of(slots: [Slot]) -> Totals {
  claim result.past == slots.count(slot => slot.outcome is not :pending)
  claim result.filled == slots.count(slot => slot.outcome is :filled(_))
  claim result.missed == slots.count(slot => slot.outcome is :missed)
  claim result.past == result.filled + result.missed

  var filled = 0, missed = 0
  for slot in slots {
    match slot.outcome {
      :filled(_) => filled += 1
      :missed => missed += 1
      :pending => {}
    }
  }

  Totals { past: filled + missed, filled, missed }
}
