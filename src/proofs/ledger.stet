// What the proof that the runs add up needs.
part of ledger

// The first `count` slots have taken as many runs as are filled among them.
proof fn taken_runs_add_up(slots: [Slot], starts: [Moment], schedule: Schedule, count: Int) {
  require fill_one_each(slots, starts, schedule), 0 <= count <= slots.size
  decreases count
  claim slots[..count].count(slot => slot.outcome is :filled(_))
    == range_list(0, starts.size).count(run => is_taken(slots, count, run))

  if count == 0 { return }
  taken_runs_add_up(slots, starts, schedule, count - 1)
  runs = range_list(0, starts.size)
  if slots[count - 1].outcome is :filled(last) {
    count_differs_at(
      runs,
      last,
      run => is_taken(slots, count, run),
      run => is_taken(slots, count - 1, run),
    )
  }
}

proof fn first_roles_add_up(slots: [Slot], starts: [Moment], schedule: Schedule, count: Int) {
  require fill_one_each(slots, starts, schedule), 0 <= count <= starts.size
  decreases count
  claim range_list(0, count).count(run => is_taken(slots, slots.size, run))
      + starts_as(:doubled, slots, starts, schedule, count).size
      + starts_as(:unscheduled, slots, starts, schedule, count).size
    == starts[..count].count(start => is_judged(slots, schedule, start))

  if count > 0 { first_roles_add_up(slots, starts, schedule, count - 1) }
}

proof fn roles_add_up(slots: [Slot], starts: [Moment], schedule: Schedule) {
  require fill_one_each(slots, starts, schedule)
  claim slots.count(slot => slot.outcome is :filled(_))
      + starts_as(:doubled, slots, starts, schedule, starts.size).size
      + starts_as(:unscheduled, slots, starts, schedule, starts.size).size
    == starts.count(start => is_judged(slots, schedule, start))

  taken_runs_add_up(slots, starts, schedule, slots.size)
  first_roles_add_up(slots, starts, schedule, starts.size)
}
