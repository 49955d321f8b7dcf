// What the proofs about listing slots need.
part of schedule

// Whether `slots` has all that are due on this local date.
spec fn Schedule.has_slots_of(self, zone: Zone, date: Date, slots: [Moment]) -> Bool {
  every time_of_day: TimeOfDay {
    if @days.has(calendar.weekday_of(date)) and @pattern.names(date, time_of_day) {
      slots.has(calendar.moment_on(zone, date, time_of_day))
    }
  }
}

proof fn is_between_dates(from: Moment, date: Date, time_of_day: TimeOfDay, through: Moment) {
  claim if from <= date.at(time_of_day) <= through {
    time.date(from).day_number() <= date.day_number() <= time.date(through).day_number()
  }
}
