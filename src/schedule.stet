// The kinds of schedule, and the slots in which each expects a run to start.
part proofs/schedule

import json { Json }
import time { Date, TimeOfDay }
import zone { Zone }
import ./calendar { day, Weekday }
import ./names { Name }
import ./stats { gaps, median }

pub const min_period = 1m
pub const max_period = day * 366

pub type Period = time.Seconds where min_period <= it <= max_period, "must be 1 minute to 366 days"
pub type Delay = time.Seconds where 0s <= it <= day, "must be 0 to 86400"
pub type Tolerance = time.Seconds where 1s <= it <= day / 2, "must be 1 to 43200"
pub type Times = List<TimeOfDay> where 1 <= it.size <= 1440, "must have 1 to 1440 times"
pub type Days = List<Weekday> where 1 <= it.size <= 7, "must have 1 to 7 days"
pub type DaysBefore = Int where 0 <= it <= 27

// An interval counts elapsed time from any one of its slots, so it ignores clock changes.
pub data Interval { every_seconds: Period, anchor: Moment }
pub data TimesOfDay { times: Times }
pub data MonthEnd { days_before: DaysBefore = 0, time: TimeOfDay }
pub data LastWeekday { time: TimeOfDay }
pub data DayOfMonth { day: time.Day, time: TimeOfDay }
pub data AfterJob { job: Name, delay_seconds: Delay }

pub type Pattern =
  | interval(Interval)
  | times_of_day(TimesOfDay)
  | month_end(MonthEnd)
  | last_weekday(LastWeekday)
  | day_of_month(DayOfMonth)
  | after_job(AfterJob)

pub Pattern is Json { tag = :member("kind") }

// A schedule has its pattern's slots from `since` on, but only those that fall on one of `days`.
pub data Schedule { pattern: Pattern, days: Days, tolerance_seconds: Tolerance, since: Moment }
pub Schedule is Json

// Returns the schedule with every slot that a run at `start`, or any later, could be on time for.
pub fn Schedule.reaching_back_to(self, start: Moment) -> Schedule {
  Schedule { ..self, since: start - @tolerance_seconds }
}

// Returns the job whose finishes the slots follow.
pub fn Pattern.leader(self) -> Name? {
  if self is :after_job(after) { after.job } else { none }
}

// Returns the least time between two slots, or for a follower, the usual time of late.
pub fn Pattern.spacing(self, finishes: [Moment]) -> Duration {
  match self {
    :interval(interval) => interval.every_seconds
    :times_of_day(daily) => {
      times =
        daily.times.map(time_of_day => Moment.from_ms(time_of_day.ms_since_midnight())).sorted()
      gaps(times + [times[0] + day]).min() else panic("there's at least one time")
    }
    :month_end(_) | :last_weekday(_) | :day_of_month(_) => day * 28
    :after_job(_) => if finishes.size < 2 {
      day
    } else {
      max(median(gaps(finishes.last_items(100))), min_period)
    }
  }
}

// Tight suits a punctual scheduler, and loose suits starts that wander, as on a busy queue.
pub type Slack = tight | loose

pub fn Slack.tolerance(self, spacing: Duration) -> Tolerance {
  require spacing >= min_period

  // No run can be on time for two slots that are `spacing` apart.
  claim result * 2 < spacing

  most = match self {
    :tight => (spacing / 12).clamp(1m, 15m)
    :loose => 2h
  }

  min(spacing / 4, most).round_down(1s)
}

// Whether the schedule has a slot at this moment. This is what a schedule means, and `slots` is
// proved to list just these. `finishes` are the leader's, if any.
pub spec fn Schedule.is_due(self, zone: Zone, finishes: [Moment], at: Moment) -> Bool {
  opaque
  @since <= at and @is_in_pattern(zone, finishes, at)
}

spec fn Schedule.is_in_pattern(self, zone: Zone, finishes: [Moment], at: Moment) -> Bool {
  match @pattern {
    :interval(interval) => interval.is_due(at) and is_on_days(zone, @days, at)
    :after_job(after) =>
      finishes.any(finish => at == finish + after.delay_seconds) and is_on_days(zone, @days, at)
    else => @is_on_calendar(zone, at)
  }
}

spec fn Interval.is_due(self, at: Moment) -> Bool {
  (at.micros() - @anchor.micros()) % @every_seconds.micros() == 0
}

spec fn is_on_days(zone: Zone, days: [Weekday], at: Moment) -> Bool {
  days.has(calendar.weekday_of(zone.to_local(at).date))
}

spec fn Schedule.is_on_calendar(self, zone: Zone, at: Moment) -> Bool {
  any date: Date {
    any time_of_day: TimeOfDay {
      @days.has(calendar.weekday_of(date))
        and @pattern.names(date, time_of_day)
        and calendar.moment_on(zone, date, time_of_day) == at
    }
  }
}

// Whether the pattern asks for a run at this local date and time.
spec fn Pattern.names(self, date: Date, time_of_day: TimeOfDay) -> Bool {
  match self {
    :times_of_day(daily) => daily.times.has(time_of_day)
    :month_end(end) => time_of_day == end.time
      and date.day + end.days_before == time.days_in_month(date.year, date.month)
    :last_weekday(last) => time_of_day == last.time and calendar.is_last_weekday_of_month(date)
    :day_of_month(monthly) => time_of_day == monthly.time and date.day == monthly.day
    :interval(_) | :after_job(_) => false
  }
}

// Returns the slots from `from` through `through`, in order. `finishes` are the leader's, if any.
pub fn Schedule.slots(
  self,
  zone: Zone,
  finishes: [Moment],
  from: Moment,
  through: Moment,
) -> List<Moment> {
  // No slot is listed twice, none is made up, and none is left out.
  claim every j in 0..result.size {
    every i in 0..j { result[i] < result[j] }
  }

  claim every slot in result { from <= slot <= through and @is_due(zone, finishes, slot) }
  claim if calendar.is_near_utc(zone) {
    every at: Moment {
      if from <= at <= through and @is_due(zone, finishes, at) { result.has(at) }
    }
  }

  first = max(from, @since)
  var slots = @slots_around(zone, finishes, first, through)
  slots.retain(slot => first <= slot <= through)
  slots.sort()
  slots.dedup()
  slots
}

// Returns at least the slots in this span, in any order.
fn Schedule.slots_around(
  self,
  zone: Zone,
  finishes: [Moment],
  from: Moment,
  through: Moment,
) -> List<Moment> {
  claim every slot in result { @is_in_pattern(zone, finishes, slot) }
  claim if calendar.is_near_utc(zone) {
    every at: Moment {
      if from <= at <= through and @is_in_pattern(zone, finishes, at) { result.has(at) }
    }
  }

  match @pattern {
    :interval(interval) => on_days(zone, @days, interval.slots(from, through))
    :after_job(after) => on_days(zone, @days, finishes.map(finish => finish + after.delay_seconds))
    :times_of_day(_) | :month_end(_) | :last_weekday(_) | :day_of_month(_) =>
      @calendar_slots(zone, from, through)
  }
}

fn on_days(zone: Zone, days: [Weekday], take slots: List<Moment>) -> List<Moment> {
  claim every at: Moment {
    result.has(at) == ((old slots).has(at) and is_on_days(zone, days, at))
  }

  if not calendar.every_day.all(weekday => days.has(weekday)) {
    slots.retain(slot => days.has(calendar.weekday_of(calendar.date_at(zone, slot))))
  }

  slots
}

fn Interval.slots(self, from: Moment, through: Moment) -> List<Moment> {
  claim every slot in result { @is_due(slot) }
  claim every at: Moment {
    if from <= at <= through and @is_due(at) { result.has(at) }
  }

  var slots = List<Moment>(), slot = @anchor + (from - @anchor).round_up(@every_seconds)
  while slot <= through {
    // Arithmetic on moments stops at the last one, and a loop through that would never end.
    invariant if through.micros() < 1 << 59 {
      (slot > through or @is_due(slot)) and every listed in slots { @is_due(listed) }
    }

    invariant if through.micros() < 1 << 59 {
      every at: Moment {
        if from <= at < slot and at <= through and @is_due(at) { slots.has(at) }
      }
    }

    slots.push(slot)
    slot += @every_seconds
  }

  slots
}

// A time that the clocks skip can be due on the next date, but it's still its own date that has to
// be one of `days`.
fn Schedule.calendar_slots(self, zone: Zone, from: Moment, through: Moment) -> List<Moment> {
  claim every slot in result { @is_on_calendar(zone, slot) }
  claim if calendar.is_near_utc(zone) {
    every at: Moment {
      if from <= at <= through and @is_on_calendar(zone, at) { result.has(at) }
    }
  }

  // A local date is within a day of the one in UTC.
  dates = time.date(from - day).through(time.date(through + day))
  var slots = List<Moment>()
  for done, date in dates {
    invariant every i in 0..done { @has_slots_of(zone, dates[i], slots) }

    if not @days.has(calendar.weekday_of(date)) { continue }
    times = @pattern.times_on(date)
    for listed, time_of_day in times {
      invariant every i in 0..done { @has_slots_of(zone, dates[i], slots) }
      invariant every i in 0..listed { slots.has(calendar.moment_on(zone, date, times[i])) }

      slots.push(calendar.moment_on(zone, date, time_of_day))
    }
  }

  prove every date: Date {
    every time_of_day: TimeOfDay {
      if from - day <= date.at(time_of_day) <= through + day { dates.has(date) }
    }
  } by {
    // A time that's between two moments is on a date that's between theirs.
    is_between_dates(from - day, date, time_of_day, through + day)
  }

  slots
}

fn Pattern.times_on(self, date: Date) -> List<TimeOfDay> {
  claim every time_of_day: TimeOfDay { result.has(time_of_day) == @names(date, time_of_day) }

  match self {
    :times_of_day(daily) => daily.times
    :month_end(end) if calendar.days_to_month_end(date) == end.days_before => [end.time]
    :last_weekday(last) if calendar.is_last_weekday_of_month(date) => [last.time]
    :day_of_month(monthly) if date.day == monthly.day => [monthly.time]
    else => []
  }
}
