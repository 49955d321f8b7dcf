// The kinds of schedule, and the slots in which each expects a run to start.
import json { Json }
import time { Date, TimeOfDay }
import zone { Zone }
import ./calendar { day, Weekday }
import ./state { Name }
import ./stats { gaps, median }

pub const min_period = 1m
pub const max_period = day * 366

pub type Period = time.Seconds where min_period <= it <= max_period, "must be 1 minute to 366 days"
pub type Delay = time.Seconds where 0s <= it <= day, "must be 0 to 86400"
pub type Tolerance = time.Seconds where 1s <= it <= day / 2, "must be 1 to 43200"
pub type Times = List<TimeOfDay> where 1 <= it.size <= 1440, "must have 1 to 1440 times"
pub type Days = List<Weekday> where 1 <= it.size <= 7, "must have 1 to 7 days"
pub type DaysBefore = Int where 0 <= it <= 27

// An interval counts elapsed time from any one of its slots, so it ignores clock changes.
pub data Interval { every_seconds: Period, anchor: Moment }
pub data TimesOfDay { times: Times }
pub data MonthEnd { days_before: DaysBefore = 0, time: TimeOfDay }
pub data LastWeekday { time: TimeOfDay }
pub data DayOfMonth { day: time.Day, time: TimeOfDay }
pub data AfterJob { job: Name, delay_seconds: Delay }

pub type Pattern =
  | interval(Interval)
  | times_of_day(TimesOfDay)
  | month_end(MonthEnd)
  | last_weekday(LastWeekday)
  | day_of_month(DayOfMonth)
  | after_job(AfterJob)

pub Pattern is Json { tag = :member("kind") }

// A schedule has its pattern's slots from `since` on, but only those that fall on one of `days`.
pub data Schedule { pattern: Pattern, days: Days, tolerance_seconds: Tolerance, since: Moment }
pub Schedule is Json

// Returns the job whose finishes the slots follow.
pub fn Pattern.leader(self) -> Name? {
  if self is :after_job(after) { after.job } else { none }
}

// Returns the least time between two slots, or for a follower, the usual time of late.
pub fn Pattern.spacing(self, finishes: [Moment]) -> Duration {
  match self {
    :interval(interval) => interval.every_seconds
    :times_of_day(daily) => {
      times =
        daily.times.map(time_of_day => Moment.from_ms(time_of_day.ms_since_midnight())).sorted()
      gaps(times + [times[0] + day]).min() else panic("there's at least one time")
    }
    :month_end(_) | :last_weekday(_) | :day_of_month(_) => day * 28
    :after_job(_) => if finishes.size < 2 {
      day
    } else {
      max(median(gaps(finishes.last_items(100))), min_period)
    }
  }
}

// Tight suits a punctual scheduler, and loose suits starts that wander, as on a busy queue.
pub type Slack = tight | loose

pub fn Slack.tolerance(self, spacing: Duration) -> Tolerance {
  require spacing >= min_period

  // No run can be on time for two slots that are `spacing` apart.
  claim result * 2 < spacing

  most = match self {
    :tight => (spacing / 12).clamp(1m, 15m)
    :loose => 2h
  }

  min(spacing / 4, most).round_down(1s)
}

// Returns the slots from `from` through `through`, in order. `finishes` are the leader's, if any.
pub fn Schedule.slots(
  self,
  zone: Zone,
  finishes: [Moment],
  from: Moment,
  through: Moment,
) -> List<Moment> {
  first = max(from, @since)
  var slots = @slots_around(zone, finishes, first, through)
  slots.retain(slot => first <= slot <= through)
  slots.sort()
  slots.dedup()
  slots
}

// Returns at least the slots in this span, in any order.
fn Schedule.slots_around(
  self,
  zone: Zone,
  finishes: [Moment],
  from: Moment,
  through: Moment,
) -> List<Moment> {
  match @pattern {
    :interval(interval) => on_days(zone, @days, interval.slots(from, through))
    :after_job(after) => on_days(zone, @days, finishes.map(finish => finish + after.delay_seconds))
    :times_of_day(_) | :month_end(_) | :last_weekday(_) | :day_of_month(_) =>
      @calendar_slots(zone, from, through)
  }
}

fn on_days(zone: Zone, days: [Weekday], take slots: List<Moment>) -> List<Moment> {
  if not calendar.every_day.all(weekday => days.has(weekday)) {
    slots.retain(slot => days.has(calendar.weekday_of(calendar.date_at(zone, slot))))
  }

  slots
}

fn Interval.slots(self, from: Moment, through: Moment) -> List<Moment> {
  var slots = List<Moment>(), slot = @anchor + (from - @anchor).round_up(@every_seconds)
  while slot <= through {
    slots.push(slot)
    slot += @every_seconds
  }

  slots
}

// A time that the clocks skip can be due on the next date. It's still its own date that has to be
// one of `days`, and this begins a day early to find it.
fn Schedule.calendar_slots(self, zone: Zone, from: Moment, through: Moment) -> List<Moment> {
  var slots = List<Moment>()
  for date in calendar.date_at(zone, from - day).through(calendar.date_at(zone, through)) {
    if not @days.has(calendar.weekday_of(date)) { continue }
    for time_of_day in @pattern.times_on(date) {
      slots.push(calendar.moment_on(zone, date, time_of_day))
    }
  }

  slots
}

fn Pattern.times_on(self, date: Date) -> List<TimeOfDay> {
  match self {
    :times_of_day(daily) => daily.times
    :month_end(end) if calendar.days_to_month_end(date) == end.days_before => [end.time]
    :last_weekday(last) if calendar.is_last_weekday_of_month(date) => [last.time]
    :day_of_month(monthly) if date.day == monthly.day => [monthly.time]
    else => []
  }
}
