// Days and times as the clock on the developer's wall shows them.
import time { Date, TimeOfDay }
import zone { LocalTime, Zone }

pub const day = 24h

pub type Weekday = mon | tue | wed | thu | fri | sat | sun

pub const weekdays: List<Weekday> = [:mon, :tue, :wed, :thu, :fri]
pub const every_day: List<Weekday> = weekdays + [:sat, :sun]

pub fn date_at(zone: Zone, at: Moment) -> Date { zone.to_local(at).date }

pub fn weekday_of(date: Date) -> Weekday {
  claim Int(result) + 1 == date.weekday()

  Weekday.all[date.weekday() - 1]
}

pub fn is_weekend(zone: Zone, at: Moment) -> Bool {
  // The weekend is Saturday and Sunday on the zone's clocks.
  claim result == (weekday_of(zone.to_local(at).date) is :sat | :sun)

  date_at(zone, at).weekday() >= 6
}

pub fn days_to_month_end(date: Date) -> Int {
  claim date.day + result == time.days_in_month(date.year, date.month)

  time.days_in_month(date.year, date.month) - date.day
}

// Whether it's a Monday to Friday this many days after the date.
spec fn is_weekday_in(date: Date, days: Int) -> Bool { (date.weekday() - 1 + days) % 7 < 5 }

pub fn is_last_weekday_of_month(date: Date) -> Bool {
  // It's a Monday to Friday, and the month has no later one.
  claim result
    == (is_weekday_in(date, 0)
      and every ahead in 1..=days_to_month_end(date) { not is_weekday_in(date, ahead) })

  prove if date.weekday() <= 5 { is_weekday_in(date, 1) or is_weekday_in(date, 3) }
  match weekday_of(date) {
    :mon | :tue | :wed | :thu => days_to_month_end(date) == 0
    :fri => days_to_month_end(date) <= 2
    :sat | :sun => false
  }
}

// As in cron, a time that happens twice is due the first time, and one that the clocks skip is due
// when they jump.
pub fn moment_on(zone: Zone, date: Date, time_of_day: TimeOfDay) -> Moment {
  // If the clocks ever show this time, it's due when they first do.
  claim every at: Moment {
    if 0 < date.year < 9999 and zone.shows(at, LocalTime { date, time: time_of_day }) {
      result <= at and zone.shows(result, LocalTime { date, time: time_of_day })
    }
  }

  match zone.to_moment(LocalTime { date, time: time_of_day }) {
    :unique(at) | :ambiguous(at, _) => at
    :skipped(earlier, _) => zone.next_change(earlier) else panic("only a change skips a time")
  }
}

// Whether the zone's clocks are never more than a day from UTC, as is so of every real zone.
pub spec fn is_near_utc(zone: Zone) -> Bool {
  every date: Date {
    every time_of_day: TimeOfDay {
      (moment_on(zone, date, time_of_day) - date.at(time_of_day)).abs() <= day
    }
  }
}
