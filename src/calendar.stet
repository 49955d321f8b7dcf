// Days and times as the clock on the developer's wall shows them.
import time { Date, TimeOfDay }
import zone { LocalTime, Zone }

pub const day = 24h

pub type Weekday = mon | tue | wed | thu | fri | sat | sun

pub const weekdays: List<Weekday> = [:mon, :tue, :wed, :thu, :fri]
pub const every_day: List<Weekday> = weekdays + [:sat, :sun]

pub fn date_at(zone: Zone, at: Moment) -> Date { zone.to_local(at).date }

pub fn weekday_of(date: Date) -> Weekday { Weekday.all[date.weekday() - 1] }

pub fn is_weekend(zone: Zone, at: Moment) -> Bool { date_at(zone, at).weekday() >= 6 }

pub fn days_to_month_end(date: Date) -> Int { time.days_in_month(date.year, date.month) - date.day }

pub fn is_last_weekday_of_month(date: Date) -> Bool {
  match weekday_of(date) {
    :mon | :tue | :wed | :thu => days_to_month_end(date) == 0
    :fri => days_to_month_end(date) <= 2
    :sat | :sun => false
  }
}

// As in cron, a time that happens twice is due the first time, and one that the clocks skip is due
// when they jump.
pub fn moment_on(zone: Zone, date: Date, time_of_day: TimeOfDay) -> Moment {
  match zone.to_moment(LocalTime { date, time: time_of_day }) {
    :unique(at) | :ambiguous(at, _) => at
    :skipped(earlier, _) => zone.next_change(earlier) else panic("only a change skips a time")
  }
}
