import ./samples { at, cron, utc, zone_named }

fn schedule_of(pattern: Str, days: Days = calendar.every_day) -> Schedule {
  Schedule {
    pattern: json.decode<Pattern>(pattern),
    days,
    tolerance_seconds: 1m,
    since: at("2027-01-01 00:00"),
  }
}

test "calendar slots agree with cron through clock changes and a leap year" {
  place = zone_named(each("UTC", "Europe/Berlin", "America/Santiago", "Pacific/Auckland"))
  from = at("2027-01-10 12:00")
  through = at("2028-04-10 12:00")
  cases: List<(Schedule, Str)> = [
    (schedule_of(`{"kind":"times_of_day","times":["02:30","00:30"]}`), "30 0,2 * * *"),
    (schedule_of(`{"kind":"times_of_day","times":["23:30"]}`, calendar.weekdays), "30 23 * * 1-5"),
    (schedule_of(`{"kind":"times_of_day","times":["00:00"]}`, [:sun]), "0 0 * * 0"),
    (schedule_of(`{"kind":"month_end","time":"02:15"}`), "15 2 L * *"),
    (schedule_of(`{"kind":"day_of_month","day":30,"time":"06:00"}`), "0 6 30 * *"),
  ]

  for (schedule, line) in cases {
    expect schedule.slots(place, [], from, through) == cron(line, place, from, through)
  }
}

fn dates_to_may(pattern: Str) -> Text {
  slots = schedule_of(pattern).slots(utc(), [], Moment.epoch(), at("2027-05-01 00:00"))
  slots.map(slot => utc().format("%a %d %b", slot)).join(", ")
}

test dates_to_may {
  `{"kind":"last_weekday","time":"18:00"}`              => "Fri 29 Jan, Fri 26 Feb, Wed 31 Mar, Fri 30 Apr"
  `{"kind":"month_end","days_before":2,"time":"18:00"}` => "Fri 29 Jan, Fri 26 Feb, Mon 29 Mar, Wed 28 Apr"
}

test "an interval runs both ways from its anchor, and includes the ends of the span" {
  schedule = schedule_of(`{"kind":"interval","every_seconds":5400,"anchor":"2027-01-02T03:00:00Z"}`)
  expect schedule.slots(utc(), [], at("2027-01-02 01:30"), at("2027-01-02 04:30"))
    == [at("2027-01-02 01:30"), at("2027-01-02 03:00"), at("2027-01-02 04:30")]
  expect schedule.slots(utc(), [], at("2027-01-02 01:31"), at("2027-01-02 02:59")).is_empty()
  expect schedule.slots(utc(), [], at("2026-01-01 00:00"), at("2026-02-01 00:00")).is_empty()
}

test "a follower has a slot after each finish of its leader, on its own days" {
  schedule = schedule_of(`{"kind":"after_job","job":"dump","delay_seconds":600}`, calendar.weekdays)
  finishes = [at("2027-01-08 02:00"), at("2027-01-09 02:00"), at("2027-01-10 23:55")]
  expect schedule.slots(utc(), finishes, Moment.epoch(), at("2027-02-01 00:00"))
    == [at("2027-01-08 02:10"), at("2027-01-11 00:05")]
}

test "a time that the clocks skip into the next day still belongs to its own day" {
  // Here the clocks go from 23:00 on Saturday 27 March to 00:00 on Sunday.
  nuuk = zone_named("America/Nuuk")
  from = at("2027-03-20 12:00")
  through = at("2027-04-05 12:00")
  (weekday, line) = each((Weekday.sat, "30 23 * * 6"), (Weekday.sun, "30 23 * * 0"))
  schedule = schedule_of(`{"kind":"times_of_day","times":["23:30"]}`, [weekday])
  expect schedule.slots(nuuk, [], from, through) == cron(line, nuuk, from, through)
}
