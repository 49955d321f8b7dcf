// Which schedule a report shows, after a silence, a move, extra runs or late ones.
import json
import server/scenarios { Reply, wait }
import ../samples { at, cron, utc }
import ./steps { alert_lines, due_on, get, post, send_runs, set_clock, start_at, with_server }

with scenarios

const all_week = `["mon","tue","wed","thu","fri","sat","sun"]`

fn expect_nightly(report: Reply, since: Str) {
  expect report.text_at("basis") == "learned"
  expect report.json_at("schedule.pattern") == `{"kind":"times_of_day","times":["02:00:00"]}`
  expect report.json_at("schedule.days") == all_week
  expect report.text_at("schedule.since") == "{since}T02:00:00.000Z"
}

test "a job that falls silent keeps the schedule that was learned, and is missed" {
  with_server(() => {
    for hour in 0..5 {
      if hour > 0 { expect get("/jobs/sync").text_at("basis") == "too_few_runs" }
      _ = post("/jobs/sync/start")
      wait(1h)
    }

    wait(150m)
    sync = get("/jobs/sync")
    expect sync.text_at("basis") == "learned"
      and sync.int_at("schedule.pattern.every_seconds") == 3600
    expect sync.json_at("slots") == `{"past":8,"filled":5,"missed":3}`
  })
}

test "a job that was moved by half an hour is learned at its new time, and can be pinned to it" {
  with_server(() => {
    set_clock("2026-10-25 12:00")
    start_at("backup", due_on("0 2 * * *", "2026-08-01", "2026-09-30"))
    start_at("backup", due_on("30 2 * * *", "2026-10-01", "2026-10-25"))
    moved = get("/jobs/backup")
    expect moved.json_at("schedule.pattern") == `{"kind":"times_of_day","times":["02:30:00"]}`
    expect moved.json_at("schedule.days") == all_week
    expect moved.text_at("schedule.since") == "2026-10-01T02:30:00.000Z"
    expect moved.json_at("slots") == `{"past":25,"filled":25,"missed":0}`
    expect moved.int_at("unscheduled.count") == 0

    expect post("/jobs/backup/pin").status() == 200
    set_clock("2027-01-08 12:00")
    start_at("backup", due_on("30 2 * * *", "2026-10-26", "2027-01-08"))
    expect get("/jobs/backup").json_at("slots") == `{"past":100,"filled":100,"missed":0}`
  })
}

test "a job that was moved by hours is learned at its new time, on its own days" {
  (hour, from, filled) = each((5, "2026-12-21", 19), (6, "2026-12-20", 20))
  with_server(() => {
    set_clock("2027-01-08 12:00")
    start_at("backup", due_on("0 2 * * *", "2026-10-11", "2026-12-19"))
    start_at("backup", due_on("0 {hour} * * *", from, "2027-01-08"))
    moved = get("/jobs/backup")
    expect moved.text_at("schedule.pattern.kind") == "times_of_day"
    expect moved.json_at("schedule.pattern.times") == json.encode(["0{hour}:00:00"])
    expect moved.json_at("schedule.days") == all_week and moved.int_at("slots.filled") == filled
    expect moved.text_at("next_start") == "2027-01-09T0{hour}:00:00.000Z"
  })
}

test "a nightly job that goes on running every hour is hourly from then" {
  set_time_limit(120s)
  with_server(() => {
    set_clock("2027-01-09 12:00")
    send_runs("job", due_on("0 2 * * *", "2026-10-01", "2026-12-09"))
    send_runs("job", cron("0 * * * *", utc(), at("2026-12-10 00:00"), at("2027-01-09 12:00")))

    report = get("/jobs/job")
    expect report.int_at("schedule.pattern.every_seconds") == 3600
    expect report.text_at("schedule.since") == "2026-12-10T00:00:00.000Z"
    expect report.int_at("slots.missed") == 0
  })
}

test "a few runs by hand don't silence a job that has stopped" {
  with_server(() => {
    set_clock("2027-01-09 12:00")
    send_runs("job", due_on("0 2 * * *", "2026-12-01", "2026-12-20"))
    by_hand = ["09:05", "09:20", "09:50", "10:40", "11:15", "13:30", "14:10"]
    send_runs("job", by_hand.map(time => at("2026-12-21 {time}")))

    report = get("/jobs/job")
    expect_nightly(report, "2026-12-01")
    expect report.json_at("slots") == `{"past":40,"filled":20,"missed":20}`
    expect report.int_at("unscheduled.count") == 7
    expect alert_lines() == "job missed 20 2027-01-09T02:00:00.000Z"
  })
}

test "a night of retries leaves a nightly job as it was, with its one miss" {
  set_time_limit(120s)
  (date, retries) = each(("2026-12-20", 480), ("2027-01-08", 480), ("2026-12-20", 60))
  with_server(() => {
    set_clock("2027-01-09 12:00")
    due = due_on("0 2 * * *", "2026-10-01", "2027-01-09")
    send_runs("job", due.filter(night => night != at("2026-11-10 02:00")))
    send_runs("job", List.filled_by(retries, retry => at("{date} 02:01") + 1m * retry), exit: 1)

    report = get("/jobs/job")
    expect_nightly(report, "2026-10-01")
    expect report.json_at("slots") == `{"past":101,"filled":100,"missed":1}`
    expect report.json_at("missed.latest") == `["2026-11-10T02:00:00.000Z"]`
    expect report.int_at("doubled.count") == 15 and report.int_at("failed.count") == retries
    expect report.int_at("unscheduled.count") == retries - 15
    expect report.text_at("next_start") == "2027-01-10T02:00:00.000Z"
  })
}

test "catching up by hand doesn't erase an outage" {
  with_server(() => {
    set_clock("2027-01-09 12:00")
    send_runs("job", due_on("0 2 * * *", "2026-11-01", "2026-11-10"))
    send_runs("job", due_on("0-18/2 14 * * *", "2026-11-20", "2026-11-20"))
    send_runs("job", due_on("0 2 * * *", "2026-11-21", "2027-01-09"))

    report = get("/jobs/job")
    expect_nightly(report, "2026-11-01")
    expect report.json_at("slots") == `{"past":70,"filled":60,"missed":10}`
  })
}

test "a job with a random delay of up to half an hour is missed on just the nights that it lost" {
  with_server(() => {
    set_clock("2027-01-09 12:00")
    lost = due_on("0 2 * * *", "2026-10-05", "2026-10-07")
    for n, night in due_on("0 2 * * *", "2026-07-01", "2027-01-09") {
      if not lost.has(night) { send_runs("job", [night + 1s * (106 * n * n % 1801)]) }
    }

    report = get("/jobs/job")
    expect report.json_at("slots") == `{"past":193,"filled":190,"missed":3}`
    expect report.int_at("unscheduled.count") == 0
    for skip, night in lost.reversed() {
      expect report.text_at("missed.latest.{skip}").starts_with("{night}".first_bytes(13))
    }
  })
}

test "a punctual job's late run is unscheduled, and its slot is missed" {
  with_server(() => {
    set_clock("2027-01-09 12:00")
    due = due_on("0 2 * * *", "2026-12-01", "2027-01-09")
    send_runs("job", due.map(night => if night == at("2026-12-15 02:00") {
      night + 20m
    } else {
      night
    }))

    report = get("/jobs/job")
    expect report.json_at("slots") == `{"past":40,"filled":39,"missed":1}`
    expect report.json_at("unscheduled.latest") == `["2026-12-15T02:20:00.000Z"]`
  })
}
