// What a report says of a job's runs, and of a follower's slots.
import server/scenarios
import ../samples { at }
import ./steps {
  alerts, due_on, dump_and_upload, failing_backup, get, pin, post, run_for, send_runs, set_clock,
  with_server,
}

with scenarios

test "a report has a job's overlaps and unfinished runs, newest first" {
  with_server(() => {
    for hour in 1..=4 {
      _ = post("/jobs/sync/start?run={hour}&at=2027-03-01T0{hour}:00:00Z")
    }

    _ = post("/jobs/sync/finish?run=1&at=2027-03-01T03:30:00Z")
    _ = post("/jobs/backup/start")

    sync = get("/jobs/sync")
    expect sync.int_at("runs") == 4 and sync.int_at("unfinished.count") == 3
    expect sync.int_at("overlaps.count") == 2
    expect sync.text_at("overlaps.latest.0.started_at") == "2027-03-01T03:00:00.000Z"
    expect get("/jobs/sync?skip=1&limit=1").json_at("unfinished.latest")
      == `["2027-03-01T03:00:00.000Z"]`
    expect get("/jobs/sync?skip=9").json_at("unfinished.latest") == "[]"
    expect get("/jobs").json_at("jobs.1") == sync.body
    expect get("/jobs/other").status() == 404
  })
}

test "a job that takes longer than it did is reported as slowing" {
  with_server(() => {
    for date in 10..20 {
      _ = post("/jobs/backup/start?at=2027-02-{date}T02:00:00Z")
      _ = post("/jobs/backup/finish?at=2027-02-{date}T02:0{if date < 15 { 2 } else { 5 }}:00Z")
    }

    expect get("/jobs/backup").json_at("duration")
      == `{"direction":"slowing","earlier_seconds":120,"recent_seconds":300}`
  })
}

test "a job that takes less time than it did is speeding up, and has no alert" {
  with_server(() => {
    set_clock("2027-01-09 12:00")
    send_runs("job", due_on("0 2 * * *", "2026-12-31", "2027-01-04"), 300s)
    send_runs("job", due_on("0 2 * * *", "2027-01-05", "2027-01-09"), 120s)
    expect get("/jobs/job").json_at("duration")
      == `{"direction":"speeding_up","earlier_seconds":300,"recent_seconds":120}`
    expect alerts() == "[]"
  })
}

test "a creep that has gone on for a year is steady, since a trend looks back just 100 runs" {
  set_time_limit(120s)
  with_server(() => {
    set_clock("2027-01-09 12:00")
    for earlier, night in due_on("0 2 * * *", "2026-01-10", "2027-01-09") {
      run_for("job", night, 60s + 10s * earlier)
    }

    expect get("/jobs/job").json_at("duration")
      == `{"direction":"steady","earlier_seconds":2960,"recent_seconds":3680}`
  })
}

test "failed runs are listed and fill their slots, but aren't in the trend" {
  with_server(() => {
    set_clock("2027-01-08 12:00")
    failing_backup()
    backup = get("/jobs/backup")
    expect backup.json_at("slots") == `{"past":39,"filled":39,"missed":0}`
    expect backup.int_at("failed.count") == 5
    expect backup.json_at("duration")
      == `{"direction":"steady","earlier_seconds":60,"recent_seconds":60}`
    expect get("/jobs/backup?skip=1&limit=2").json_at("failed")
      == `{"count":5,"latest":["2027-01-07T02:00:00.000Z","2027-01-06T02:00:00.000Z"]}`
  })
}

test "a follower is missed only once its leader has finished" {
  with_server(() => {
    dump_and_upload()
    upload = get("/jobs/upload")
    expect upload.json_at("schedule.pattern")
      == `{"kind":"after_job","job":"dump","delay_seconds":60}`
    expect upload.int_at("slots.missed") == 0 and get("/jobs/dump").int_at("slots.missed") == 1

    expect upload.text_at("next_start") == "2027-03-02T02:24:00.000Z"

    _ = post("/jobs/dump/start?at=2027-03-01T07:00:00Z")
    _ = post("/jobs/dump/finish?at=2027-03-01T07:30:00Z")
    expect get("/jobs/upload").json_at("missed.latest") == `["2027-03-01T07:31:00.000Z"]`
  })
}

test "a failed run overlaps, and gives a follower its slot" {
  with_server(() => {
    for job in ["dump", "upload"] { run_for(job, at("2027-03-01 01:00"), 0s, none) }
    _ = pin("upload", `{"pattern":{"kind":"after_job","job":"dump","delay_seconds":0}}`)
    run_for("dump", at("2027-03-01 02:00"), 1h, 1)
    run_for("dump", at("2027-03-01 02:30"), 2h)

    dump = get("/jobs/dump")
    expect dump.int_at("overlaps.count") == 1 and dump.int_at("failed.count") == 1
    expect get("/jobs/upload").json_at("missed.latest")
      == `["2027-03-01T04:30:00.000Z","2027-03-01T03:00:00.000Z"]`
  })
}
