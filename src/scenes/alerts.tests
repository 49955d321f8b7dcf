// The list of alerts, whole or narrowed to a job and some kinds.
import server/scenarios { move_clock }
import ../samples { at }
import ./steps {
  ack, alert_lines, alerts, all_of_trio, due_on, failing_backup, get, listed, new_mark, nightly,
  nights, pin, post, run_for, set_clock, start_at, troubled_trio, with_server,
}

with scenarios

test "a job's failures make one alert, as JSON or as text" {
  with_server(() => {
    set_clock("2027-01-08 12:00")
    expect alerts() == "[]"
    empty = get("/alerts?format=text")
    expect empty.status() == 200 and empty.body == ""

    failing_backup()
    expect alerts()
      == `[{"job":"backup","kind":"failed","count":5,`
        + `"first":"2027-01-04T02:00:00.000Z","latest":"2027-01-08T02:00:00.000Z"}]`
    text = get("/alerts?format=text")
    expect text.header("content-type").starts_with("text/plain")
    expect text.body.starts_with("backup failed 5 2027-01-08T02:00:00.000Z\nmark ")
    expect text.body.ends_with("\n") and text.body.lines().size == 2
    for format in ["json", "TEXT", ""] { expect get("/alerts?format={format}").status() == 400 }

    // Neither a success nor age clears it.
    set_clock("2028-01-08 12:00")
    run_for("backup", at("2028-01-08 02:00"), 1m)
    expect alert_lines().starts_with("backup failed 5 2027-01-08T02:00:00.000Z\n")
  })
}

test "a run that has hung is listed until it finishes" {
  (length, in_time, too_late) = each((20m, "02:39", "02:40"), (1m, "02:09", "02:10"))
  with_server(() => {
    set_clock("2027-01-08 02:01")
    starts = due_on("0 2 * * *", "2027-01-01", "2027-01-08")
    start_at("never-finishes", starts)
    for night in starts[..7] {
      if night == starts[2] {
        run_for("sync", night, 3h, 1)
      } else {
        run_for("sync", night, length, none)
      }
    }

    start_at("sync", starts[7..])
    failure = "sync failed 1 2027-01-03T02:00:00.000Z"
    move_clock(at("2027-01-08 {in_time}") + 59s - Clock.now())
    expect alert_lines() == failure
    move_clock(at("2027-01-08 {too_late}") + 1s - Clock.now())
    expect alert_lines() == "{failure}\nsync stuck 1 2027-01-08T02:00:00.000Z"
    set_clock("2027-01-08 02:50")
    expect post("/jobs/sync/finish").status() == 200
    expect alert_lines() == failure
  })
}

test "alerts are in order of kind and then of job, and an unscheduled run raises none" {
  with_server(() => {
    set_clock("2027-01-08 12:00")
    troubled_trio()
    others = """
      b failed 1 2027-01-06T02:00:00.000Z
      a missed 1 2027-01-05T02:00:00.000Z
      a overlap 1 2027-01-07T02:00:30.000Z
      a doubled 1 2027-01-07T02:00:30.000Z
      """
    expect alert_lines() == "a failed 1 2027-01-03T02:00:00.000Z\n{others}"

    run_for("a", at("2027-01-08 09:00"), 1m, 1)
    expect get("/jobs/a").int_at("unscheduled.count") == 1
    expect alert_lines() == "a failed 2 2027-01-08T09:00:00.000Z\n{others}"
  })
}

test "a list can be narrowed to one job that exists, and reading it changes nothing" {
  with_server(() => {
    set_clock("2027-01-08 12:00")
    troubled_trio()
    whole = alerts()
    expect listed("job=a") == "a failed, a missed, a overlap, a doubled"
    expect get("/alerts?job=b").json_at("alerts")
      == `[{"job":"b","kind":"failed","count":1,`
        + `"first":"2027-01-06T02:00:00.000Z","latest":"2027-01-06T02:00:00.000Z"}]`
    expect get("/alerts?job=c").json_at("alerts") == "[]"
    empty = get("/alerts?job=c&format=text")
    expect empty.status() == 200 and empty.body == ""
    for job in ["d", "", "a%20b", "a,b"] { expect get("/alerts?job={job}").status() == 404 }
    expect get("/alerts?job=a&job=b").status() == 400
    expect alerts() == whole and listed() == all_of_trio
  })
}

test "a follower's miss is in its own list, and not in its leader's" {
  with_server(() => {
    set_clock("2027-01-08 12:00")
    nightly("dump")
    for night in nights() {
      if night != at("2027-01-05 02:00") { run_for("upload", night + 2m, 1m) }
    }

    _ = pin("upload", `{"pattern":{"kind":"after_job","job":"dump","delay_seconds":60}}`)
    expect get("/jobs/upload").text_at("basis") == "pinned"
    expect get("/alerts?job=upload").json_at("alerts")
      == `[{"job":"upload","kind":"missed","count":1,`
        + `"first":"2027-01-05T02:02:00.000Z","latest":"2027-01-05T02:02:00.000Z"}]`
    expect get("/alerts?job=dump").json_at("alerts") == "[]"
    ack(new_mark("job=upload"))
    expect alerts() == "[]"
  })
}

test "a list can be narrowed to some kinds, in any order, and to a job as well" {
  with_server(() => {
    set_clock("2027-01-08 12:00")
    troubled_trio()
    lines = get("/alerts?kind=failed,stuck&format=text").body.lines().map(line => copy line)
    expect lines.size == 3 and lines[2].starts_with("mark ")
    expect lines[0] == "a failed 1 2027-01-03T02:00:00.000Z"
    expect lines[1] == "b failed 1 2027-01-06T02:00:00.000Z"
    expect listed("kind=doubled,missed,doubled") == "a missed, a doubled"
    expect listed("kind=doubled%2Cmissed") == "a missed, a doubled"
    expect get("/alerts?kind=stuck").json_at("alerts") == "[]"
    expect get("/alerts?kind=stuck&format=text").body == ""
    expect listed("job=a&kind=failed,overlap") == "a failed, a overlap"
    expect get("/alerts?job=b&kind=missed").json_at("alerts") == "[]"
    expect listed() == all_of_trio

    ack(lines[2].trim_prefix("mark "))
    expect listed() == "a missed, a overlap, a doubled"
  })
}

test "an empty or unknown kind is refused, whatever the job is" {
  with_server(() => {
    _ = post("/jobs/a/start")
    kinds = ["", "late", "Failed", "failed,", ",failed", "failed,,stuck", "failed,%20stuck"]
    for kind in kinds[..] + ["failed_stuck", "failed,late", "failed&kind=stuck"] {
      for job in ["", "job=a&", "job=d&", "job=&", "job=a%20b&"] {
        expect get("/alerts?{job}kind={kind}").status() == 400
      }
    }

    expect get("/alerts?job=d&kind=failed").status() == 404
  })
}
