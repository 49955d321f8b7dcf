// Pinning a schedule, by hand or as it was learned, and removing the pin.
import json
import tasks
import server/scenarios { Reply, anonymous, kill, start }
import ../samples { at }
import ./steps {
  at_two, delete, due_on, get, pin, post, send_runs, set_clock, start_at, with_server,
}

with scenarios

test "a job is held to a schedule that's pinned by hand, until it's unpinned" {
  with_server(() => {
    times = ["25 02:01", "27 02:00", "27 02:03", "28 14:00"]
    start_at("backup", times.map(time => at("2027-02-{time}")))
    expect pin("backup", at_two).int_at("tolerance_seconds") == 900
    kill()
    start([])

    backup = get("/jobs/backup")
    expect backup.text_at("basis") == "pinned"
    expect backup.json_at("slots") == `{"past":5,"filled":2,"missed":3}`
    expect backup.json_at("missed.latest")
      == `["2027-03-01T02:00:00.000Z","2027-02-28T02:00:00.000Z","2027-02-26T02:00:00.000Z"]`
    expect backup.json_at("doubled.latest") == `["2027-02-27T02:03:00.000Z"]`
    expect backup.json_at("unscheduled.latest") == `["2027-02-28T14:00:00.000Z"]`

    expect anonymous().delete("/jobs/backup/pin").status() == 204
    expect get("/jobs/backup").json_at("schedule") == "null"
  })
}

test "a pin that makes no sense is refused" {
  with_server(() => {
    expect pin("backup", at_two).status() == 404
    _ = post("/jobs/backup/start")
    bodies = [
      `{}`,
      `{"pattern":{"kind":"times_of_day","times":[]}}`,
      `{"pattern":{"kind":"times_of_day","times":["02:00","02:00"]}}`,
      `{"pattern":{"kind":"times_of_day","times":["23:59","00:01"]},"tolerance_seconds":60}`,
      `{"pattern":{"kind":"interval","every_seconds":0,"anchor":"2027-01-01T00:00:00Z"}}`,
      `{"pattern":{"kind":"month_end","time":"02:00"},"days":[]}`,
      `{"pattern":{"kind":"month_end","time":"02:00"},"since":"0001-01-01T00:00:00Z"}`,
      `{"pattern":{"kind":"after_job","job":"backup","delay_seconds":0}}`,
      `{"pattern":{"kind":"after_job","job":"other","delay_seconds":0}}`,
    ]

    for body in bodies { expect pin("backup", body).status() == 400 }
  })
}

fn pin_interval(job: Str, seconds: Int, anchor: Moment, tolerance: Int? = none) -> Reply {
  pattern =
    json.object().put("kind", "interval").put("every_seconds", seconds).put("anchor", anchor)
  var body = json.object().object("pattern", pattern)
  if tolerance is some(given) { body = body.put("tolerance_seconds", given) }
  pin(job, body.finish())
}

test "an interval's tolerance goes by its length, and one that's given is under half of that" {
  with_server(() => {
    set_clock("2027-01-09 12:00")
    anchor = at("2027-01-08 02:00")
    send_runs("job", [anchor])
    for (seconds, tolerance) in [(60, 15), (600, 60), (3600, 300), (86_400, 900)] {
      pinned = pin_interval("job", seconds, anchor)
      expect pinned.int_at("tolerance_seconds") == tolerance
      expect pinned.text_at("since") == "{anchor - 1s * tolerance}"
    }

    expect pin_interval("job", 3600, anchor, tolerance: 1799).status() == 200
    expect pin_interval("job", 3600, anchor, tolerance: 1800).status() == 400
  })
}

test "a job that's pinned to the 31st isn't due in a shorter month" {
  with_server(() => {
    set_clock("2027-01-09 12:00")
    send_runs("job", [at("2026-08-31 04:00"), at("2026-10-31 04:00")])
    expect pin("job", `{"pattern":{"kind":"day_of_month","day":31,"time":"04:00"}}`).status() == 200

    report = get("/jobs/job")
    expect report.json_at("slots") == `{"past":3,"filled":2,"missed":1}`
    expect report.json_at("missed.latest") == `["2026-12-31T04:00:00.000Z"]`
    expect report.text_at("next_start") == "2027-01-31T04:00:00.000Z"
  })
}

test "failures reshape a learned schedule, but not one that was pinned" {
  with_server(() => {
    expect post("/jobs/pinned/pin").status() == 404
    for date in 10..15 {
      if date > 10 {
        expect post("/jobs/pinned/pin").text_at("error") == "no_schedule"
      }

      for job in ["pinned", "free"] { start_at(job, [at("2027-02-{date} 02:00")]) }
    }

    saved = post("/jobs/pinned/pin")
    expect saved.body == get("/jobs/free").json_at("schedule")

    // Both jobs now run only every other day, and at the wrong time.
    for date in 16..=28 by 2 {
      for job in ["pinned", "free"] { start_at(job, [at("2027-02-{date} 05:00")]) }
    }

    expect get("/jobs/free").json_at("schedule") != saved.body
    expect post("/jobs/pinned/pin").body == saved.body
    pinned = get("/jobs/pinned")
    expect pinned.json_at("schedule") == saved.body
    expect pinned.json_at("slots") == `{"past":20,"filled":5,"missed":15}`
  })
}

test "a run from before a pin's `since` may fill a slot, but isn't unscheduled" {
  with_server(() => {
    set_clock("2027-01-08 12:00")
    start_at("backup", due_on("0 2 * * *", "2026-12-01", "2026-12-10"))
    (time, filled) = each(("02:00", 5), ("02:10", 6))
    pattern = json.object().put("kind", "times_of_day").put("times", [time])
    body = json.object().object("pattern", pattern).put("since", "2026-12-05T02:05:00Z")
    expect pin("backup", body.finish()).status() == 200

    backup = get("/jobs/backup")
    expect backup.int_at("slots.filled") == filled and backup.int_at("unscheduled.count") == 0
  })
}

test "a pinned job's next start can be on a weekend, though it isn't missed on one" {
  with_server(() => {
    set_clock("2027-01-08 12:00")
    start_at("weekly", [at("2026-12-01 10:00")])
    _ = pin("weekly", `{"pattern":{"kind":"times_of_day","times":["04:00"]},"days":["sun"]}`)
    start_at("monthly", [at("2026-12-31 23:00")])
    _ = pin("monthly", `{"pattern":{"kind":"month_end","time":"23:00"}}`)

    expect get("/jobs/monthly").text_at("next_start") == "2027-01-31T23:00:00.000Z"
    expect get("/jobs/weekly").text_at("next_start") == "2027-01-10T04:00:00.000Z"
    expect get("/jobs/weekly").int_at("slots.missed") == 0
  })
}

test "a pin that was removed doesn't come back when the learned schedule is pinned meanwhile" {
  with_server(() => {
    start_at("backup", due_on("0 5 * * *", "2027-02-23", "2027-02-27"))
    removed = pin("backup", at_two).body
    statuses = simulate(only: [], () => tasks.map_index(2, i => {
      if i == 0 { delete("/jobs/backup/pin").status() } else { post("/jobs/backup/pin").status() }
    }))

    expect statuses == [204, 200]
    expect get("/jobs/backup").json_at("schedule") != removed
  })
}

type PinCall = pin_learned | pin_by_hand | unpin | delete

fn make_call(call: PinCall, job: Str) -> Int {
  match call {
    :pin_learned => post("/jobs/{job}/pin").status()
    :pin_by_hand => pin(job, `{"pattern":{"kind":"month_end","time":"03:00"}}`).status()
    :unpin => delete("/jobs/{job}/pin").status()
    :delete => delete("/jobs/{job}").status()
  }
}

// Returns the two calls' statuses, and the schedule that they left the job with.
fn outcome_of(job: Str, runs: Int, is_pinned: Bool, calls: fn() -> List<Int>) -> (List<Int>, Text) {
  for date in 20..20 + runs { start_at(job, [at("2027-02-{date} 05:00")]) }
  if is_pinned { _ = pin(job, at_two) }
  statuses = calls()
  report = get("/jobs/{job}")
  if report.status() == 404 { return (statuses, "deleted") }
  (statuses, "{report.text_at("basis")} {report.json_at("schedule")}")
}

test "two calls on one job's pin end as if one had come after the other" {
  set_time_limit(120s)
  (a, b) = (each(PinCall.all), each(PinCall.all))
  (runs, is_pinned) = each((1, true), (5, true), (5, false))
  if a is :delete and b is :delete { return }  // One may help finish the other, and both get 204.

  with_server(() => {
    a_first = outcome_of("ab", runs, is_pinned, () => [make_call(a, "ab"), make_call(b, "ab")])
    b_first =
      outcome_of("ba", runs, is_pinned, () => [b, a].map(call => make_call(call, "ba")).reversed())
    together = outcome_of("both", runs, is_pinned, () => {
      simulate(only: [], () => tasks.map_index(2, i => make_call([a, b][i], "both")))
    })

    expect together == a_first or together == b_first
  })
}
