// Starts and finishes: how they are paired, retried, refused and kept.
import tasks
import server/scenarios { kill, start, wait }
import ../samples { at }
import ./steps { due_on, get, post, restart, set_clock, start_at, with_server }

with scenarios

test "a ping with a bad name or time is refused" {
  with_server(() => {
    expect post("/jobs/a%20b/start").status() == 404
    for query in ["run=a%20b", "at=noon", "at=2027-03-01T09:05:00Z", "at=2020-01-01T00:00:00Z"] {
      expect post("/jobs/backup/start?{query}").status() == 400
    }
  })
}

test "a time may have an offset and a fraction, and an empty id or time is none" {
  with_server(() => {
    set_clock("2027-01-09 12:00")
    started = post("/jobs/a/start?run=x&at=2027-01-08T03:00:00.1239%2B01:00")
    expect started.status() == 201 and started.text_at("started_at") == "2027-01-08T02:00:00.123Z"
    expect post("/jobs/a/start?run=x&at=2027-01-08T03:00:00.1239+01:00").status() == 400

    blanks = [post("/jobs/b/start?run=&at="), post("/jobs/b/start?run=&at=")]
    for blank in blanks {
      expect blank.status() == 201
        and blank.text_at("started_at").starts_with("2027-01-09T12:00:00.")
    }

    expect blanks[0].text_at("run") != blanks[1].text_at("run")
    expect get("/jobs/b").int_at("runs") == 2
  })
}

test "a name or an id may have 100 letters, and a time may be a minute ahead" {
  with_server(() => {
    set_clock("2027-01-09 12:00")
    longest = "a".repeat(100)
    expect post("/jobs/{longest}/start?run={longest}").status() == 201
    expect post("/jobs/{longest}a/start?run={longest}").status() == 404
    expect post("/jobs/{longest}/start?run={longest}a").status() == 400
    expect post("/jobs/a/start?run=1&at=2027-01-09T12:00:50Z").status() == 201
    expect post("/jobs/a/start?run=2&at=2027-01-09T12:01:10Z").status() == 400
  })
}

test "a run finishes once, and not before it starts" {
  with_server(() => {
    _ = post("/jobs/a/start?run=1&at=2027-03-01T02:00:00Z")
    expect post("/jobs/a/finish?run=1&at=2027-03-01T01:00:00Z").status() == 409
    expect post("/jobs/a/finish?at=2027-03-01T01:00:00Z").status() == 404
    first = post("/jobs/a/finish?run=1&at=2027-03-01T02:05:00Z")
    expect first.text_at("finished_at") == "2027-03-01T02:05:00.000Z"
    expect post("/jobs/a/finish?run=1").body == first.body
    expect post("/jobs/a/finish?run=1&at=2027-03-01T02:06:00Z").status() == 409
    expect post("/jobs/a/start?run=1&at=2027-03-01T02:30:00Z").status() == 409
    expect post("/jobs/a/start?run=1").status() == 201
  })
}

test "a finish may give an exit code, which is kept and never changes" {
  with_server(() => {
    for id in ["a", "b"] {
      expect post("/jobs/job/start?run={id}").json_at("exit") == "null"
    }

    for exit in ["256", "-1", "x", "", "1.5", "1.0", "1e1", "0x1", "%201", "1&exit=2"] {
      expect post("/jobs/job/finish?run=a&exit={exit}").status() == 400
    }

    expect get("/jobs/job").int_at("unfinished.count") == 2
    first = post("/jobs/job/finish?run=a&exit=3")
    expect first.status() == 200 and first.int_at("exit") == 3
    expect post("/jobs/job/finish?run=b").json_at("exit") == "null"
    restart()

    for query in ["run=a&exit=3", "run=a"] {
      again = post("/jobs/job/finish?{query}")
      expect again.status() == 200 and again.body == first.body
    }

    for query in ["run=a&exit=0", "run=b&exit=1", "run=b&exit=0"] {
      expect post("/jobs/job/finish?{query}").status() == 409
    }

    runs = get("/jobs/job/runs")
    expect runs.json_at("runs.0.exit") == "null" and runs.json_at("runs.1") == first.body

    _ = post("/jobs/job/start")
    expect post("/jobs/job/finish?exit=255").int_at("exit") == 255
  })
}

test "a finish with no id goes to the latest unfinished run of its own job" {
  with_server(() => {
    for path in ["a/start?run=crashed", "a/start?run=live", "b/start?run=other"] {
      _ = post("/jobs/{path}")
      wait(1s)
    }

    expect post("/jobs/a/finish").text_at("run") == "live"
    expect post("/jobs/c/finish").status() == 404

    page = get("/jobs/a/runs?limit=1")
    expect page.text_at("runs.0.run") == "live"
    rest = get("/jobs/a/runs?from={page.text_at("next")}")
    expect rest.text_at("runs.0.run") == "crashed" and rest.json_at("runs.0.finished_at") == "null"
    expect get("/jobs/c/runs").status() == 404
  })
}

test "a finish whose start was lost doesn't go to a run that crashed days ago" {
  with_server(() => {
    start_at("backup", [at("2027-02-20 02:00"), at("2027-02-21 02:00")])
    expect post("/jobs/backup/finish?at=2027-02-23T02:00:00Z").status() == 200
    expect post("/jobs/backup/finish?at=2027-02-24T02:00:00Z").status() == 404
    expect get("/jobs/backup").int_at("overlaps.count") == 0
  })
}

test "a run that reuses the id of one that crashed is a run of its own" {
  with_server(() => {
    set_clock("2027-01-08 01:00")
    crash = at("2026-12-05 02:00")
    for night in due_on("0 2 * * *", "2026-12-01", "2027-01-07") {
      _ = post("/jobs/backup/start?at={night}{if night == crash { "&run=4711" } else { "" }}")
      if night != crash { _ = post("/jobs/backup/finish?at={night + 1m}") }
    }

    set_clock("2027-01-08 02:00")
    started = post("/jobs/backup/start?run=4711")
    expect started.status() == 201
    wait(1m)
    finished = post("/jobs/backup/finish?run=4711")
    expect finished.status() == 200
      and finished.text_at("started_at") == started.text_at("started_at")

    if each(false, true) {
      kill()
      start([])
    }

    set_clock("2027-01-08 12:00")
    backup = get("/jobs/backup")
    expect backup.int_at("runs") == 39 and backup.int_at("slots.missed") == 0
    expect backup.int_at("overlaps.count") == 0
    expect backup.json_at("unfinished.latest") == `["2026-12-05T02:00:00.000Z"]`
    runs = get("/jobs/backup/runs")
    expect runs.json_at("runs.0") == finished.body
    expect runs.json_at("runs.34")
      == `{"run":"4711","started_at":"2026-12-05T02:00:00.000Z","finished_at":null,"exit":null}`
  })
}

test "a start survives a crash, and its retry isn't a second run" {
  with_server(() => {
    first = post("/jobs/backup/start?run=a")
    expect first.status() == 201
    kill()
    start([])
    retry = post("/jobs/backup/start?run=a")
    expect retry.status() == 200 and retry.body == first.body
    expect post("/jobs/backup/start?run=a&at=2027-03-01T08:30:00Z").status() == 409
    expect post("/jobs/other/start?run=a").status() == 201
  })
}

test "whatever fails, an accepted ping is kept and a retried one is kept once" {
  with_server(() => {
    first = simulate(() => post("/jobs/a/start?run=1"))
    retry = post("/jobs/a/start?run=1")
    expect retry.status() is 200 | 201
    if first.end is :status(201) { expect retry.status() == 200 and retry.body == first.body }
    expect get("/jobs/a/runs").int_at("runs.size") == 1
  })
}

test "copies of a ping that arrive together make one run" {
  with_server(() => {
    statuses =
      simulate(only: [], () => tasks.map_index(3, _ => post("/jobs/a/start?run=1").status()))
    expect statuses.sorted() == [200, 200, 201]
    expect get("/jobs/a/runs").int_at("runs.size") == 1
  })
}

test "finishes that arrive together each finish a run of their own" {
  with_server(() => {
    for id in 0..3 { _ = post("/jobs/a/start?run={id}") }
    ids = simulate(only: [], () => tasks.map_index(3, _ => post("/jobs/a/finish").text_at("run")))
    expect ids.sorted().join(",") == "0,1,2"
  })
}
