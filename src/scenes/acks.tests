// Acknowledging the whole list: what a mark covers, and what it leaves.
import tasks
import server/scenarios { move_clock, wait }
import ../mark { Mark }
import ../samples { at }
import ./steps {
  ack, alert_lines, alerts, delete, due_on, failing_backup, get, listed_in, new_mark, nightly, pin,
  pin_at, post, restart, run_for, set_clock, start_at, troubled_trio, with_server, JobName,
}

with scenarios

test "acknowledging empties the list for good, and changes no report, ping or pin" {
  with_server(() => {
    set_clock("2027-01-08 12:00")
    failing_backup()
    if each(false, true) { _ = post("/jobs/backup/pin") }
    (report, runs) = (get("/jobs/backup").body, get("/jobs/backup/runs").body)
    mark = get("/alerts?format=text").body.lines()[1].trim_prefix("mark ")
    restart()
    expect get("/alerts").int_at("alerts.size") == 1

    ack(mark)
    for _ in 0..2 {
      expect alerts() == "[]" and get("/alerts?format=text").body == ""
      expect get("/jobs/backup").body == report and get("/jobs/backup/runs").body == runs
      restart()
    }
  })
}

test "one job can be acknowledged alone, but not an unknown one, or with a bad mark" {
  with_server(() => {
    set_clock("2027-01-08 12:00")
    troubled_trio()
    mark = new_mark()
    ack("{mark}&job=a")
    for job in ["d", "", "a%20b"] {
      expect post("/alerts/ack?mark={mark}&job={job}").status() == 404
    }

    ahead = Mark { stamp: Clock.now() + 1h, read_at: Clock.now() }.text()
    for query in ["", "?job=b", "?mark=", "?mark=junk", "?mark={mark}0", "?mark={ahead}"] {
      expect post("/alerts/ack{query}").status() == 400
    }

    expect alert_lines() == "b failed 1 2027-01-06T02:00:00.000Z"
  })
}

test "a list that was read while the clock was fast doesn't silence what's still to come" {
  with_server(() => {
    set_clock("2027-01-08 12:00")
    nightly("backup")
    set_clock("2028-01-08 12:00")
    mark = new_mark()
    set_clock("2027-01-08 12:05")
    ack(mark)
    set_clock("2027-01-09 12:00")
    expect alert_lines() == "backup missed 1 2027-01-09T02:00:00.000Z"
  })
}

test "a failure that arrives after a list isn't covered by its mark, whatever time it gives" {
  with_server(() => {
    set_clock("2027-01-08 09:00")
    start_at("export", [at("2027-01-08 02:00")])
    expect alerts() == "[]"
    mark = new_mark()
    is_early = each(true, false)
    set_clock("2027-01-08 09:01")
    if is_early { ack(mark) }
    set_clock(each("2027-01-08 09:05", "2027-01-08 08:00"))  // The clock may have been set back.
    expect post("/jobs/export/finish?at=2027-01-08T02:01:00Z&exit=1").status() == 200
    set_clock("2027-01-08 09:10")
    if not is_early { ack(mark) }
    for _ in 0..2 {
      expect alert_lines() == "export failed 1 2027-01-08T02:00:00.000Z"
      restart()
    }
  })
}

test "a stuck run stays acknowledged, though it's then allowed longer" {
  with_server(() => {
    set_clock("2027-01-08 09:00")
    run_for("sync", at("2027-01-08 07:00"), 1m)
    for (id, time) in [("x", "08:00"), ("y", "08:30"), ("z", "08:55")] {
      _ = post("/jobs/sync/start?run={id}&at=2027-01-08T{time}:00Z")
    }

    expect alert_lines() == "sync stuck 2 2027-01-08T08:30:00.000Z"
    mark = new_mark()
    is_early = each(true, false)
    if is_early { ack(mark) }

    // This finish was held up. It gives `y` and `z` an hour and a half each.
    _ = post("/jobs/sync/finish?run=x&at=2027-01-08T08:45:00Z")
    if not is_early { ack(mark) }
    if each(true, false) { ack(new_mark()) }
    set_clock("2027-01-08 12:00")
    expect alert_lines() == "sync stuck 1 2027-01-08T08:55:00.000Z"
  })
}

test "a mark covers only the slots that had run out, and an older one brings none back" {
  with_server(() => {
    set_clock("2027-01-08 02:10")
    nightly("backup", without: ["2027-01-05", "2027-01-08"])
    expect alert_lines() == "backup missed 1 2027-01-05T02:00:00.000Z"
    older = new_mark()
    set_clock("2027-01-08 03:00")
    ack(older)
    expect alert_lines() == "backup missed 1 2027-01-08T02:00:00.000Z"
    expect get("/alerts").text_at("alerts.0.first") == "2027-01-08T02:00:00.000Z"
    for mark in [new_mark(), older] {
      ack(mark)
      expect alerts() == "[]"
    }
  })
}

test "a miss stays acknowledged when its slot moves, but not for a new job with the same name" {
  with_server(() => {
    set_clock("2027-01-08 12:00")
    nightly("backup", without: ["2027-01-05"])
    mark = new_mark()
    ack(mark)
    _ = pin("backup", `{"pattern":{"kind":"times_of_day","times":["02:05"]}}`)
    expect get("/jobs/backup").json_at("missed.latest") == `["2027-01-05T02:05:00.000Z"]`
    expect alerts() == "[]"

    expect delete("/jobs/backup").status() == 204
    nightly("backup", without: ["2027-01-05"])
    expect alert_lines() == "backup missed 1 2027-01-05T02:00:00.000Z"
    ack(mark)
    ack("{mark}&job=backup")
    expect alert_lines() == "backup missed 1 2027-01-05T02:00:00.000Z"
  })
}

// The list is read with 15 minutes of tolerance for 02:00, and today's run never comes.
test "a slot is acknowledged by the tolerance that it had when the list was read" {
  (read_at, time, tolerance, is_covered) = each(
    ("02:20", "02:00", 2h, true),
    ("02:10", "02:00", 1m, false),
    ("03:00", "02:30", 20m, true),
    ("03:00", "02:30", 40m, false),
  )

  (was_pinned, is_early) = (each(true, false), each(true, false))
  with_server(() => {
    set_clock("2027-01-08 {read_at}")
    start_at("backup", due_on("0 2 * * *", "2027-01-01", "2027-01-07"))
    if was_pinned { pin_at("backup", "02:00", 15m) }
    mark = new_mark()
    if is_early { ack(mark) }
    pin_at("backup", "01:00", 1m)
    pin_at("backup", time, tolerance)
    if not is_early { ack(mark) }

    set_clock("2027-01-08 12:00")
    expect get("/jobs/backup").text_at("missed.latest.0") == "2027-01-08T{time}:00.000Z"
    expect alert_lines()
      == if is_covered { "" } else { "backup missed 1 2027-01-08T{time}:00.000Z" }
  })
}

test "a job that had no schedule, or followed a job that's gone, has its past slots acknowledged" {
  with_server(() => {
    set_clock("2027-01-08 02:10")
    for job in ["dump", "upload"] { start_at(job, [at("2027-01-05 02:00")]) }
    if each(true, false) {
      _ = pin("upload", `{"pattern":{"kind":"after_job","job":"dump","delay_seconds":0}}`)
    }

    mark = new_mark()
    pin_at("upload", "02:00", 15m)
    expect delete("/jobs/dump").status() == 204
    set_clock("2027-01-08 12:00")
    ack(mark)
    expect alert_lines() == "upload missed 1 2027-01-08T02:00:00.000Z"
  })
}

test "an overlap isn't acknowledged until the earlier run has finished" {
  with_server(() => {
    set_clock("2027-01-08 09:00")
    _ = post("/jobs/new/start?run=x&at=2027-01-08T08:00:00Z")
    run_for("new", at("2027-01-08 08:30"), 5m)
    expect alerts() == "[]"
    ack(new_mark())
    set_clock("2027-01-08 09:30")
    _ = post("/jobs/new/finish?run=x")
    expect alert_lines() == "new overlap 1 2027-01-08T08:30:00.000Z"
    ack(new_mark())
    expect alerts() == "[]"
  })
}

test "whatever fails, an acknowledgement is kept for every job or for none" {
  with_server(() => {
    for job in ["a", "b"] { run_for(job, at("2027-03-01 02:00"), 1m, 1) }
    mark = new_mark()
    run_for("b", at("2027-03-01 01:00"), 1m, 1)
    before = alert_lines()
    reply = simulate(() => post("/alerts/ack?mark={mark}"))
    restart()

    after = "b failed 1 2027-03-01T01:00:00.000Z"
    expect alert_lines() == after or (alert_lines() == before and reply.end is not :status(204))
  })
}

test "what arrives while a list is read and acknowledged is in that list or the next" {
  with_server(() => {
    set_clock("2027-01-08 02:05")
    _ = post("/jobs/a/start?run=x&at=2027-01-08T02:00:00Z")
    run_for("a", at("2027-01-08 02:01"), 1m)
    start_at("b", [at("2027-01-08 02:00")])
    pin_at("b", "02:00", 15m)

    delay = each(0us, 200us, 1ms, 3ms)
    seen = simulate(only: [], () => tasks.map_index(3, i => {
      match i {
        0 => expect post("/jobs/a/finish?run=x&exit=1").status() == 200
        1 => expect post("/jobs/b/start").status() == 201
        else => {
          wait(delay)
          list = get("/alerts")
          ack(list.text_at("mark"))
          return listed_in(list)
        }
      }

      List<Text>()
    }))

    in_either = seen[2] + listed_in(get("/alerts"))
    expect in_either.sorted().join(", ") == "a failed, a overlap, b doubled"
  })
}

test "acknowledgements that arrive together, as a job is replaced, each cover only their own list" {
  with_server(() => {
    var marks = List<Text>()
    for hour in 1..=3 {
      for job in ["kept", "replaced"] { run_for(job, at("2027-03-01 0{hour}:00"), 1m, 1) }
      marks.push(new_mark())
    }

    _ = simulate(only: [], () => tasks.map_index(3, i => {
      if i < 2 { return ack(marks[i]) }
      expect delete("/jobs/replaced").status() == 204
      start_at("replaced", [at("2027-03-01 01:00")])
    }))

    pin_at("replaced", "02:00", 15m)
    expect alert_lines()
      == "kept failed 1 2027-03-01T03:00:00.000Z\nreplaced missed 1 2027-03-01T02:00:00.000Z"
  })
}

type Event =
  | fail_run(JobName)
  | read_list
  | ack_list(u8, JobName?)
  | delete(JobName)
  | move_clock(i8)
  | power_cut

type Events = List<Event> where it.size <= 16

// A failure's number is never used again, even by a job with the same name.
data Failure { job: JobName, number: Int }

data ReadList { mark: Text, failures: List<Failure> }

test "a failure is listed until a list that had it is acknowledged, or its job is deleted" (
  events: Events,
) {
  set_time_limit(120s)
  with_server(() => {
    var open = List<Failure>(), lists = List<ReadList>(), jobs = List<JobName>()
    start_of = at("2027-02-01 00:00")
    opening: List<Event> = [:fail_run(:a), :read_list]
    for number, event in opening + events {
      match event {
        :fail_run(job) => {
          // Each failure is older than the last, and they're too uneven to have a schedule.
          run_for(job.name, start_of - 1h * number.pow(3), 1s, 1)
          open.push(Failure { job, number })
          jobs.push_unique(job)
        }
        :read_list => lists.push(ReadList { mark: new_mark(), failures: open })
        :ack_list(pick, named) => {
          list = lists[Int(pick) % lists.size]
          reply = post("/alerts/ack?mark={list.mark}{named.map(job => "&job={job}") else ""}")
          expect reply.status() == if named is some(job) and not jobs.has(job) { 404 } else { 204 }
          open.retain(
            failure => not list.failures.has(failure) or (named else failure.job) != failure.job
          )
        }
        :delete(job) => {
          _ = delete("/jobs/{job}")
          open.retain(failure => failure.job != job)
          jobs.retain(other => other != job)
        }
        :move_clock(minutes) => move_clock(1m * Int(minutes))
        :power_cut => restart()
      }

      expected = JobName.all.filter_map(job => {
        latest = try open.first_where(failure => failure.job == job)
        count = open.count(failure => failure.job == job)
        "{job} failed {count} {start_of - 1h * latest.number.pow(3)}"
      })

      expect alert_lines() == expected.join("\n")
    }
  })
}
