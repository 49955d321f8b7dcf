// Scenes of the service as a whole. The rest are in scenes/, by topic.
import io
import server/scenarios { anonymous, run_command, start }
import ./samples { at }
import ./scenes/steps { at_two, get, pin, post, set_clock, start_at, with_server }

with scenarios

test "times of day are read in TIME_ZONE" {
  scenarios.run(main, settings: ["TIME_ZONE=Asia/Tokyo"], () => {
    start_at("backup", [at("2027-02-27 17:00"), at("2027-02-28 17:00")])
    _ = pin("backup", at_two)
    expect get("/jobs/backup").json_at("slots") == `{"past":2,"filled":2,"missed":0}`
  })
}

test "the service doesn't start with a TIME_ZONE that it doesn't know" {
  // A scene's usual data folder is there from the start, so this names another.
  scenarios.run(main, autostart: false, settings: ["TIME_ZONE=Mars/Base", "DATA=fresh"], () => {
    ended = run_command("")
    expect ended.exit_code == 2 and ended.stderr.contains("TIME_ZONE")
    expect not io.exists("fresh")

    start(["TIME_ZONE=UTC"])
    expect io.exists("fresh")
  })
}

test "a page has 1 to 1,000 items, and a body at most 64 KiB" {
  with_server(() => {
    set_clock("2027-01-09 12:00")
    _ = post("/jobs/a/start")
    for path in ["/jobs", "/jobs/a", "/jobs/a/runs"] {
      for (limit, status) in [(1000, 200), (0, 400), (1001, 400)] {
        expect get("{path}?limit={limit}").status() == status
      }
    }

    expect get("/jobs/a?skip=-1").status() == 400
    for (size, status) in [(65_536, 400), (65_537, 413)] {
      expect anonymous().post("/jobs/a/finish", "x".repeat(size), :text).status() == status
    }

    expect get("/jobs/a").int_at("unfinished.count") == 1
  })
}
