// These tests run the real server on a simulated network, disk and clock, which starts on Monday
// 2027-03-01 just after 09:00 UTC.
import server/scenarios { Reply, anonymous, kill, start }

with scenarios

fn with_server(scene: fn()) { scenarios.run(main, scene) }

fn post(path: Str) -> Reply { anonymous().post(path, "") }

test "a start survives a crash, and its retry isn't a second run" {
  with_server(() => {
    first = post("/jobs/backup/start?run=a")
    expect first.status() == 201
    kill()
    start([])
    retry = post("/jobs/backup/start?run=a")
    expect retry.status() == 200 and retry.body == first.body
    expect post("/jobs/backup/start?run=a&at=2027-02-01T00:00:00Z").status() == 409
    expect post("/jobs/other/start?run=a").status() == 201
  })
}

test "a ping with a bad name or time is refused" {
  with_server(() => {
    expect post("/jobs/a%20b/start").status() == 404
    for query in ["run=a%20b", "at=noon", "at=2027-03-01T09:05:00Z", "at=2020-01-01T00:00:00Z"] {
      expect post("/jobs/backup/start?{query}").status() == 400
    }
  })
}
