// The steps that the scenes share. A scene runs the real server on a simulated network, disk and
// clock, which starts on Monday 2027-03-01 just after 09:00 UTC. No step sets that clock unasked.
import json
import server/scenarios { Reply, anonymous, move_clock, power_loss, start }
import ../main
import ../samples { at, cron, utc }

pub fn with_server(scene: fn()) { scenarios.run(main.main, scene) }

pub fn restart() {
  power_loss()
  start([])
}

pub fn set_clock(time: Str) { move_clock(at(time) - Clock.now()) }

pub fn get(path: Str) -> Reply { anonymous().get(path) }
pub fn post(path: Str) -> Reply { anonymous().post(path, "") }
pub fn delete(path: Str) -> Reply { anonymous().delete(path) }

// One name begins the other, so that their rows are neighbors in the store.
pub type JobName = a | ab

// Returns when a crontab line is due, from the first date through the last.
pub fn due_on(line: Str, first: Str, last: Str) -> List<Moment> {
  cron(line, utc(), at("{first} 00:00"), at("{last} 23:59"))
}

pub fn nights() -> List<Moment> { due_on("0 2 * * *", "2026-12-01", "2027-01-08") }

pub fn start_at(job: Str, starts: [Moment]) {
  for time in starts { expect post("/jobs/{job}/start?at={time}").status() == 201 }
}

// Sends a run's start and then its finish. The start's time serves as its id.
pub fn run_for(job: Str, started_at: Moment, length: Duration, exit: Int? = 0) {
  id = started_at.seconds()
  expect post("/jobs/{job}/start?run={id}&at={started_at}").status() == 201
  ending = exit.map(code => "&exit={code}") else ""
  expect post("/jobs/{job}/finish?run={id}&at={started_at + length}{ending}").status() == 200
}

pub fn send_runs(job: Str, starts: [Moment], length: Duration = 20s, exit: Int = 0) {
  for time in starts { run_for(job, time, length, exit) }
}

// Sends a nightly job's runs, apart from those on some dates.
pub fn nightly(job: Str, without: [Str] = []) {
  send_runs(job, nights().filter(night => not without.any(date => night == at("{date} 02:00"))), 1m)
}

// A nightly backup, whose last five runs fail after a second.
pub fn failing_backup() {
  send_runs("backup", due_on("0 2 * * *", "2026-12-01", "2027-01-03"), 1m)
  send_runs("backup", due_on("0 2 * * *", "2027-01-04", "2027-01-08"), 1s, exit: 2)
}

// Five nights of a dump that takes a varying time, and an upload a minute after each.
pub fn dump_and_upload() {
  for nights, minutes in [10, 41, 23, 55, 17] {
    night = "2027-02-{24 + nights}T02"
    _ = post("/jobs/dump/start?at={night}:00:00Z")
    _ = post("/jobs/dump/finish?at={night}:{minutes}:00Z")
    _ = post("/jobs/upload/start?at={night}:{minutes + 1}:00Z")
  }
}

// `a` and `b` each fail once, and `a` also misses a night and runs twice on another. All is well
// with `c`. They're to be read at noon on 2027-01-08, and aren't created in the order of their
// names.
pub fn troubled_trio() {
  nightly("b", without: ["2027-01-06"])
  run_for("b", at("2027-01-06 02:00"), 1m, 1)
  nightly("a", without: ["2027-01-03", "2027-01-05"])
  run_for("a", at("2027-01-03 02:00"), 1m, 1)
  run_for("a", at("2027-01-07 02:00") + 30s, 1m)
  nightly("c")
}

pub const all_of_trio = "a failed, b failed, a missed, a overlap, a doubled"

pub const at_two = `{"pattern":{"kind":"times_of_day","times":["02:00"]}}`

pub fn pin(job: Str, body: Str) -> Reply { anonymous().put("/jobs/{job}/pin", body) }

pub fn pin_at(job: Str, time: Str, tolerance: Duration) {
  pattern = json.object().put("kind", "times_of_day").put("times", [time])
  body = json.object().object("pattern", pattern).put("tolerance_seconds", tolerance.seconds())
  expect pin(job, body.finish()).status() == 200
}

pub fn alerts() -> Text { get("/alerts").json_at("alerts") }

// Returns the list's lines as text, without the mark's.
pub fn alert_lines() -> Text {
  get("/alerts?format=text").body.lines().filter(line => not line.starts_with("mark ")).join("\n")
}

// Returns the job and the kind of each alert in a list.
pub fn listed_in(list: Reply) -> List<Text> {
  List.filled_by(list.int_at("alerts.size"), alert => {
    "{list.text_at("alerts.{alert}.job")} {list.text_at("alerts.{alert}.kind")}"
  })
}

pub fn listed(query: Str = "") -> Text { listed_in(get("/alerts?{query}")).join(", ") }
pub fn new_mark(query: Str = "") -> Text { get("/alerts?{query}").text_at("mark") }
pub fn ack(mark: Str) { expect post("/alerts/ack?mark={mark}").status() == 204 }
