// Deleting a job, and keeping jobs apart whatever is done to each.
import json
import tasks
import server/scenarios { kill, start, wait }
import ../samples { at }
import ./steps {
  at_two, delete, dump_and_upload, get, pin, post, restart, set_clock, start_at, with_server,
  JobName,
}

with scenarios

test "a job can be deleted, unless another is pinned to follow it" {
  with_server(() => {
    dump_and_upload()
    _ = post("/jobs/upload/pin")
    expect delete("/jobs/dump").text_at("error") == "has_follower"
    _ = delete("/jobs/upload/pin")
    expect delete("/jobs/dump").status() == 204
    expect delete("/jobs/dump").status() == 404 and get("/jobs").int_at("jobs.size") == 1

    _ = post("/jobs/dump/start")
    expect get("/jobs/dump").int_at("runs") == 1
  })
}

test "jobs that are pinned to follow each other can't be deleted until one is unpinned" {
  with_server(() => {
    set_clock("2027-01-09 12:00")
    for job in ["a", "b"] { _ = post("/jobs/{job}/start") }
    for (job, leader) in [("a", "b"), ("b", "a")] {
      pattern = json.object().put("kind", "after_job").put("job", leader).put("delay_seconds", 60)
      expect pin(job, json.object().object("pattern", pattern).finish()).status() == 200
    }

    for job in ["a", "b"] {
      expect get("/jobs/{job}").json_at("next_start") == "null"
      expect delete("/jobs/{job}").status() == 409
    }

    expect delete("/jobs/a/pin").status() == 204
    expect delete("/jobs/a").status() == 409
    for job in ["b", "a"] { expect delete("/jobs/{job}").status() == 204 }
  })
}

test "whatever fails, a job is deleted whole or not at all" {
  with_server(() => {
    start_at("backup", [at("2027-02-27 02:00"), at("2027-02-28 02:00")])
    reply = simulate(() => delete("/jobs/backup"))
    kill()
    start([])

    is_gone = get("/jobs/backup").status() == 404
    if reply.end is :status(204) { expect is_gone }
    expect post("/jobs/backup/start").status() == 201
    expect get("/jobs/backup").int_at("runs") == if is_gone { 1 } else { 3 }
  })
}

test "when a leader is deleted as its follower is pinned, only one of the two happens" {
  with_server(() => {
    for job in ["dump", "upload"] { _ = post("/jobs/{job}/start") }
    body = `{"pattern":{"kind":"after_job","job":"dump","delay_seconds":60}}`
    statuses = simulate(only: [], () => tasks.map_index(2, i => {
      if i == 0 { pin("upload", body).status() } else { delete("/jobs/dump").status() }
    }))

    expect statuses == [200, 409] or statuses == [400, 204]
    expect get("/jobs").status() == 200
  })
}

test "pings, pins and a deletion that arrive together each touch only their own job" {
  with_server(() => {
    for job in ["kept", "pinned", "unpinned", "deleted"] { start_at(job, [at("2027-02-27 02:00")]) }
    saved = pin("kept", at_two).body
    for job in ["unpinned", "deleted"] { _ = pin(job, at_two) }

    statuses = simulate(only: [], () => tasks.map_index(5, i => match i {
      0 => post("/jobs/kept/start").status()
      1 => pin("pinned", at_two).status()
      2 => delete("/jobs/unpinned/pin").status()
      3 => delete("/jobs/deleted").status()
      else => post("/jobs/deleted/start?run=late").status()
    }))

    expect statuses[..4] == [201, 200, 204, 204] and statuses[4] is 201 | 409
    expect get("/jobs/kept").int_at("runs") == 2
    for job in ["kept", "pinned"] { expect get("/jobs/{job}").json_at("schedule") == saved }
    expect get("/jobs/unpinned").json_at("schedule") == "null"

    // Whether the start came before the deletion, during it or after, the old run and pin are gone.
    retry = post("/jobs/deleted/start?run=late").status()
    expect (statuses[4], retry) is (201, 200 | 201) | (409, 201)
    again = get("/jobs/deleted")
    expect again.int_at("runs") == 1 and again.json_at("schedule") == "null"
  })
}

type RunId = first | second

type Action =
  | start(JobName, RunId)
  | finish(JobName, RunId)
  | pin_daily(JobName)
  | pin_to_follow(JobName)
  | pin_learned(JobName)
  | unpin(JobName)
  | delete(JobName)
  | power_cut

type Actions = List<Action> where it.size <= 24

// A job exists if it has a run. `pin` is the reply that pinned it.
data ModelJob { is_finished: Map<Text, Bool> = Map(), pin: Text? = none, follows: Bool = false }

fn other_than(job: JobName) -> JobName {
  if job is :a { :ab } else { :a }
}

// Takes the action on both the server and the model, and compares the status.
fn take_action(edit jobs: List<ModelJob>, action: Action) {
  match action {
    :start(job, run) => {
      was_finished = jobs[Int(job)].is_finished.get(run.name)
      expected = match was_finished {
        none => 201
        some(false) => 200
        some(true) => 409
      }

      expect post("/jobs/{job}/start?run={run}").status() == expected
      if expected == 201 { jobs[Int(job)].is_finished[run.name] = false }
    }
    :finish(job, run) => {
      has_run = jobs[Int(job)].is_finished.has(run.name)
      expect post("/jobs/{job}/finish?run={run}").status() == if has_run { 200 } else { 404 }
      if has_run { jobs[Int(job)].is_finished[run.name] = true }
    }
    :pin_daily(job) | :pin_to_follow(job) => {
      follows = action is :pin_to_follow(_)
      pattern = json.object()
        .put("kind", "after_job")
        .put("job", other_than(job).name)
        .put("delay_seconds", 0)
      reply = pin(
        job.name,
        if follows { json.object().object("pattern", pattern).finish() } else { at_two },
      )
      if jobs[Int(job)].is_finished.is_empty() {
        expect reply.status() == 404
      } else if follows and jobs[Int(other_than(job))].is_finished.is_empty() {
        expect reply.status() == 400
      } else {
        expect reply.status() == 200
        jobs[Int(job)].pin = reply.body
        jobs[Int(job)].follows = follows
      }
    }
    :pin_learned(job) => {
      reply = post("/jobs/{job}/pin")
      if jobs[Int(job)].pin is some(kept) {
        expect reply.status() == 200 and reply.body == kept
      } else {
        expect reply.status() == if jobs[Int(job)].is_finished.is_empty() { 404 } else { 409 }
      }
    }
    :unpin(job) => {
      expected = if jobs[Int(job)].is_finished.is_empty() { 404 } else { 204 }
      expect delete("/jobs/{job}/pin").status() == expected
      jobs[Int(job)] = ModelJob { is_finished: jobs[Int(job)].is_finished }
    }
    :delete(job) => {
      is_followed = jobs[Int(other_than(job))].follows
      expected = if is_followed {
        409
      } else if jobs[Int(job)].is_finished.is_empty() {
        404
      } else {
        204
      }

      expect delete("/jobs/{job}").status() == expected
      if expected == 204 { jobs[Int(job)] = ModelJob {} }
    }
    :power_cut => restart()
  }
}

test "the server agrees with a plain list of jobs" (actions: Actions) {
  set_time_limit(120s)
  with_server(() => {
    var jobs = List.filled(2, ModelJob {})
    opening: List<Action> = [:start(:a, :first), :start(:ab, :first)]
    for action in opening + actions {
      take_action(edit jobs, action)
      wait(2m)  // All the actions fit in the hour for which a run holds its id.
      expect get("/jobs").int_at("jobs.size") == jobs.count(job => not job.is_finished.is_empty())
      for name in JobName.all {
        job = jobs[Int(name)]
        report = get("/jobs/{name}")
        expect report.status() == if job.is_finished.is_empty() { 404 } else { 200 }
        if job.is_finished.is_empty() { continue }
        expect report.int_at("runs") == job.is_finished.size
        expect report.int_at("unfinished.count")
          == job.is_finished.count((_, is_done) => not is_done)
        expect report.json_at("schedule") == (job.pin else "null")
      }
    }
  })
}
