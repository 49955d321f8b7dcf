import ./samples { at }

type Kind = start | finish

// Returns a ping's status, and the run in its reply or why it was refused.
fn send(
  edit state: State,
  kind: Kind,
  job: Name,
  id: Name,
  given: Moment?,
  now: Moment,
  exit: ExitCode? = none,
) -> Text {
  response = match kind {
    :start => record_start(edit state, job, id, given, now)
    :finish => record_finish(edit state, job, id, given, exit, now)
  } catch e {
    return "{e.status} {e.code}"
  }

  "{response.status} {(response.bytes() else panic("a reply has a body")).utf8_lossy()}"
}

fn reply(
  status: Int,
  run: Str,
  started_at: Moment,
  finished_at: Moment? = none,
  exit: ExitCode? = none,
) -> Text {
  "{status} {json.encode(RunReply { run, started_at, finished_at, exit })}"
}

test "an id is free for another run after an hour" {
  var state = State.empty()
  first = at("2027-01-08 10:00")
  second = first + 1h + 1s
  expect send(edit state, :start, "job", "a", none, first) == reply(201, "a", first)
  expect send(edit state, :start, "job", "a", none, first + 1h) == reply(200, "a", first)
  expect send(edit state, :start, "job", "a", none, second) == reply(201, "a", second)
  expect send(edit state, :start, "job", "a", first, second) == reply(200, "a", first)
  expect send(edit state, :start, "job", "a", first + 30m, second) == "409 run_id_taken"

  now = at("2027-01-08 11:10")
  expect send(edit state, :finish, "job", "a", first - 1m, now) == "409 before_start"
  for (run, finish) in [(first, first + 5m), (second, first + 65m)] {
    expect send(edit state, :finish, "job", "a", finish, now) == reply(200, "a", run, finish)
  }
}

// A plain model of one job's runs, which are in the order that they started. A ping for the model
// returns what `send` should.
data Model { runs: List<RunReply> = [] }

fn Model.start(edit self, id: Str, given: Moment?, now: Moment) -> Text {
  time = given else now
  namesakes = @runs.filter(run => run.run == id)
  for run in namesakes {
    is_going = run.finished_at is none and now - run.started_at <= 1h
    if given == run.started_at or (given is none and is_going) {
      return reply(200, id, run.started_at, run.finished_at, run.exit)
    }
  }

  if namesakes.any(run => (run.started_at - time).abs() <= 1h) { return "409 run_id_taken" }
  @runs.push(RunReply { run: id, started_at: time, finished_at: none, exit: none })
  @runs.sort_by(run => (run.started_at, run.run[..]))
  reply(201, id, time)
}

fn Model.finish(edit self, id: Str, given: Moment?, exit: ExitCode?, now: Moment) -> Text {
  time = given else now
  first = @runs.find_where(run => run.run == id) else return "404 not_started"
  edit run =
    @runs[@runs.find_last_where(run => run.run == id and run.started_at <= time) else first]
  if given is not none and (run.finished_at else time) != time { return "409 already_finished" }
  if run.finished_at is not none and (exit else run.exit) != run.exit {
    return "409 already_finished"
  }

  if time < run.started_at { return "409 before_start" }
  run.finished_at = run.finished_at else time
  run.exit = run.exit else exit
  reply(200, id, run.started_at, run.finished_at, run.exit)
}

// One name begins the other, so that their rows are neighbors in the store.
type Word = a | ab

// Times are half hours, give or take a millisecond, so that runs are often about an hour apart.
type HalfHours = Int where 0 <= it <= 4
type Nudge = Int where -1 <= it <= 1
type FewCodes = Int where 0 <= it <= 2

data DrawnPing {
  kind: Kind,
  job: Word,
  id: Word,
  after: HalfHours,
  ago: (HalfHours, Nudge)?,
  exit: FewCodes?,
}

test "however ids are reused, each ping goes to its own run and none is lost" (
  pings: List<DrawnPing>,
) {
  var state = State.empty(), models = List.filled(2, Model {}), now = at("2027-01-08 00:00")
  for ping in pings {
    now += 30m * ping.after
    given = ping.ago.map(((half_hours, nudge)) => now - 30m * half_hours + 1ms * nudge)
    exit = ping.exit.map(code => ExitCode(code))
    edit model = models[Int(ping.job)]
    expected = match ping.kind {
      :start => model.start(ping.id.name, given, now)
      :finish => model.finish(ping.id.name, given, exit, now)
    }

    expect send(edit state, ping.kind, Name(ping.job.name), Name(ping.id.name), given, now, exit)
      == expected
  }

  for job in Word.all {
    stored = state.runs.all().under(job.name).to_list()
    expect stored.map(((key, row)) => RunReply.of(key, row)) == models[Int(job)].runs
  }
}
