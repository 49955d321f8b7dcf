// The routes that scripts call as they start and finish, and the list of what they sent.
import error
import json { Json }
import server/http { Anyone, Body, Created, NoLimit, Reply, Request, Response }
import server/rules
import server/verbs { Verbs }
import ./inputs { checked_time, PageSize }
import ./names { Name }
import ./state { database, max_jobs, ExitCode, RunKey, RunRow, State }
import ./strays { refuse_strays }

pub fn add_routes(edit router: http.Router<()>) {
  router.write("POST /jobs/:job/start", start)
  router.write("POST /jobs/:job/finish", finish)
  router.read("GET /jobs/:job/runs", list_runs)
}

// A ping has no body, so that a bare `curl -X POST` can send one.
data Ping is http.Query { run: Name?, at: Moment? }

// An empty `exit` is told from none, or a script's unset variable would pass for a success.
data Ending is http.Query { exit: ExitCode?? }

fn Ending.checked_exit(self) -> ExitCode? {
  given = try @exit
  given else fail error.bad_request("An exit code must be 0 to 255.")
}

data RunReply { run: Text, started_at: Moment, finished_at: Moment?, exit: ExitCode? }

RunReply is Json { writes_null = true }

fn RunReply.of(key: RunKey, row: RunRow) -> RunReply {
  RunReply { run: key.2, started_at: key.1, finished_at: row.finished_at, exit: row.exit }
}

fn start(_: Anyone<NoLimit>, request: Request, job: Name, ping: Ping, body: Body) -> Response {
  claim before State.add_job(_, name, _) { name == job }

  refuse_strays(request, body, ["run", "at"])
  database.write(request, rules.no_caller(), (state, tx) => {
    record_start(edit state, job, ping.run else tx.new_id(), ping.at, tx.now)
  })
}

// Process ids come round again, so a run only holds its id for this long on each side of its start.
const id_hold = 1h

fn record_start(edit state: State, job: Name, id: Text, given: Moment?, now: Moment) -> Response {
  at = checked_time(given, now)
  if state.jobs.has(job) and not state.has_job(job) {
    fail error.conflict("That job is still being deleted.", code: "being_deleted")
  }

  namesakes = state.runs
    .all_with_key(it => it.id, (job, id))
    .from((job, at - id_hold))
    .through((job, at + id_hold))
    .to_list()
  for (key, row) in namesakes {
    is_retry = if given is none { row.finished_at is none } else { at == key.1 }
    if is_retry { return http.json_of(200, RunReply.of(key, row)) }
  }

  if not namesakes.is_empty() {
    fail error.conflict("Another run has that id.", code: "run_id_taken")
  }

  start_stamp = state.new_stamp(now)
  if not state.jobs.has(job) {
    if state.jobs.size() >= max_jobs {
      fail error.conflict("There's no room for another job.", code: "too_many_jobs")
    }

    state.add_job(job, start_stamp)
  }

  state.runs.insert((job, at, id), RunRow { start_stamp })
  Created(RunReply { run: id, started_at: at, finished_at: none, exit: none }).respond()
}

// A finish belongs to the latest run that had begun and has its id, or with no id, is unfinished.
// If it went to the earliest, one crash would pair every later finish with the wrong start.
fn run_to_finish(state: State, job: Name, id: Name?, at: Moment) -> (RunKey, RunRow)? {
  // A finish never goes to another job's run, to one with another id, or with no id, to a finished
  // one.
  claim if result is some((key, row)) {
    key.0 == job
      and state.has_job(job)
      and state.runs.row(key) == row
      and if id is some(given) { key.2 == given } else { row.finished_at is none }
  }

  if not state.has_job(job) { return none }
  if id is some(given) {
    begun = state.runs.all_with_key(it => it.id, (job, given)).through((job, at))
    if begun.reversed().limit(1).to_list().first() is some(latest) { return latest }

    // If they all began later, the first of them says why the finish is refused.
    return state.runs.all_with_key(it => it.id, (job, given)).limit(1).to_list().first()
  }

  unfinished = state.runs.all_by(it => it.unfinished).under(job).through((job, at))
  (key, row) = try unfinished.reversed().limit(1).to_list().first()

  // If this finish's own start was lost, an old crash would otherwise overlap every run since.
  is_superseded = state.runs.all().under(job).after(key).through((job, at)).count() > 0
  if is_superseded and at - key.1 > 24h { none } else { (key, row) }
}

fn finish(
  _: Anyone<NoLimit>,
  request: Request,
  job: Name,
  ping: Ping,
  ending: Ending,
  body: Body,
) -> Response {
  refuse_strays(request, body, ["run", "at", "exit"])
  exit = ending.checked_exit()
  database.write(request, rules.no_caller(), (state, tx) => {
    record_finish(edit state, job, ping.run, ping.at, exit, tx.now)
  })
}

fn record_finish(
  edit state: State,
  job: Name,
  id: Name?,
  given: Moment?,
  exit: ExitCode?,
  now: Moment,
) -> Response {
  at = checked_time(given, now)
  (key, row) = run_to_finish(state, job, id, at)
    else fail error.new(404, "No such run has started.", code: "not_started")

  if row.finished_at is some(finished_at) and given is not none and at != finished_at {
    fail error.conflict("That run finished at another time.", code: "already_finished")
  }

  if row.finished_at is not none and exit is not none and exit != row.exit {
    fail error.conflict("That run didn't finish with that exit code.", code: "already_finished")
  }

  if at < key.1 {
    fail error.conflict("That's before the run started.", code: "before_start")
  }

  if row.finished_at is not none { return http.json_of(200, RunReply.of(key, row)) }
  finished = RunRow { ..row, finished_at: at, exit, finish_stamp: state.new_stamp(now) }
  state.runs.put(key, finished)
  http.json_of(200, RunReply.of(key, finished))
}

data WantedRuns is http.Query { from: Text = "", limit: PageSize = 50 }
data RunPage { runs: List<RunReply>, next: Text? }

RunPage is Json { writes_null = true }

fn list_runs(_: Anyone, request: Request, job: Name, wanted: WantedRuns) -> RunPage {
  database.read(request, state => {
    if not state.has_job(job) { fail error.not_found() }
    latest_first = state.runs.all().under(job).reversed()
    page = latest_first.page(wanted.from, wanted.limit, (key, row) => some(RunReply.of(key, row)))
    RunPage { runs: page.items, next: page.next }
  })
}
