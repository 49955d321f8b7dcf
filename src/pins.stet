// The routes that pin and unpin a job's schedule.
import error
import json { Json }
import settings
import zone { Zone }
import server/http { Anyone, Body, NoLimit, Request, Response }
import server/rules
import server/verbs { Verbs }
import ./board { Board }
import ./calendar
import ./names { Name }
import ./inputs { checked_time }
import ./schedule { min_period, Days, Pattern, Schedule, Slack, Tolerance }
import ./snapshot { board_of }
import ./state { database, RunKey, State }
import ./strays { refuse_stray_params, refuse_strays }

pub fn add_routes(edit router: http.Router<()>) {
  router.write("POST /jobs/:job/pin", pin_learned)
  router.write("PUT /jobs/:job/pin", pin_given)
  router.write("DELETE /jobs/:job/pin", unpin)
}

data GivenPin is Json {
  pattern: Pattern,
  days: Days = calendar.every_day,
  tolerance_seconds: Tolerance?,
  since: Moment?,
}

fn unknown_leader() -> error.Error {
  error.bad_request("A job can only follow another job that has run.", code: "unknown_leader")
}

fn GivenPin.schedule_for(self, board: Board, job: Str, now: Moment) -> Schedule {
  first_start = error.found(board.histories.get(job)?.starts.first())
  if @pattern.leader() is some(leader) and (leader == job or not board.histories.has(leader)) {
    fail unknown_leader()
  }

  spacing = @pattern.spacing(board.leader_finishes(@pattern))
  if spacing < min_period {
    fail error.bad_request("Times must be at least a minute apart.")
  }

  // If the windows of two slots met, the run for the second could hide that the first was missed.
  tolerance = @tolerance_seconds else Slack.tight.tolerance(spacing)
  if tolerance * 2 >= spacing {
    fail error.bad_request("The tolerance must be under half of the time between slots.")
  }

  since = if @since is none { first_start - tolerance } else { checked_time(@since, now) }
  Schedule { pattern: @pattern, days: @days, tolerance_seconds: tolerance, since }
}

// A schedule is worked out in a read, so that pings needn't wait for that, and saved by a later
// write. Meanwhile a job may be deleted and another given its name. A run only goes with its job,
// so the latest runs of the job and its leader show whether they're still the same jobs.
data Draft { schedule: Schedule, latest_runs: List<RunKey> }

fn Draft.new(state: State, job: Text, take schedule: Schedule) -> Draft {
  var names: List<Text> = [job]
  if schedule.pattern.leader() is some(leader) { names.push(leader) }
  latest_runs = names.flat_map(name => state.runs.all().under(name).reversed().limit(1).keys())
  Draft { schedule, latest_runs }
}

fn Draft.checked(self, state: State, job: Name) -> Schedule {
  for key in @latest_runs {
    if not state.runs.has(key) {
      fail if key.0 == job { error.not_found() } else { unknown_leader() }
    }
  }

  @schedule
}

fn pin_given(_: Anyone<NoLimit>, request: Request, job: Name, given: GivenPin) -> Response {
  claim before State.set_pin(_, name, _, _) { name == job }

  refuse_stray_params(request, [])
  zone = settings.Given<Zone>.get()
  now = Clock.now()
  draft = database.read(request, state => {
    Draft(state, job, given.schedule_for(board_of(state, zone), job, now))
  })

  database.write(request, rules.no_caller(), (state, tx) => {
    save(edit state, job, draft.checked(state, job), tx.now)
  })
}

// A job that's already pinned keeps its pin, so a retry can't swap it for a newer guess. Only the
// write looks for that pin, since one that the read saw may be gone by then.
fn pin_learned(_: Anyone<NoLimit>, request: Request, job: Name, body: Body) -> Response {
  claim before State.set_pin(state, name, pin, _) {
    name == job and if state.jobs.row(job)?.pin is some(kept) { pin == kept }
  }

  refuse_strays(request, body, [])
  zone = settings.Given<Zone>.get()
  learned = database.read(request, state => {
    if not state.has_job(job) { fail error.not_found() }
    unpinned = Board { ..board_of(state, zone), pins: Map() }
    unpinned.verdict(job).schedule().map(schedule => Draft(state, job, schedule))
  })

  database.write(request, rules.no_caller(), (state, tx) => {
    if not state.has_job(job) { fail error.not_found() }
    if state.jobs.get(job)?.pin is some(kept) { return save(edit state, job, kept, tx.now) }
    draft = learned else fail error.conflict("No schedule has been learned.", code: "no_schedule")
    save(edit state, job, draft.checked(state, job), tx.now)
  })
}

fn save(edit state: State, job: Name, pin: Schedule, now: Moment) -> Response {
  if pin.pattern.leader() is some(leader) and not state.has_job(leader) { fail unknown_leader() }
  set_pin(edit state, job, pin, now)
  http.json_of(200, pin)
}

fn unpin(_: Anyone<NoLimit>, request: Request, job: Name, body: Body) -> Response {
  claim before State.set_pin(_, name, _, _) { name == job }

  refuse_strays(request, body, [])
  database.write(request, rules.no_caller(), (state, tx) => {
    set_pin(edit state, job, none, tx.now)
    http.empty(204)
  })
}

fn set_pin(edit state: State, job: Name, pin: Schedule?, now: Moment) {
  if not state.set_pin(job, pin, now) { fail error.not_found() }
}
