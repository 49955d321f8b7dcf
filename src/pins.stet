// The routes that pin and unpin a job's schedule.
import error
import json { Json }
import settings
import zone { Zone }
import server/http { Anyone, NoLimit, Request, Response }
import server/rules
import server/verbs { Verbs }
import ./board { Board }
import ./calendar
import ./pings { checked_time }
import ./schedule { min_period, Days, Pattern, Schedule, Slack, Tolerance }
import ./state { database, Name, State }

pub fn add_routes(edit router: http.Router<()>) {
  router.write("POST /jobs/:job/pin", pin_learned)
  router.write("PUT /jobs/:job/pin", pin_given)
  router.write("DELETE /jobs/:job/pin", unpin)
}

data GivenPin is Json {
  pattern: Pattern,
  days: Days = calendar.every_day,
  tolerance_seconds: Tolerance?,
  since: Moment?,
}

fn unknown_leader() -> error.Error {
  error.bad_request("A job can only follow another job that has run.", code: "unknown_leader")
}

fn GivenPin.schedule_for(self, board: Board, job: Str, now: Moment) -> Schedule {
  first_start = error.found(board.histories.get(job)?.starts.first())
  if @pattern.leader() is some(leader) and (leader == job or not board.histories.has(leader)) {
    fail unknown_leader()
  }

  spacing = @pattern.spacing(board.leader_finishes(@pattern))
  if spacing < min_period {
    fail error.bad_request("Times must be at least a minute apart.")
  }

  // If the windows of two slots met, the run for the second could hide that the first was missed.
  tolerance = @tolerance_seconds else Slack.tight.tolerance(spacing)
  if tolerance * 2 >= spacing {
    fail error.bad_request("The tolerance must be under half of the time between slots.")
  }

  since = if @since is none { first_start - tolerance } else { checked_time(@since, now) }
  Schedule { pattern: @pattern, days: @days, tolerance_seconds: tolerance, since }
}

// Both ways of pinning work out the schedule in a read, so that pings needn't wait for that.
fn pin_given(_: Anyone<NoLimit>, request: Request, job: Name, given: GivenPin) -> Response {
  claim before State.set_pin(_, name, _) { name == job }

  zone = settings.Given<Zone>.get()
  now = Clock.now()
  schedule = database.read(request, state => given.schedule_for(state.board(zone), job, now))
  database.write(request, rules.no_caller(), (state, _) => save(edit state, job, schedule))
}

// A job that's already pinned keeps its pin, so a retry can't swap it for a newer guess.
fn pin_learned(_: Anyone<NoLimit>, request: Request, job: Name) -> Response {
  claim before State.set_pin(state, name, pin) {
    name == job and if state.jobs.row(job)?.pin is some(kept) { pin == kept }
  }

  zone = settings.Given<Zone>.get()
  schedule = database.read(request, state => {
    if not state.has_job(job) { fail error.not_found() }
    state.board(zone).verdict(job).schedule()
      else fail error.conflict("No schedule has been learned.", code: "no_schedule")
  })

  database.write(request, rules.no_caller(), (state, _) => {
    pin = state.jobs.get(job)?.pin else schedule
    save(edit state, job, pin)
  })
}

fn save(edit state: State, job: Name, pin: Schedule) -> Response {
  if pin.pattern.leader() is some(leader) and not state.has_job(leader) { fail unknown_leader() }
  set_pin(edit state, job, pin)
  http.json_of(200, pin)
}

fn unpin(_: Anyone<NoLimit>, request: Request, job: Name) -> Response {
  claim before State.set_pin(_, name, _) { name == job }

  database.write(request, rules.no_caller(), (state, _) => {
    set_pin(edit state, job, none)
    http.empty(204)
  })
}

fn set_pin(edit state: State, job: Name, pin: Schedule?) {
  if not state.set_pin(job, pin) { fail error.not_found() }
}
