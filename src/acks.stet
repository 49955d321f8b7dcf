// The route that acknowledges a list of alerts.
import error
import server/http { Anyone, NoLimit, Request, Response }
import server/rules
import server/verbs { Verbs }
import ./acknowledged { Acknowledged }
import ./mark { Mark }
import ./state { database, State }

pub fn add_routes(edit router: http.Router<()>) { router.write("POST /alerts/ack", ack) }

// An empty `job` is an unknown one, or a script's unset variable would acknowledge every job.
data Ack { mark: Text, job: Text? }
Ack is http.Query { null_is_none = false }

fn bad_mark() -> error.Error {
  error.bad_request("That isn't a mark from a list of alerts.")
}

// Returns the jobs that the mark's list was about, or just the one that's named.
fn covered_jobs(state: State, mark: Mark, named: Text?) -> List<Text> {
  if mark.stamp > state.last_stamp { fail bad_mark() }
  if named is some(job) and not state.has_job(job) { fail error.not_found() }
  state.jobs.all()
    .keys()
    .filter(job => (named is none or named == job) and state.had_job(job, mark.stamp))
}

fn ack(_: Anyone<NoLimit>, request: Request, given: Ack) -> Response {
  mark = Mark.parse(given.mark) else fail bad_mark()
  database.write(request, rules.no_caller(), (state, _) => {
    // A list that was read while the clock was fast mustn't silence what's still to come.
    through = min(mark.read_at, Clock.now())
    for job in covered_jobs(state, mark, given.job) {
      state.acknowledge(job, Acknowledged { stamp: mark.stamp, through })
    }

    http.empty(204)
  })
}
