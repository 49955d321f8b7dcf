// Deleting a job. It's marked first, which hides it at once, and then its runs go a batch at a
// time.
import error
import server/http { Anyone, Body, NoLimit, Request, Response }
import server/rules
import server/verbs { Verbs }
import ./names { Name }
import ./state { database, State }
import ./strays { refuse_strays }

pub fn add_routes(edit router: http.Router<()>) { router.write("DELETE /jobs/:job", delete) }

fn delete(_: Anyone<NoLimit>, request: Request, job: Name, body: Body) -> Response {
  claim before State.mark_deleted(_, name) { name == job }
  claim before State.remove_job(_, name) { name == job }

  refuse_strays(request, body, [])
  response = database.write(request, rules.no_caller(), (state, _) => {
    if state.is_pinned_leader(job) {
      fail error.conflict("Another job is pinned to follow it.", code: "has_follower")
    }

    if not state.mark_deleted(job) { fail error.not_found() }
    http.empty(204)
  })

  purge(job)
  response
}

// Other writers wait for a change, so one removes no more runs than this.
const batch_size = 2000

fn purge(job: Text) {
  while database.change(rules.no_caller(), (state, _) => purge_some(edit state, job, batch_size)) {}
}

// Returns whether there may be more to remove.
fn purge_some(edit state: State, job: Text, limit: Int) -> Bool {
  if state.jobs.get(job)?.is_deleted != true { return false }
  if not state.replaced_pins.remove_range(:under(job), limit).is_empty() { return true }
  if state.runs.count_under(job) == 0 {
    state.remove_job(job)
    return false
  }

  _ = state.runs.remove_range(:under(job), limit)
  true
}

// Finishes the deletions that a crash cut short, so that their names can be used again.
pub fn resume() {
  for (name, job) in database.state().jobs.all().to_list() {
    if job.is_deleted { purge(name) }
  }
}
