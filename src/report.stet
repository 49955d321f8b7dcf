// What the developer reads about a job, and the routes that show it.
import error
import json { Json }
import server/http { Anyone, Request }
import server/verbs { Verbs }
import ./history { History, Overlap }
import ./pings { PageSize }
import ./state { database, Name }
import ./trend { trend_of, Trend }

pub fn add_routes(edit router: http.Router<()>) {
  router.read("GET /jobs", list)
  router.read("GET /jobs/:job", show)
}

// Which part of each list of findings to show.
data Wanted is http.Query { limit: PageSize = 10, skip: Size = 0 }

// `count` covers the whole list, and `latest` is a part of it, newest first.
data Findings<T> { count: Int, latest: List<T> }

fn Wanted.part_of<T: Copy>(self, findings: [T]) -> Findings<T> {
  older = findings[..max(findings.size - @skip, 0)]
  Findings { count: findings.size, latest: older.last_items(@limit).reversed() }
}

data Report {
  job: Text,
  runs: Int,
  last_start: Moment?,
  overlaps: Findings<Overlap>,
  unfinished: Findings<Moment>,
  duration: Trend?,
}

Report is Json { writes_null = true }

fn report_on(job: Str, history: History, wanted: Wanted) -> Report {
  Report {
    job,
    runs: history.runs.size,
    last_start: history.starts.last(),
    overlaps: wanted.part_of(history.overlaps()),
    unfinished: wanted.part_of(history.unfinished()),
    duration: trend_of(history),
  }
}

data Reports is Json { jobs: List<Report> }

fn list(_: Anyone, request: Request, wanted: Wanted) -> Reports {
  database.read(request, state => {
    Reports { jobs: state.histories().map((job, history) => report_on(job, history, wanted)) }
  })
}

fn show(_: Anyone, request: Request, job: Name, wanted: Wanted) -> Report {
  database.read(request, state => {
    histories = state.histories()
    report_on(job, error.found(histories.get(job)), wanted)
  })
}
