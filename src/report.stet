// What the developer reads about a job, and the routes that show it.
import error
import json { Json }
import settings
import zone { Zone }
import server/http { Anyone, Request }
import server/verbs { Verbs }
import ./account { account_of, Account }
import ./board { Board, Verdict }
import ./forecast { next_start }
import ./history { Overlap }
import ./ledger { Totals }
import ./pings { PageSize }
import ./schedule { Schedule }
import ./state { database, Name }
import ./trend { trend_of, Trend }

pub fn add_routes(edit router: http.Router<()>) {
  router.read("GET /jobs", list)
  router.read("GET /jobs/:job", show)
}

// Which part of each list of findings to show.
data Wanted is http.Query { limit: PageSize = 10, skip: Size = 0 }

// `count` covers the whole list, and `latest` is a part of it, newest first.
data Findings<T> { count: Int, latest: List<T> }

fn Wanted.part_of<T: Copy>(self, findings: [T]) -> Findings<T> {
  older = findings[..max(findings.size - @skip, 0)]
  Findings { count: findings.size, latest: older.last_items(@limit).reversed() }
}

data Report {
  job: Text,
  basis: Text,
  schedule: Schedule?,
  runs: Int,
  last_start: Moment?,
  next_start: Moment?,
  slots: Totals,
  missed: Findings<Moment>,
  doubled: Findings<Moment>,
  unscheduled: Findings<Moment>,
  overlaps: Findings<Overlap>,
  unfinished: Findings<Moment>,
  duration: Trend?,
}

Report is Json { writes_null = true }

table basis_of(verdict: Verdict) -> Str {
  :pinned(_)    => "pinned"
  :learned(_)   => "learned"
  :too_few_runs => "too_few_runs"
  :irregular    => "irregular"
}

fn report_on(
  board: Board,
  verdicts: Map<Text, Verdict>,
  job: Str,
  now: Moment,
  wanted: Wanted,
) -> Report {
  history = board.history(job)
  verdict = verdicts[job]
  account = if verdict.schedule() is some(schedule) {
    account_of(schedule, board.zone, board.leader_finishes(schedule.pattern), history.starts, now)
  } else {
    Account {}
  }

  Report {
    job,
    basis: basis_of(verdict),
    schedule: verdict.schedule(),
    runs: history.runs.size,
    last_start: history.starts.last(),
    next_start: next_start(board, verdicts, job, now),
    slots: account.slots,
    missed: wanted.part_of(account.missed),
    doubled: wanted.part_of(account.doubled),
    unscheduled: wanted.part_of(account.unscheduled),
    overlaps: wanted.part_of(history.overlaps()),
    unfinished: wanted.part_of(history.unfinished()),
    duration: trend_of(history),
  }
}

data Reports is Json { jobs: List<Report> }

fn list(_: Anyone, request: Request, wanted: Wanted) -> Reports {
  zone = settings.Given<Zone>.get()
  now = Clock.now()
  database.read(request, state => {
    board = state.board(zone)
    jobs = board.histories.keys()
    verdicts = board.verdicts(jobs)
    Reports { jobs: jobs.map(job => report_on(board, verdicts, job, now, wanted)) }
  })
}

fn show(_: Anyone, request: Request, job: Name, wanted: Wanted) -> Report {
  zone = settings.Given<Zone>.get()
  now = Clock.now()
  database.read(request, state => {
    if not state.has_job(job) { fail error.not_found() }
    board = state.board(zone)
    report_on(board, board.verdicts([job]), job, now, wanted)
  })
}
