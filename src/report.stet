// What the developer reads about a job, and the routes that show it.
import error
import json { Json }
import settings
import zone { Zone }
import server/http { Anyone, Request }
import server/verbs { Verbs }
import ./account { account_of, judged_count, Account }
import ./board { Board, Verdict }
import ./calendar { is_weekend }
import ./forecast { next_start }
import ./history { Overlap }
import ./inputs { PageSize }
import ./ledger { Totals }
import ./names { Name }
import ./schedule { Schedule }
import ./snapshot { board_of }
import ./state { database }
import ./trend { trend_of, Trend }

pub fn add_routes(edit router: http.Router<()>) {
  router.read("GET /jobs", list)
  router.read("GET /jobs/:job", show)
}

// Which part of each list of findings to show.
data Wanted is http.Query { limit: PageSize = 10, skip: Size = 0 }

// `count` covers the whole list, and `latest` is a part of it, newest first.
data Findings<T> { count: Int, latest: List<T> }

// Whether `part` counts them all, and has the latest `limit` after the latest `skip`.
spec fn Wanted.selects<T: Copy>(self, part: Findings<T>, findings: [T]) -> Bool {
  part.count == findings.size
    and part.latest.size == min(@limit, max(findings.size - @skip, 0))
    and every i, shown in part.latest { identical(shown, findings[findings.size - 1 - @skip - i]) }
}

fn Wanted.part_of<T: Copy>(self, findings: [T]) -> Findings<T> {
  claim @selects(result, findings)
  claim every shown in result.latest { findings.any(finding => identical(finding, shown)) }

  older = findings[..max(findings.size - @skip, 0)]
  Findings { count: findings.size, latest: older.last_items(@limit).reversed() }
}

data Report {
  job: Text,
  basis: Text,
  schedule: Schedule?,
  runs: Int,
  last_start: Moment?,
  next_start: Moment?,
  slots: Totals,
  missed: Findings<Moment>,
  doubled: Findings<Moment>,
  unscheduled: Findings<Moment>,
  overlaps: Findings<Overlap>,
  unfinished: Findings<Moment>,
  failed: Findings<Moment>,
  duration: Trend?,
}

Report is Json { writes_null = true }

spec fn Report.shows(self, account: Account, wanted: Wanted) -> Bool {
  @slots == account.slots
    and wanted.selects(@missed, account.missed)
    and wanted.selects(@doubled, account.doubled)
    and wanted.selects(@unscheduled, account.unscheduled)
}

table basis_of(verdict: Verdict) -> Str {
  :pinned(_)    => "pinned"
  :learned(_)   => "learned"
  :too_few_runs => "too_few_runs"
  :irregular    => "irregular"
}

fn report_on(
  board: Board,
  verdicts: Map<Text, Verdict>,
  job: Str,
  now: Moment,
  wanted: Wanted,
) -> Report {
  // It shows the schedule that the job is held to, and says truly where that came from.
  claim result.job == job and result.runs == board.history(job).starts.size
  claim match verdicts[job] {
    :pinned(schedule) => result.basis == "pinned" and result.schedule == schedule
    :learned(schedule) => result.basis == "learned" and result.schedule == schedule
    :too_few_runs => result.basis == "too_few_runs" and result.schedule is none
    :irregular => result.basis == "irregular" and result.schedule is none
  }

  // Its findings are those of the schedule that it shows. With no schedule there are none.
  claim if result.schedule is some(schedule) {
    result.shows(
      account_of(
        schedule,
        board.zone,
        board.leader_finishes(schedule.pattern),
        board.history(job).starts,
        now,
      ),
      wanted,
    )
  } else {
    result.slots.past == 0 and result.shows(Account {}, wanted)
  }

  claim wanted.selects(result.failed, board.history(job).failed())

  // Its numbers agree.
  claim result.missed.count == result.slots.missed
  claim result.slots.past == result.slots.filled + result.slots.missed
  claim if result.schedule is some(schedule) {
    result.slots.filled + result.doubled.count + result.unscheduled.count == judged_count(
      schedule,
      board.zone,
      board.leader_finishes(schedule.pattern),
      board.history(job).starts,
      now,
    )
  }

  // A job that has only run on weekdays is never reported missing on a weekend.
  claim if board.history(job).starts.all(start => not is_weekend(board.zone, start)) {
    every due in result.missed.latest { not is_weekend(board.zone, due) }
  }

  history = board.history(job)
  verdict = verdicts[job]
  account = board.account(job, verdict.schedule(), now)
  Report {
    job,
    basis: basis_of(verdict),
    schedule: verdict.schedule(),
    runs: history.runs.size,
    last_start: history.starts.last(),
    next_start: next_start(board, verdicts, job, now),
    slots: account.slots,
    missed: wanted.part_of(account.missed),
    doubled: wanted.part_of(account.doubled),
    unscheduled: wanted.part_of(account.unscheduled),
    overlaps: wanted.part_of(history.overlaps()),
    unfinished: wanted.part_of(history.unfinished()),
    failed: wanted.part_of(history.failed()),
    duration: trend_of(history),
  }
}

fn reports_on(board: Board, jobs: [Text], now: Moment, wanted: Wanted) -> List<Report> {
  // Each job has its report, which shows its pin if it has one.
  claim result.size == jobs.size
  claim every i, report in result {
    report.job == jobs[i]
      and report.schedule == board.verdict(jobs[i]).schedule()
      and report.basis == basis_of(board.verdict(jobs[i]))
  }

  claim every i, report in result {
    if board.pins.get(jobs[i]) is some(pin) { report.basis == "pinned" and report.schedule == pin }
  }

  // It's made for the time and the page that were asked for, so `report_on`'s claims hold of it.
  claim every i, report in result {
    identical(report, report_on(board, board.verdicts(jobs), jobs[i], now, wanted))
  }

  verdicts = board.verdicts(jobs)
  jobs.map(job => report_on(board, verdicts, job, now, wanted))
}

data Reports is Json { jobs: List<Report> }

fn list(_: Anyone, request: Request, wanted: Wanted) -> Reports {
  zone = settings.Given<Zone>.get()
  now = Clock.now()
  database.read(request, state => {
    board = board_of(state, zone)
    Reports { jobs: reports_on(board, board.histories.keys(), now, wanted) }
  })
}

fn show(_: Anyone, request: Request, job: Name, wanted: Wanted) -> Report {
  zone = settings.Given<Zone>.get()
  now = Clock.now()
  database.read(request, state => {
    if not state.has_job(job) { fail error.not_found() }
    reports_on(board_of(state, zone), [job], now, wanted)[0]
  })
}
