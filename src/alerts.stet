// The short list of what needs attention now.
import error
import json { Json }
import settings
import zone { Zone }
import server/http { Anyone, Request, Response }
import server/saved_state
import server/verbs { Verbs }
import ./board { Board }
import ./failures { is_open_failure, open_failures }
import ./mark { Mark }
import ./names { Name }
import ./scope { all_kinds, parse_kinds, Kind, Scope }
import ./snapshot { board_of }
import ./state { database, RunKey, State }
import ./stuck { stuck_runs }

pub fn add_routes(edit router: http.Router<()>) { router.read("GET /alerts", list) }

data Alert { job: Text, kind: Kind, count: Int, first: Moment, latest: Moment }

spec fn Alert.spans(self, job: Str, kind: Kind, time: Moment) -> Bool {
  @job == job and @kind == kind and @first <= time <= @latest
}

// Sums up a job's findings of one kind, if it has any.
fn alert_of(job: Str, kind: Kind, times: [Moment]) -> Alert? {
  claim (result is none) == times.is_empty()
  claim if result is some(alert) {
    alert.count == times.size
      and times.has(alert.first)
      and times.has(alert.latest)
      and every time in times { alert.spans(job, kind, time) }
  }

  Alert { job, kind, count: times.size, first: try times.min(), latest: try times.max() }
}

// `board` is the state's own.
fn alerts_on(state: State, board: Board, job: Str, now: Moment) -> List<Alert> {
  claim every key: RunKey {
    if key.0 == job and is_open_failure(state, key) {
      result.any(alert => alert.spans(job, :failed, key.1))
    }
  }

  history = board.history(job)
  acknowledged = state.acknowledged_of(job)
  held_to = board.verdict(job).schedule()
  var account = board.account(job, held_to, now)
  if held_to is some(schedule) {
    account.missed.retain(due => not acknowledged.covers_miss(due, schedule.tolerance_seconds))
    account.doubled.retain(started_at => not acknowledged.covers_doubled(started_at))
  }

  stuck = stuck_runs(history, now).filter(run => not acknowledged.covers_stuck(run))
  overlaps = history.overlaps().filter(overlap => not acknowledged.covers_overlap(overlap))
  Kind.all.filter_map(kind => match kind {
    :failed => alert_of(job, kind, open_failures(state, job))
    :stuck => alert_of(job, kind, stuck.map(run => run.started_at))
    :missed => alert_of(job, kind, account.missed)
    :overlap => alert_of(job, kind, overlaps.map(overlap => overlap.started_at))
    :doubled => alert_of(job, kind, account.doubled)
  })
}

fn alerts_in(state: State, zone: Zone, now: Moment) -> List<Alert> {
  // No failure that hasn't been acknowledged is left out, whatever the time or the job has done
  // since.
  claim every key: RunKey {
    if state.has_job(key.0) and is_open_failure(state, key) {
      result.any(alert => alert.spans(key.0, :failed, key.1))
    }
  }

  board = board_of(state, zone)
  alerts = board.histories.keys().flat_map(job => alerts_on(state, board, job, now))
  alerts.sorted_by(alert => (Int(alert.kind), alert.job[..]))
}

// Every job is still looked at, since one that's left out may lead one that's kept.
fn alerts_within(scope: Scope, state: State, zone: Zone, now: Moment) -> List<Alert> {
  // It's the whole list's alerts that match, unchanged and in the same order.
  claim result == alerts_in(state, zone, now).filter(alert => {
    (scope.job is none or scope.job == alert.job) and scope.kinds.has(alert.kind)
  })

  // Whoever asks for a job's failures is told of each that's open.
  claim every key: RunKey {
    if (scope.job is none or scope.job == key.0)
        and scope.kinds.has(:failed)
        and state.has_job(key.0)
        and is_open_failure(state, key) {
      result.any(alert => alert.spans(key.0, :failed, key.1))
    }
  }

  alerts_in(state, zone, now)
    .filter(alert => scope.has_job(alert.job) and scope.kinds.has(alert.kind))
}

data AlertList is Json { alerts: List<Alert>, mark: Text }

// It's empty when all is well, so that cron has nothing to mail.
fn AlertList.as_text(self) -> Text {
  if @alerts.is_empty() { return "" }
  lines = @alerts.map(alert => "{alert.job} {alert.kind} {alert.count} {alert.latest}\n")
  "{lines.join("")}mark {@mark}\n"
}

type Format = text

data Wanted { format: Format?, job: Text?, kind: Text? }
Wanted is http.Query { null_is_none = false }

fn Wanted.scope(self, state: State) -> Scope {
  kinds = (if @kind is some(names) { parse_kinds(names) } else { some(all_kinds) })
    else fail error.bad_request("A kind is failed, stuck, missed, overlap or doubled.")
  job = @job else return Scope { kinds }
  if not state.has_job(job) { fail error.not_found() }
  Scope { job: Name.of(job) else panic("a stored job has a valid name"), kinds }
}

fn list(_: Anyone, request: Request, wanted: Wanted) -> Response {
  zone = settings.Given<Zone>.get()

  // The clock is read second, so that no ping in the list arrived after the mark's time.
  saved = database.state()
  mark = Mark { stamp: saved.last_stamp, read_at: Clock.now(), scope: wanted.scope(saved) }
  alerts =
    saved_state.read(request, saved, state => alerts_within(mark.scope, state, zone, mark.read_at))
  reply = AlertList { alerts, mark: mark.text() }
  if wanted.format is none { http.json_of(200, reply) } else { http.text(200, reply.as_text()) }
}
