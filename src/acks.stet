// The route that acknowledges a list of alerts.
import error
import settings
import zone { Zone }
import server/http { Anyone, Body, NoLimit, Request, Response }
import server/rules
import server/verbs { Verbs }
import ./acknowledged { Acknowledged }
import ./board { Board }
import ./calendar { day }
import ./failures { is_open_failure }
import ./mark { Mark, Stamp }
import ./scope { Kind, Kinds }
import ./snapshot { board_of }
import ./state { database, RunKey, State }
import ./strays { refuse_strays }
import ./stuck { stuck_spans }

pub fn add_routes(edit router: http.Router<()>) { router.write("POST /alerts/ack", ack) }

// An empty `job` is an unknown one, or a script's unset variable would acknowledge every job.
data Ack { mark: Text, job: Text? }
Ack is http.Query { null_is_none = false }

fn bad_mark() -> error.Error {
  error.bad_request("That isn't a mark from a list of alerts.")
}

// Returns the jobs that the mark's list was about, or just the one that's named.
fn covered_jobs(state: State, mark: Mark, named: Text?) -> List<Text> {
  if mark.stamp > state.last_stamp { fail bad_mark() }
  if named is some(job) and not state.has_job(job) { fail error.not_found() }
  state.jobs.all()
    .keys()
    .filter(job => mark.scope.has_job(job))
    .filter(job => (named is none or named == job) and state.had_job(job, mark.stamp))
}

data RecentSlot { due: Moment, is_past: Bool }

// Returns a job's slots of the past day, which is longer than any tolerance.
fn recent_slots(board: Board, job: Str, now: Moment) -> List<RecentSlot> {
  schedule = board.verdict(job).schedule() else return []

  // The leader of a pin that has been replaced may have been deleted too.
  if schedule.pattern.leader() is some(leader) and not board.histories.has(leader) { return [] }
  slots = schedule.slots(board.zone, board.leader_finishes(schedule.pattern), now - day, now)
  slots.map(due => RecentSlot { due, is_past: now - due > schedule.tolerance_seconds })
}

// Returns the earliest time of the job's pings since this stamp, leaving out history that was sent
// late.
fn first_ping_after(state: State, job: Str, stamp: Stamp) -> Moment? {
  var times = List<Moment>()
  for stored in state.runs.all().under(job) {
    row = stored.value()
    for (time, arrived) in [
      (some(stored.key().1), row.start_stamp),
      (row.finished_at, row.finish_stamp),
    ] {
      if arrived > stamp and time is some(at) and at >= arrived.round_down(1ms) { times.push(at) }
    }
  }

  times.min()
}

// Returns what had happened to a job by a mark, of every kind. `listed` is the board that the
// mark's list was made from.
fn acknowledged_by(mark: Mark, state: State, listed: Board, job: Str) -> Acknowledged {
  slots = recent_slots(listed, job, mark.read_at)

  // A ping that was still being saved wasn't in the list, though its time had come.
  unsaved = first_ping_after(state, job, mark.stamp).map(at => at - 1us)
  through = min(mark.read_at, unsaved else mark.read_at)
  Acknowledged {
    stamp: mark.stamp,
    stuck_through: through,
    missed_through: through,
    overlap_through: through,
    doubled_through: through,
    stuck: stuck_spans(listed.history(job), mark.read_at),
    last_past_slot: slots.last_where(slot => slot.is_past)?.due else Moment.epoch(),
    first_open_slot: slots.first_where(slot => not slot.is_past)?.due else mark.read_at,
  }
}

// This is worked out in a read, so that pings needn't wait for it.
fn draft(state: State, zone: Zone, mark: Mark, named: Text?) -> Map<Text, Acknowledged> {
  claim if succeeds {
    every job, acknowledged in result {
      acknowledged.stamp == mark.stamp
        and (named is none or named == job)
        and (mark.scope.job is none or mark.scope.job == job)
    }
  }

  jobs = covered_jobs(state, mark, named)
  listed = board_of(state, zone, as_of: mark.stamp)
  Map.of(jobs, job => (job, acknowledged_by(mark, state, listed, job)))
}

// A job may have been deleted since the draft was made, and another given its name.
fn save(edit state: State, drafted: Map<Text, Acknowledged>, kinds: Kinds) {
  // A failure stays open if it arrived after the list, or the list left out its job or its kind.
  claim every key: RunKey {
    if is_open_failure(old state, key) and not is_open_failure(state, key) {
      kinds.has(:failed)
        and drafted.get(key.0) is some(acknowledged)
        and state.runs.row(key) is some(row)
        and row.finish_stamp <= acknowledged.stamp
    }
  }

  // Nor is anything else cleared, of a job or a kind that the list left out.
  claim every job: Text {
    every kind: Kind {
      (drafted.has(job) and kinds.has(kind))
        or (old state).acknowledged_of(job).covers_all_of(state.acknowledged_of(job), kind)
    }
  }

  for job, acknowledged in drafted {
    if state.had_job(job, acknowledged.stamp) { state.acknowledge(job, acknowledged, kinds) }
  }
}

fn ack(_: Anyone<NoLimit>, request: Request, given: Ack, body: Body) -> Response {
  refuse_strays(request, body, ["mark", "job"])
  zone = settings.Given<Zone>.get()
  sent = Mark.parse(given.mark) else fail bad_mark()

  // A list that was read while the clock was fast mustn't silence what's still to come.
  mark = Mark { ..sent, read_at: min(sent.read_at, Clock.now()) }

  // An empty change waits for those before it, so the draft sees each ping that the list just
  // missed.
  database.change(rules.no_caller(), (_, _) => {})
  drafted = database.read(request, state => draft(state, zone, mark, given.job))
  database.write(request, rules.no_caller(), (state, _) => {
    save(edit state, drafted, mark.scope.kinds)
    http.empty(204)
  })
}
