// When a job is next expected to start.
import ./board { Board, Verdict }
import ./calendar { day }
import ./history { History }
import ./ledger { all_slots, audit }
import ./schedule { Schedule }
import ./stats { median }

// Looking a short way ahead first saves listing years of slots for a frequent job. A rare one can
// take longer to land on one of its days, so the last has room for a slot in each hour of the week.
fn horizons(spacing: Duration) -> [Duration; 4] {
  [1h, day * 4, day * 64, max(day * 800, spacing * (7 * 24))]
}

// Returns the first slot that's neither filled nor past. A follower's is estimated from when its
// leader is expected to finish. `verdicts` has to have the job and all that it follows.
pub fn next_start(board: Board, verdicts: Map<Text, Verdict>, job: Str, now: Moment) -> Moment? {
  chain = chain_from(verdicts, job)
  (_, root) = try chain.last()
  for ahead in horizons(root.pattern.spacing([])) {
    var starts = List<Moment>()
    for (name, schedule) in reverse chain {
      var finishes = List<Moment>()
      if schedule.pattern.leader() is some(leader) {
        finishes = expected_finishes(board.history(leader), starts, now)
      }

      // Slots from more than two days ago are all past, so they're left out.
      recent = Schedule { ..schedule, since: max(schedule.since, now - day * 2) }
      so_far = board.history(name).starts

      // A pin says that the job is due on a weekend, even if it has never run on one.
      slots = if verdicts[name] is :pinned(_) {
        all_slots(recent, board.zone, finishes, so_far, now, ahead)
      } else {
        audit(recent, board.zone, finishes, so_far, now, ahead)
      }

      starts = slots.filter(slot => slot.outcome is :pending).map(slot => slot.due)
    }

    if starts.first() is some(next) { return next }
  }

  none
}

// Returns the job, its leader, and so on, until one has no schedule or the chain loops.
fn chain_from(verdicts: Map<Text, Verdict>, job: Str) -> List<(Text, Schedule)> {
  var chain = List<(Text, Schedule)>(), name: Text = job
  while not chain.any(((seen, _)) => seen == name) {
    schedule = verdicts[name].schedule() else break
    chain.push((name, schedule))
    name = schedule.pattern.leader() else break
  }

  chain
}

// Returns a job's finishes so far, and those to come from its current run and from `upcoming`
// starts.
fn expected_finishes(history: History, upcoming: [Moment], now: Moment) -> List<Moment> {
  durations = history.runs.last_items(20).filter_map(run => run.duration())
  longest = durations.max() else return history.finishes

  // A run that has taken twice as long as any other has probably crashed.
  var starts = List<Moment>()
  if history.runs.last() is some(run)
      and run.finished_at is none
      and now - run.started_at <= longest * 2 {
    starts.push(run.started_at)
  }

  usual = median(durations)
  history.finishes + (starts + upcoming).map(start => max(start + usual, now))
}
