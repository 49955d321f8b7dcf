# Notes

## Open questions
- Should the latest 24 hours never count toward a schedule? An extra run that's on time for a free slot
  can't be told from the job's own, so it counts now, and rule 14 can give way to it. Such runs can shift
  a time that wanders or drifts, or change the days of a job with a short history. A day of them that
  takes the place of a frequent follower's runs can get it held to the clock. Waiting a day would narrow
  that, but every job would have to be learned twice for each report.

## Rules that must always hold
1. One run never fills two slots.
2. Every past slot is counted once, as filled or as missed. Every run since the schedule began is
   counted once, as filling a slot, doubled or unscheduled.
3. I'm never told that a slot was missed when a run for it came on time.
4. No schedule is claimed from fewer than five repetitions.
5. A job that has only ever run on weekdays is never reported missing on a weekend, even if it's pinned.
6. A schedule that I pinned stays as it is until I change it, whatever the job does, and whatever
   I do to another job.
7. A ping that was accepted, with its exit code, is never lost or rewritten, unless I delete its job.
8. A failure stays listed until I acknowledge a list that had it, or delete its job, however its finish,
   the list and my acknowledgement are timed.
9. Acknowledging changes no report, ping or pin.
10. An older mark never brings back what a newer one acknowledged.
11. Data that an earlier version wrote still opens, and a mark that it gave still works.
12. A narrowed list has every alert of the whole list that matches, with the same count and times, and
    no other.
13. Reading a list changes nothing.
14. One day's extra runs never cost a job a schedule that it had kept on ten days, or a miss whose slot
    is still empty.
15. A run that was killed is never stored as a success by README.md's script.
16. A call that changes something never ignores part of what I sent: it takes all of it, or is refused and
    changes nothing.

## Other rules

### Pings
- A job's name or a run's id is 1 to 100 letters, digits, dots, colons, dashes or underscores.
- There can be 500 jobs. Runs are kept, in memory, until their job is deleted.
- A time that's given may be up to five years ago, or a minute ahead.
- A start is a retry if it gives the time of a run with its id, or gives none and an unfinished run
  with its id began at most an hour ago. Otherwise it gets 409 if a run with its id began within an
  hour of it, on either side, and is a new run if none did. Starts with no id are always separate runs.
- A finish with an id goes to the latest run with that id that began at or before it, even a finished
  one. If they all began later, it gets 409.
- A finish with no id goes to the latest unfinished run, unless that's over a day old and another has
  started since. A finish with no run to go to gets 404.
- A finish for a finished run gets 409 if it gives another time, or an `exit` that the run doesn't have.
  An empty `exit` gets 400. An empty `run` or `at` is the same as none.
- A job can't be deleted while another is pinned to follow it.

### Learning
- A schedule is learned from the latest 60 runs, or the latest 22 days of runs if that's more, where a
  silence counts as a day at most. If nothing explains those, fewer are tried, down to ten. Silence
  alone never changes a schedule, and nor does coming back from it.
- Extra runs within 24 hours are a burst if they're over twice as many as on the day before and the day
  after together, and so on for eight days each way, or for 32 if there's only one. Learning leaves out
  every burst, and a leader's too, if that gives a schedule that was filled on ten dates. Reports don't.
- The last 24 hours' runs are left out in the same way if they come after two missed slots or a clock
  change, or if nothing explains the runs with them.
- Runs that were left out count after all if their schedule has well under half the findings of the
  other, apart from the day with the most extra runs.
- A schedule explains the runs if it has three filled slots for each unscheduled run, and about two
  for each missed slot. An outage counts for much less than its length.
- Starts that aren't punctual take twelve repetitions. Each time of day has to be seen three times.
- Slots are at least a minute apart, apart from a follower's. An interval is at most 366 days, and a
  delay at most a day.
- The tolerance is a twelfth of the time between slots, from 1 to 15 minutes. If starts wander, it's up
  to two hours. A learned one is never over a quarter of the time between slots.
- README.md's rule for when a daily job wanders holds for any job on the clock, in proportion to the
  smaller tolerance. A job also wanders if many runs need the slack, and its starts differ from one run to
  the next by half of that tolerance on average.
- A job is said to follow another only if the clock doesn't explain it, or predicts it far less closely.
- A job whose slots are eight days apart or more is learned as due on any day, or on weekdays only.
- Month ends that were all weekdays are read as the last weekday, if the job has never run on a weekend.
- A job that kept one schedule punctually, and then the same at another time, is learned as the old or
  the new, on its own days. It's the new once a quarter of the runs that it's learned from are, and at
  least five, which for a nightly job is by the fifteenth. After a move within the tolerance it may be
  either, and each time of day goes over by itself. A shift that's just a clock change isn't a move.
- A job that slips a little each time, or jumps the same way three times among the runs that it's learned
  from, may be learned as an interval that drifts.
- A follower whose delay is changed may be held loosely to the clock until most of its runs have the new one.
- Slots count from the first that was filled. If the job clearly kept another schedule at first, they
  count from the change, and what came before isn't judged. That takes about ten findings that the other
  schedule explains, so a few can be left from before a change. A job that goes back to its first
  schedule hasn't changed, so what it skipped meanwhile is missed.

### Reports
- A slot is past once its tolerance has run out. Until then it's filled, or still expected.
- A run that's later than the tolerance is unscheduled, and its slot is missed.
- A run from before a schedule's `since` may fill or double a slot that it's on time for. Otherwise it
  isn't judged.
- If one run is on time for two slots, as when a leader finishes twice in a row, it fills the earlier.
  The later is missed unless it has a run of its own.
- A follower has no slot unless its leader finishes, so only the leader is missed if both stop. Its
  next start is an estimate until then.
- Unfilled weekend slots from before a job's first weekend run stay excused after it.
- A pinned job's next start is its next slot that's neither filled nor past, on whatever day. A learned
  one's skips weekends until the job has run on one. It's looked for 800 days ahead, or 168 times the
  time between slots if that's more.
- As in cron, a time that the clocks skip is due when they jump, and one that they repeat is due once.
  A skipped time keeps its own day of the week, even if the jump passes midnight. A day that a month
  doesn't have is skipped.
- Nothing overlaps a run until that run has finished, since it may have crashed.
- A failed run is left out of the trend, and counts like any other in all else.
- A trend takes ten runs that finished without failing. The median of the latest five has to differ from
  the earlier median by over a quarter, over a second, and well over the job's usual variation.

### Pins
- Pinning the learned schedule leaves an existing pin as it is. Pinning by hand replaces it.
- A pin by hand needs one run and no repetitions, and counts from the first run unless it says otherwise.
  Its tolerance has to be under half of the time between slots.
- A pin is refused if its job or its leader is deleted while it's being worked out.

### Alerts
- The earlier runs that a stuck run is measured against are those that started before it, whenever they
  finished. So it can stop being stuck for a while, if one of them finishes after a long time.
- A list's `job` or `kind` that's given twice, as in `kind=failed&kind=stuck`, gets 400.
- A narrowed list's mark covers only that list's job and kinds, so that nothing is cleared unseen (rule 8).
  Acknowledging it with a `job` narrows it further, so naming another job than the list's gets 204 and
  does nothing. So does a mark whose one job has been deleted.
- Of its jobs and kinds, a mark acknowledges what had happened when its list was read:
  - each failure whose finish had arrived, whatever its `at`;
  - each slot whose tolerance had run out, even if the schedule changes later;
  - each run that had been going long enough to be stuck, even if it's given longer later;
  - each overlap whose `earlier_finished_at` had come;
  - each doubled run whose start had come.
- If the schedule has changed since the list, the slots up to the last that had run out are acknowledged,
  and those from the first that still had time aren't. A new slot between them goes by its own tolerance.
- A ping that gives the present time, and just misses a list, isn't acknowledged by that list's mark.
- An acknowledged overlap is listed again if another earlier run finishes after the list, since that
  gives it a new `earlier_finished_at`.
- A mark doesn't cover a job that was created since its list, even under a deleted job's name. Naming
  that job gets 204 and does nothing. An empty `job` is unknown, and doesn't stand for every job.
- A mark that's ahead of the stored data gets 400. If it's only ahead of the clock, as when that was set
  back, it acknowledges up to the present.
