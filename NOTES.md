# Notes

## Rules that must always hold
1. Every past slot is counted once, as filled or as missed. Every run since the schedule began is
   counted once, as filling a slot, doubled or unscheduled. So one run never fills two slots: if it's on
   time for two, it fills the earlier.
2. I'm never told that a slot was missed when a run for it came on time.
3. No schedule is claimed from fewer than five repetitions.
4. A job that has only ever run on weekdays is never reported missing on a weekend, even if it's pinned.
5. A schedule that I pinned stays as it is until I change it, whatever the job does, and whatever
   I do to another job.
6. A ping that was accepted, with its exit code, is never lost or rewritten, unless I delete its job.
7. A call that changes something never ignores part of what I sent: it takes all of it, or is refused and
   changes nothing.
8. A failure stays listed until I acknowledge a list that had it, or delete its job, however its finish,
   the list and my acknowledgement are timed.
9. Reading a list changes nothing, and acknowledging one changes no report, ping or pin.
10. An older mark never brings back what a newer one acknowledged.
11. Data that an earlier version wrote still opens, and a mark that it gave still works.
12. A narrowed list has every alert of the whole list that matches, with the same count and times, and
    no other.
13. A run that was killed is never stored as a success by README.md's script.
14. One day's extra runs never cost a job a schedule that it had kept on ten days, or a miss whose slot
    is still empty. The exception is an extra run that's on time for a free slot. It can't be told from
    the job's own, so it counts toward the schedule, even if it's from the latest 24 hours.

## Other rules

### Calls
- A job's name or a run's id is 1 to 100 letters, digits, dots, colons, dashes or underscores.
- There can be 500 jobs. Runs are kept, in memory, until their job is deleted.
- A time that's given may be up to five years ago, or a minute ahead. It's cut to the millisecond.
- A `limit` is 1 to 1,000. A body of over 64 KiB gets 413.
- The service doesn't start if `TIME_ZONE` isn't a zone that it knows.

### Pings
- A start is a retry if it gives the time of a run with its id, or gives none and an unfinished run
  with its id began at most an hour ago. Any other start within an hour of a run with its id gets 409.
- A finish with an id goes to the latest run with that id that began at or before it, even a finished
  one. If they all began later, it gets 409.
- A finish with no id doesn't go to a run that's over a day old, if another has started since. A finish
  with no run to go to gets 404.
- A finish for a finished run gets 409 if it gives another time, or an `exit` that the run doesn't have.
- An empty `exit` gets 400. An empty `run` or `at` is the same as none.

### Learning
- A schedule is learned from the latest 60 runs, or the latest 22 days of runs if that's more, where a
  silence counts as a day at most. If nothing explains those, fewer are tried, down to ten. Silence
  alone never changes a schedule, and nor does coming back from it.
- A schedule explains the runs if it has three filled slots for each unscheduled run, and about two
  for each missed slot. An outage counts for much less than its length.
- Starts that aren't punctual take twelve repetitions. Each time of day has to be seen three times.
- Extra runs within 24 hours are a burst if they're over twice as many as on the day before and the day
  after together, and so on for eight days each way, or for 32 if there's only one. Learning leaves out
  every burst, and a leader's too, if that gives a schedule that was filled on ten dates. It does the
  same with the last 24 hours' runs, if they come after two missed slots or a clock change, or if nothing
  explains the runs with them. Reports leave out no run.
- Runs that were left out count after all if their schedule has well under half the findings of the
  other, apart from the day with the most extra runs.
- Slots are at least a minute apart, apart from a follower's. An interval is at most 366 days, and a
  delay at most a day.
- The tolerance is a twelfth of the time between slots, from 1 to 15 minutes, or up to two hours if starts
  wander. Unless I give it, it's never over a quarter of the time between slots.
- README.md's rule for when a daily job wanders holds for any job on the clock, in proportion to the
  smaller tolerance. A job also wanders if many runs need the slack, and its starts differ from one run to
  the next by half of that tolerance on average.
- A job is said to follow another only if the clock doesn't explain it, or predicts it far less closely.
  One whose delay is changed may be held loosely to the clock until most of its runs have the new delay.
- A job whose slots are eight days apart or more is learned as due on any day, or on weekdays only.
- Month ends that were all weekdays are read as the last weekday, if the job has never run on a weekend.
- A job that kept one schedule punctually, and then the same at another time, is learned as the old or
  the new, on its own days. It's the new once a quarter of the runs that it's learned from are, and at
  least five, which for a nightly job is by the fifteenth. After a move within the tolerance it may be
  either, and each time of day goes over by itself. A shift that's just a clock change isn't a move.
- A job that slips a little each time, or jumps the same way three times among the runs that it's learned
  from, may be learned as an interval that drifts.
- Slots count from the first that was filled. If the job clearly kept another schedule at first, they
  count from the change. That takes about ten findings that the other schedule explains, so a few can be
  left from before a change. A job that goes back to its first schedule hasn't changed, so what it
  skipped meanwhile is missed.

### Reports
- A slot is past once its tolerance has run out. Until then it's filled, or still expected.
- A follower has no slot unless its leader finishes, so only the leader is missed if both stop. Its
  next start is an estimate until then.
- A pinned job's next start is its next slot that's neither filled nor past, on whatever day. A learned
  one's skips weekends until the job has run on one. It's looked for 800 days ahead, or 168 times the
  time between slots if that's more.
- As in cron, a time that the clocks skip is due when they jump. It keeps its own day of the week, even
  if the jump passes midnight. A day that a month doesn't have is skipped.
- A trend takes ten runs that finished without failing. The median of the latest five has to differ from
  the earlier median by over a quarter, over a second, and well over the job's usual variation.

### Pins
- A pin by hand replaces any other, and needs one run and no repetitions. Its tolerance has to be under
  half of the time between slots. Unless it says otherwise, it has the tolerance of a job that doesn't
  wander, and counts from that long before the first run.
- A job can't be deleted while another is pinned to follow it. A pin is refused if its job or its leader
  is deleted while it's being worked out.

### Alerts
- The earlier runs that a stuck run is measured against are those that started before it, whenever they
  finished. So it can stop being stuck for a while, if one of them finishes after a long time.
- A list's `job` or `kind` that's given twice, as in `kind=failed&kind=stuck`, gets 400.
- Of its jobs and kinds, a mark acknowledges what had happened when its list was read:
  - each failure whose finish had arrived, whatever its `at`;
  - each slot whose tolerance had run out. If the schedule has changed since, that's the slots up to the
    last that had run out, and none from the first that still had time. A new slot between those goes by
    its own tolerance;
  - each run that had been going long enough to be stuck, even if it's given longer later;
  - each overlap whose `earlier_finished_at` had come. It's listed again if another earlier run finishes
    after the list, since that gives it a new one;
  - each doubled run whose start had come.
- A ping that gives the present time, and just misses a list, isn't acknowledged by that list's mark.
- A mark doesn't cover a job that was created since its list, even under a deleted job's name. Naming a
  job that it doesn't cover gets 204 and does nothing, and so does a mark whose one job has been deleted.
  An empty `job` is unknown, and doesn't stand for every job.
- A mark that's ahead of the stored data gets 400. If it's only ahead of the clock, as when that was set
  back, it acknowledges up to the present.
