# Reviews

## 2027-01-09, at 15c99e6

I ran the built server with about 40 cron calendars in UTC and Berlin, and some in New York, with lost,
late, doubled and extra runs, outages, moves and clock changes. I also tried followers, `sleep` loops,
random starts, odd parameters and pins, README.md's script, another site's `Origin`, and a second server
on the same data.

These held up:
- 1,200 failures that raced narrowed lists and their acknowledgements were each listed just once.
  Sixteen copies of one start, sent together, made one run. Alerts and a mark survived `kill -9`.
- With 3.15 million finished runs, reports, alerts and an acknowledgement took about 0.5 s each, and
  a restart 3 s. The server used 470 MB.

### Bugs, worst first

All are in UTC, and were read at about 02:45 on 2027-01-09. Unless it says otherwise, a run takes a minute
and has `exit=0`, and nothing is pinned or acknowledged.

**1. A few successful runs by hand clear a `missed` alert, and a dead job then raises none.**
- Input: a job starts at 02:00 each day from 2026-12-01 to 12-20, and its cron line never fires again.
  `GET /alerts` has `missed` 20. Add seven runs on 12-21, at 09:05, 09:20, 09:50, 10:40, 11:15, 13:30
  and 14:10.
- Right: the alert stays. README.md says "A later success doesn't clear an alert". (The ticket for alerts
  promised that only of failures, so the owner may choose to have the sentence narrowed.)
- Seen: the list is empty, so nothing is mailed. The job is `irregular`, with no misses. Four such runs
  do the same to a job with 10 nights of history, and sixteen to one with 60.

**2. Catching up after an outage erases its misses, though the schedule never changed.**
- Input: a job starts at 02:00 each day from 2026-11-01 to 11-10, and from 11-21 to 2027-01-09. It has
  `missed` 10. Add a run by hand for each lost night, on 11-20 at 14:00, 14:02 and so on to 14:18.
- Right: 60 filled, 10 missed and 10 unscheduled, since 11-01, and the alert stays. NOTES.md only lets
  slots count from later if the job "clearly kept another schedule at first". It always ran at 02:00.
- Seen: 02:00 since 11-21, with 50 filled, none missed, none unscheduled and no alert. That's after
  50 more punctual nights, and pinning the learned schedule keeps that `since`.

**3. README.md's script can report a killed run as a success.**
- Input: the script under "Running it", with `sleep 5` as its work, run by `timeout 1 bash --posix script`.
  That's how it runs wherever /bin/sh is bash.
- Right: a failed run, or at least an unfinished one. README.md says that the finish "goes with its exit
  code even when the work fails", and this run was ended by SIGTERM.
- Seen: the run is stored as finished with `exit` 0, and there's no alert. With dash it stays unfinished.

**4. A job with a random delay of up to 30 minutes gets false misses, and can lose its real ones.**
- Input: starts only, each day from 2026-07-01 to 2027-01-09, at 02:00 plus `randrange(1800)` seconds from
  Python's `random.Random(14)`, drawn in order. Then leave out 10-05, 10-06 and 10-07.
- Right: those three are missed, and no other. The schedule never changed, and NOTES.md says that if starts
  wander, the tolerance is up to two hours. Delays of up to 15, 40 or 60 minutes gave no false miss.
- Seen: 02:12 give or take 900 s, since 11-01. The three lost nights aren't reported, and four nights on
  which it ran are missed. Of seeds 0 to 39, 25 give false misses (up to 21), and 14 and 29 lose the real ones.

**5. A follower isn't learned if its delay is longer than the time between its leader's runs.**
- Input: `dump` starts each hour for 720 hours from 2026-12-10T00:00, and takes `randrange(60, 2400)`
  seconds from `random.Random(1)`. `up` has starts only, each exactly 7,200 s after a finish of `dump`.
- Right: `after_job` `dump` by 7,200 s, with 720 filled and none missed, as pinning that by hand shows.
  SPEC.md asks for delays after another job, and NOTES.md allows up to a day. With 1,200 s it's right.
- Seen: hourly on weekdays only, since 2027-01-04, with 20 missed and 22 unscheduled. It ran all through
  every weekend, but on this Saturday its next start is given as Monday.

### Gaps for the owner to decide

I saw each of these. They may be deliberate, but could hurt.

Not in README.md's limits:
- **An acknowledgement ignores `kind`.** `POST /alerts/ack?mark=…&kind=failed`, with a whole list's mark,
  gets 204 and clears every kind. That can't be undone, and the list takes `kind` just as it takes `job`.
  Other unknown parameters are ignored too, so a finish with `code=1` isn't a failure.
- **A pin can go wrong when the clocks change.** In Berlin, `0 */6 * * *` is learned in summer as an
  interval. Pinned then, it has 304 false misses from 25 October to now. Unpinned, it has none.
- **A job in a `sleep` loop gets false misses.** One that works for 1 to 1.2 s and sleeps for 60 had 61,184
  in a year without losing a run. So did hourly loops, in smaller numbers.

Named in README.md or NOTES.md:
- A failure's finish can be dropped. It gets 404 if runs without ids overlap, and 409 if two runs within
  an hour share an id. If its start was lost, and an old run with its id has the same `exit`, it gets 200
  and raises no alert, so not even the script is told.
- A job that has never finished well is never stuck, so a first run that has hung for days raises nothing.
- Until a job has run on a weekend, a lost weekend run isn't missed. That hid 1 August and 1 November from
  a monthly job, and every Sunday from a job that was tried on a Tuesday and pinned to Sundays.
- If a leader finishes twice within the tolerance, its follower is missed once though it ran on time.
- Misses in history that's sent after an acknowledgement are in the report, but raise no alert.
- Changing `TIME_ZONE` turned a pinned job's 21 filled slots into 20 misses.
- A job that ran on the first five days of each month of 2026 has 314 misses.

The store's own behaviour: with its journal cut in half, the server starts with the half that's left,
and says so only in its log.
