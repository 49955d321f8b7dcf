# Reviews

Bugs 1 to 4 and 6 have since been fixed, and so have the gaps about ignored parameters and bodies.

## 2027-01-09, at 15c99e6

I ran the built server with about 40 cron calendars in UTC and Berlin, and some in New York, with lost,
late, doubled and extra runs, outages, moves and clock changes. I also tried followers, `sleep` loops,
random starts, odd parameters and pins, README.md's script, another site's `Origin`, and a second server
on the same data.

These held up:
- 1,200 failures that raced narrowed lists and their acknowledgements were each listed just once.
  Sixteen copies of one start, sent together, made one run. Alerts and a mark survived `kill -9`.
- With 3.15 million finished runs, reports, alerts and an acknowledgement took about 0.5 s each, and
  a restart 3 s. The server used 470 MB.

### Bugs, worst first

All are in UTC, and were read at about 02:45 on 2027-01-09. Unless it says otherwise, a run takes a minute
and has `exit=0`, and nothing is pinned or acknowledged.

**1. A few successful runs by hand clear a `missed` alert, and a dead job then raises none.**
- Input: a job starts at 02:00 each day from 2026-12-01 to 12-20, and its cron line never fires again.
  `GET /alerts` has `missed` 20. Add seven runs on 12-21, at 09:05, 09:20, 09:50, 10:40, 11:15, 13:30
  and 14:10.
- Right: the alert stays. README.md says "A later success doesn't clear an alert". (The ticket for alerts
  promised that only of failures, so the owner may choose to have the sentence narrowed.)
- Seen: the list is empty, so nothing is mailed. The job is `irregular`, with no misses. Four such runs
  do the same to a job with 10 nights of history, and sixteen to one with 60.

**2. Catching up after an outage erases its misses, though the schedule never changed.**
- Input: a job starts at 02:00 each day from 2026-11-01 to 11-10, and from 11-21 to 2027-01-09. It has
  `missed` 10. Add a run by hand for each lost night, on 11-20 at 14:00, 14:02 and so on to 14:18.
- Right: 60 filled, 10 missed and 10 unscheduled, since 11-01, and the alert stays. NOTES.md only lets
  slots count from later if the job "clearly kept another schedule at first". It always ran at 02:00.
- Seen: 02:00 since 11-21, with 50 filled, none missed, none unscheduled and no alert. That's after
  50 more punctual nights, and pinning the learned schedule keeps that `since`.

**3. README.md's script can report a killed run as a success.**
- Input: the script under "Running it", with `sleep 5` as its work, run by `timeout 1 bash --posix script`.
  That's how it runs wherever /bin/sh is bash.
- Right: a failed run, or at least an unfinished one. README.md says that the finish "goes with its exit
  code even when the work fails", and this run was ended by SIGTERM.
- Seen: the run is stored as finished with `exit` 0, and there's no alert. With dash it stays unfinished.

**4. A job with a random delay of up to 30 minutes gets false misses, and can lose its real ones.**
- Input: starts only, each day from 2026-07-01 to 2027-01-09, at 02:00 plus `randrange(1800)` seconds from
  Python's `random.Random(14)`, drawn in order. Then leave out 10-05, 10-06 and 10-07.
- Right: those three are missed, and no other. The schedule never changed, and NOTES.md says that if starts
  wander, the tolerance is up to two hours. Delays of up to 15, 40 or 60 minutes gave no false miss.
- Seen: 02:12 give or take 900 s, since 11-01. The three lost nights aren't reported, and four nights on
  which it ran are missed. Of seeds 0 to 39, 25 give false misses (up to 21), and 14 and 29 lose the real ones.

**5. A follower isn't learned if its delay is longer than the time between its leader's runs.**
- Input: `dump` starts each hour for 720 hours from 2026-12-10T00:00, and takes `randrange(60, 2400)`
  seconds from `random.Random(1)`. `up` has starts only, each exactly 7,200 s after a finish of `dump`.
- Right: `after_job` `dump` by 7,200 s, with 720 filled and none missed, as pinning that by hand shows.
  SPEC.md asks for delays after another job, and NOTES.md allows up to a day. With 1,200 s it's right.
- Seen: hourly on weekdays only, since 2027-01-04, with 20 missed and 22 unscheduled. It ran all through
  every weekend, but on this Saturday its next start is given as Monday.

### Gaps for the owner to decide

I saw each of these. They may be deliberate, but could hurt.

Not in README.md's limits:
- **An acknowledgement ignores `kind`.** `POST /alerts/ack?mark=…&kind=failed`, with a whole list's mark,
  gets 204 and clears every kind. That can't be undone, and the list takes `kind` just as it takes `job`.
  Other unknown parameters are ignored too, so a finish with `code=1` isn't a failure.
- **A pin can go wrong when the clocks change.** In Berlin, `0 */6 * * *` is learned in summer as an
  interval. Pinned then, it has 304 false misses from 25 October to now. Unpinned, it has none.
- **A job in a `sleep` loop gets false misses.** One that works for 1 to 1.2 s and sleeps for 60 had 61,184
  in a year without losing a run. So did hourly loops, in smaller numbers.

Named in README.md or NOTES.md:
- A failure's finish can be dropped. It gets 404 if runs without ids overlap, and 409 if two runs within
  an hour share an id. If its start was lost, and an old run with its id has the same `exit`, it gets 200
  and raises no alert, so not even the script is told.
- A job that has never finished well is never stuck, so a first run that has hung for days raises nothing.
- Until a job has run on a weekend, a lost weekend run isn't missed. That hid 1 August and 1 November from
  a monthly job, and every Sunday from a job that was tried on a Tuesday and pinned to Sundays.
- If a leader finishes twice within the tolerance, its follower is missed once though it ran on time.
- Misses in history that's sent after an acknowledgement are in the report, but raise no alert.
- Changing `TIME_ZONE` turned a pinned job's 21 filled slots into 20 misses.
- A job that ran on the first five days of each month of 2026 has 314 misses.

The store's own behaviour: with its journal cut in half, the server starts with the half that's left,
and says so only in its log.

## 2027-01-09, a second look, at 0f581e8

The code is the same as above, so that review's bugs are still open. I ran the built server on what it
left out: trends, retries, rare calendars, changes among leaders, upgrades, deletion, and many busy jobs.

These held up:
- Data from the builds at 25383ed and 460aa8e opened with the same reports or alerts, and an old mark
  cleared only what it had listed.
- Deleting 150,000 runs, cut short by `kill -9` at three points, left no trace and freed the name. An
  older mark didn't clear a failure of the new job with that name.
- Weekly, monthly, month-end and last-weekday jobs had the right slots and next start over four years, in
  UTC, Berlin, Santiago, Lord Howe, Kathmandu and Kiritimati. So did a follower that was down for 41 nights.
- Jobs that always start twice, jobs that follow each other, pins with far-off anchors, odd times and
  exit codes, and paging through tied starts while more arrive.

### Bugs, worst first

All are in UTC, and were read at about 04:15 on 2027-01-09. Nothing is pinned or acknowledged.

**6. One night of retries turns a nightly job into an every-minute one, for three weeks.**
- Input: a job starts at 02:00 each day from 2026-10-01 to 2027-01-09, except on 11-10. Each run takes
  20 s. It has `missed` 1. Add 480 runs with `exit=1` on 12-20, one a minute from 02:01 to 10:00, as when
  something keeps restarting it.
- Right: 02:00 each day, with 100 filled, 1 missed, 15 doubled and 465 unscheduled, and next on 01-10.
  SPEC.md asks for the simplest schedule that explains the history. It kept 02:00 for 79 nights before,
  and for all 20 since.
- Seen: an interval of 60 s since 12-20, with a `missed` alert of 28,434 that grows each minute. The next
  start is within the minute, and the real miss is gone. It's nightly again by the 23rd night. With 120
  retries it's nightly by the seventh, but only since 12-21, so the real miss is lost as in bug 2.

**7. A job that gets slower every night is called `steady`, once that has gone on for a year.**
- Input: a job starts at 02:00 on each of the 365 days up to 2027-01-09. Its first run takes 60 s, and
  each takes 10 s more than the one before, so the last takes 3,700 s. All have `exit=0`.
- Right: `slowing`. SPEC.md asks for slowing runs, and it has never stopped slowing. NOTES.md asks for
  over a quarter more than "the earlier median", and the median of its earlier runs is 1,860 s. Nothing
  tells a user that only the later ones count. (The owner may choose to have that said instead.)
- Seen: `steady`, from 2,960 s to 3,680 s. After 100 or 300 such nights it's `slowing`, so the warning goes
  as the job gets worse. One that grew by 0.3% a night for three years, from 1 to 27 minutes, is `steady` too.

**8. A job that's always busier by day is called `slowing` every afternoon.**
- Input: a job starts each hour from 2026-11-01T00:00 to 2027-01-08T13:00. The runs from 09:00 to 16:00
  take 300 s, and the rest take 10 s. All have `exit=0`.
- Right: `steady`. All 69 days are alike, and NOTES.md says that a change has to be "well over the job's
  usual variation". A third of its runs have always taken 300 s.
- Seen: `slowing`, from 10 s to 300 s. It's the same if the history ends at 11:00 or 17:00, and `steady`
  if it ends at 08:00 or 20:00.

### Gaps for the owner to decide

I saw each of these. They may be deliberate, but could hurt.

Not in README.md's limits:
- **If the server hangs, README.md's script holds up the job itself.** With the server frozen by SIGSTOP,
  the script hadn't begun its work when I ended it after 90 s.
- **A body is ignored without a word.** `curl -d exit=1 …/finish` gets 200 and raises no alert, and JSON
  is dropped too. A pattern that's sent to `POST …/pin`, and not `PUT`, gets 200 and pins the learned one.
- **Dozens of frequent jobs with wandering starts make every list slow.** I used jobs that work for 1 to
  10 s and then sleep for 60, with 23 days of history. `GET /alerts` took 15 s with 24 of them, and 45 s with
  48. So did `GET /jobs` and `?job=backup&kind=failed`, and with 48 an acknowledgement. Pinned, it took 0.2 s.
- **A job can be said to follow its sibling, and then isn't missed.** `b` starts 5 s after `a` finishes
  and takes 2 s, and `c` starts 600 s after `a` finishes. When both stopped for eight nights while `a` went
  on, only `b` had an alert.

Named in README.md:
- Pinging one job can erase another's misses. A follower had five from July. When its leader's pings
  began, on 31 October, and had run for 70 nights, its slots counted from then and the alert was gone.
- Calendars with no pattern:
  - In Berlin, a job at 04:00 every third day only counts from the last clock change, so losing all of
    September raised nothing. A fortnightly one is `irregular`.
  - A job that follows just the Monday to Friday runs of a nightly leader, which finishes on either side of
    midnight, had 9 false misses in seven months, and its next start was given as a Saturday night.
