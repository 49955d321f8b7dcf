# cadence

This HTTP service is for a developer who has dozens of scheduled scripts, and no record of when they should
run. Each script sends a ping as it starts and finishes. The service picks the simplest schedule that
explains those pings, and reports missed, doubled, overlapping and slowing runs, and the next expected start.
One short list of alerts says what needs attention now.

## A first example

Build the server and start it, with no data yet:

    stet build
    tmp/main

In another terminal, send it the pings of a daily backup that began ten days ago and lost one run. A real
script leaves out `at`, but with it you needn't wait ten days. This needs curl and GNU date.

```sh
server=127.0.0.1:8080
now=$(date +%s)
for ago in 10 9 8 7 6 5 4 2 1 0; do
  minute=$(date -u -d @$((now - ago * 86400)) +%FT%H:%M)
  curl -fsS -o /dev/null -X POST "$server/jobs/backup/start?at=$minute:00Z"
  curl -fsS -o /dev/null -X POST "$server/jobs/backup/finish?at=$minute:20Z&exit=0"
done
curl -fsS "$server/jobs/backup"
```

The last line prints the job's report, which is wrapped here. The service has learned the schedule, and found
the missed run. This was run at 08:40 UTC on 9 January 2027, so your times will differ.

```text
{"job":"backup","basis":"learned",
 "schedule":{"pattern":{"kind":"times_of_day","times":["08:40:00"]},
   "days":["mon","tue","wed","thu","fri","sat","sun"],
   "tolerance_seconds":900,"since":"2026-12-30T08:40:00.000Z"},
 "runs":10,"last_start":"2027-01-09T08:40:00.000Z","next_start":"2027-01-10T08:40:00.000Z",
 "slots":{"past":11,"filled":10,"missed":1},
 "missed":{"count":1,"latest":["2027-01-06T08:40:00.000Z"]},
 "doubled":{"count":0,"latest":[]},"unscheduled":{"count":0,"latest":[]},
 "overlaps":{"count":0,"latest":[]},"unfinished":{"count":0,"latest":[]},
 "failed":{"count":0,"latest":[]},
 "duration":{"direction":"steady","earlier_seconds":20,"recent_seconds":20}}
```

A *slot* is a time at which the schedule expects a start. The missed one is also on the list of alerts:

```sh
list=$(curl -fsS "$server/alerts?format=text")
echo "$list"
```

Each alert has a line with its job, kind, count and latest time. The last line has a *mark*, which stands for
this list.

```text
backup missed 1 2027-01-06T08:40:00.000Z
mark 8006649f08226b38-8006649f08229613
```

An alert stays until you acknowledge it, by sending that mark back. After that the list is empty.

```sh
curl -fsS -w '%{http_code}\n' -X POST "$server/alerts/ack?mark=${list##*mark }"
curl -fsS "$server/alerts"
```

```text
204
{"alerts":[],"mark":"8006649f08226b38-8006649f0822aaf5"}
```

You can *pin* the schedule that was learned, so that later failures can't reshape it. If you know a job's
schedule already, you can pin it by hand once the job has started a run.

```sh
curl -fsS -o /dev/null -w '%{http_code}\n' -X POST "$server/jobs/backup/pin"
curl -fsS -o /dev/null -w '%{http_code}\n' -X POST "$server/jobs/report/start"
curl -fsS -o /dev/null -w '%{http_code}\n' -X PUT "$server/jobs/report/pin" \
  --json '{"pattern": {"kind": "times_of_day", "times": ["09:00"]}, "days": ["mon", "thu"]}'
```

```text
200
201
200
```

## Running it for your own jobs

If you ran the example, stop that server and delete data/, so that its jobs go. Then start the server in
your own time zone:

    TIME_ZONE=Europe/Berlin tmp/main

The server listens on 127.0.0.1:8080 (`HOST`, `PORT`) and keeps its data in data/ (`DATA`). Times of day,
weekends and month ends are read in `TIME_ZONE`, which is UTC unless you set it. **Nobody signs in,**
so anyone who can reach it can read and change everything. Keep it on a private network.

In a script, send the finish from a trap, so that it goes with its exit code even when the work fails
or is killed:

    #!/bin/sh
    job=127.0.0.1:8080/jobs/report
    run=$(date +%s)-$$
    signals='HUP INT TERM QUIT ALRM PIPE USR1 USR2 XCPU XFSZ VTALRM ABRT BUS FPE ILL SEGV SYS TRAP'
    trap "trap '' $signals; exit 128" $signals
    trap 'curl -fsS -o /dev/null -X POST "$job/finish?run=$run&exit=$?" || true' EXIT
    curl -fsS -o /dev/null -X POST "$job/start?run=$run"
    set -e
    # … the work …

Keep the first trap, or bash reports a killed run as a success. A signal that reaches only the script
takes effect once its current command has ended. Any that isn't listed, such as KILL, leaves the run
unfinished.

These lines in your crontab mail you the list each morning, and its failed and stuck runs each hour, unless
there's nothing to list:

    MAILTO=you@example.com
    0 8 * * * curl -fsS "127.0.0.1:8080/alerts?format=text"
    0 * * * * curl -fsS "127.0.0.1:8080/alerts?kind=failed,stuck&format=text"

Once you've dealt with a mail's alerts, acknowledge its mark, or they're mailed again. A mark covers only the
jobs and kinds that its list was asked for, so the hourly mail's leaves the rest for the morning. Add
`&job=backup` to the acknowledgement to cover just one job.

## Routes

| Route | What it does |
|-|-|
| `POST /jobs/:job/start` | Records a start, and creates the job if it's new |
| `POST /jobs/:job/finish` | Records a finish, and its `exit` if it has one |
| `GET /jobs`, `GET /jobs/:job` | Reports on every job, or on one. `limit` (10) and `skip` page each list of findings |
| `GET /jobs/:job/runs` | Lists runs, newest first. Pass a page's `next` as `from` |
| `POST /jobs/:job/pin` | Pins the schedule that was learned |
| `PUT /jobs/:job/pin` | Pins a `pattern`, with optional `days`, `tolerance_seconds` and `since` |
| `DELETE /jobs/:job/pin` | Goes back to learning |
| `DELETE /jobs/:job` | Deletes a job and its history |
| `GET /alerts` | Lists the `alerts` that you haven't acknowledged, and gives a `mark`. `job` and `kind` narrow it, and `format=text` is for mail |
| `POST /alerts/ack` | Acknowledges what had happened when the list with this `mark` was read, for all of that list or one `job` |
| `GET /healthz` | Answers `ok` while the server is up |

A ping may have `run`, an id that pairs a finish with its start and makes a retry harmless, and `at`,
an RFC 3339 time to use in place of the present (write a `+` as `%2B`). An id can be used again by a
run that starts over an hour before or after the others that have it. A finish may have `exit`, from 0 to
255, and the run has failed if that's above 0.

Parameters go in the address. A POST, PUT or DELETE gets 400, and changes nothing, if it has a parameter
that it doesn't take, which the message names, or any body, except on `PUT /jobs/:job/pin`. An
acknowledgement takes just `mark` and `job`. A read ignores parameters that it doesn't know.

| A report's field | What it says |
|-|-|
| `basis` | `learned` or `pinned`, or why there's no schedule: `too_few_runs` or `irregular` |
| `schedule` | A `pattern`, whose slots count from `since`, on `days`, give or take `tolerance_seconds` |
| `runs`, `last_start`, `next_start` | How many runs there were, the latest, and the next that's expected |
| `slots` | How many slots are `past`, and how many of those were `filled` and `missed` |
| `missed` | Slots in which no run started |
| `doubled` | Runs that were on time for a slot that another run had filled |
| `unscheduled` | Runs that were on time for no slot |
| `overlaps` | Runs that started before an earlier one finished |
| `unfinished` | Runs with no finish, which are still going or have crashed |
| `failed` | Runs that finished with an `exit` above 0 |
| `duration` | `slowing`, `steady` or `speeding_up`, with the earlier and the recent length of a run that didn't fail |

| A pattern's `kind` | Its other fields |
|-|-|
| `interval` | `every_seconds`, and `anchor`, the time of any one slot |
| `times_of_day` | `times` |
| `month_end` | `time`, and `days_before` the last day (0) |
| `last_weekday` | `time`, on the month's last Monday to Friday |
| `day_of_month` | `time` and `day` |
| `after_job` | `job`, and `delay_seconds` after each of its finishes |

There's one alert for each `job` and `kind`, with the `count` of its findings and the `first` and `latest`
of their times. A miss has its slot's time, and the rest have the run's start. A later success doesn't
clear an alert, and nor does age. But misses go with their schedule. Once a job has filled slots on ten
days, extra runs that all start within 24 hours of each other leave its schedule as it is. Extra runs
over a longer time, or sooner, may be taken for a change of schedule, which drops the earlier misses.
A pin prevents that. Alerts come in the order below, and then by job.

| An alert's `kind` | Its findings |
|-|-|
| `failed` | The report's failed runs |
| `stuck` | Unfinished runs that have lasted over ten minutes, and over twice the longest of the latest 50 earlier runs that finished without failing. With no such run, a run is never stuck |
| `missed`, `overlap`, `doubled` | The report's own |

| A list's parameter | What it keeps |
|-|-|
| `job` | One job's alerts, as in `/alerts?job=backup`. An unknown or empty name gets 404 |
| `kind` | Alerts of one or more kinds, with commas between them, in any order. An empty or unknown kind gets 400, whatever `job` is |

With both, an alert has to match both.

## Limits

- **In history that's sent after an acknowledgement, only the failures are sure to raise an alert.** The
  other kinds are acknowledged by when they happened, and not by when the service heard of them.
- **Without ids, finishes are paired by guess.** Each goes to the latest unfinished run. So if a daily job
  overlaps its next run, the late finish gets 404 and no overlap is shown. A finish that's sent twice can
  go to a run that crashed earlier that day, which then seems to overlap those since. A start that's
  sent twice counts as two runs.
- **Two runs that overlap shouldn't share an id.** If the second starts within an hour of the first, it's
  taken for a retry or gets 409, and isn't recorded. If it starts later, both finishes go to the second,
  which may get the wrong length, while the first stays unfinished and no overlap is shown.
- **Pin your jobs again after you change `TIME_ZONE`.** A pin is read in the current zone, so its times of
  day move, and the job's past runs show as misses. Remove the pin first, or pin by hand.
- **A job on the local clock that's pinned as an interval gets false misses once the clocks change.** Pin it
  to its `times_of_day` instead.
- **A calendar that has no pattern here may be learned as something near it, with false misses.** The
  first five days of each month are learned as a daily job that's missed for the rest, and hourly on the
  1st as hourly. Cron's "every other day" is relearned as months turn. Others, such as the 1st and 15th,
  or quarters, are `irregular`.
- **An extra run that's on time for a free slot is taken for the job's own,** and is learned from like one.
- **A daily job whose starts wander may be two hours late before it's missed.** It wanders if fewer than
  half of its latest 60 starts are within three minutes of its usual time, and two are over ten minutes
  from it. So a random delay of up to 20 minutes may go either way. Starts that creep by under 90 seconds a
  day, or that bunch up with a few stragglers, may be held to 15 minutes or read as drift, with false
  misses. Pin such a job with a `tolerance_seconds` of your own.
- **A `sleep` loop gets false misses,** and each frequent one slows every list until it's pinned.
- **A follower isn't learned if its delay is longer than the time between its leader's runs.** Pin it by hand.
- **A follower may be said to follow its sibling,** which is another follower of the same leader. It then
  isn't missed when both stop. If you only begin to ping its leader later, its earlier misses can drop out.
- **A schedule takes five repetitions,** so a monthly job takes five months, unless you send in its
  history or pin it by hand.
- **A run that hangs overlaps nothing until it finishes.** Until then it's unfinished, and in time stuck.
- **No weekend slot is missed until a job has run on a weekend,** even if it's pinned to one.
- **A trend looks back just 100 runs, or 30 days if that's more,** so a very slow creep is `steady`. A job
  that's always busier by day is `slowing` each afternoon.
- **The script above doesn't begin its work while the server hangs,** since it waits for its start ping.

NOTES.md has the finer rules.

## What's proved, and what's tested

The compiler proves some rules for every input, and the rest are only tested. `stet prove` checks the
proofs, and `stet test --scripts` runs the tests.

These things are proved of a schedule's slots:
- They are just the times that its pattern names, on its days and from `since`, each listed once.
  That none is left out assumes a zone within a day of UTC, which is tested at every zone's clock
  changes. A time that happens twice is due the first time. When a skipped time is due is only tested.
- A run fills at most one slot, and only one that it was on time for.
- Each past slot is filled or missed, unless it's an unfilled weekend slot from before the job's first
  weekend run. None is missed while there's still time.
- A slot that had a run on time is filled, unless an earlier slot took that run.

These are proved of a report:
- Its `slots`, `missed`, `doubled` and `unscheduled` come from the schedule that it shows, and from
  all of the job's stored pings, and its leader's. `limit` and `skip` choose the right part of those lists.
- `filled` and `missed` add up to `past`, and `slots.missed` is the `count` of the `missed` list.
- Each run since the schedule began is exactly one of filling a slot, doubled and unscheduled. A doubled
  run shared a slot with another, and an unscheduled one was on time for none. An earlier run is never
  unscheduled, and only counts if it's on time for a slot.
- A job that has only started on weekdays has no missed slot on a weekend.
- A job with a stored pin is held to that pin, whatever its history.

All of that is about the schedule that the report shows now. Unless it's pinned, later runs can change
that schedule, move its `since` or leave the job with none. Earlier misses can then drop out of the report
and the alerts, though you never acknowledged them.

These are proved of every route that writes:
- No ping changes a pin or deletes a job. Pinning, unpinning and deleting touch only the job in the
  path, and pinning the learned schedule keeps an existing pin.
- No stored ping is rewritten, or removed before its job is deleted, and a finished run's exit code never
  changes. A job that's being deleted takes no pings, and doesn't come back with part of its history.
- Acknowledging changes no ping or pin.
- The run that's picked for a finish is one of its own job's, and no run finishes before it starts.
- Every run has its job, and a pin only follows a job that exists.
- Its parameters are checked before it makes its change. That the check refuses just the ones that the
  route doesn't take, and that a stray body is refused, is only tested.

That a valid ping or pin is accepted, and saved as it was sent, is only tested, against plain models. So
is which run a reused id stands for, and that two calls on one job's pin end as if one came after the
other.

These are proved of alerts:
- A stored failure stays in its job's `failed` alert, between `first` and `latest`, however old it is and
  whatever the job does next. It only goes if you delete the job, or acknowledge a mark from after the
  failure arrived.
- Acknowledging clears nothing of a job or a kind that the mark leaves out. If you name a `job`, it clears
  nothing of any other.
- No mark undoes what another acknowledged, in whatever order you send them.
- A narrowed list is just the whole list's alerts that match, unchanged and in the same order.

That a mark matches its list, and that acknowledging it does clear that list, is only tested, against plain
models and with callers that act together. So are an alert's `count`, the order of alerts, and which
`stuck`, `missed`, `overlap` and `doubled` alerts are listed.

The proofs of reports and alerts stop at the functions that the routes call. That a route reads its
parameters, passes on the right job, kinds, mark, zone and time, and writes out the answer, is only tested.
All the proofs take Stet's store and time zone library at their word, and cover only calls that return.

That a learned schedule has at least five filled slots is checked on every call.

Learning itself is only tested. That includes which schedule is learned and from when, that a day's extra runs
leave it as it is, the slack for starts that wander, and telling a move from drift. Overlaps, trends, the next
start, and unfinished, failed and stuck runs are only tested too, and so is what survives crashes, disk faults
and callers that act together.

The tests also compare slots with cron's, and those in src/scenes/ run the whole server on a simulated network,
disk and clock. test/run.py runs the built server with 500 jobs. test/readme.py runs this page's first example,
and runs its script under bash and dash and kills it with each signal.
