// Acknowledging a list that was narrowed to a job or to some kinds.
import json
import tasks
import server/scenarios { move_clock }
import ../samples { at }
import ./steps {
  ack, alert_lines, alerts, all_of_trio, delete, get, listed, new_mark, nightly, pin_at, post,
  restart, run_for, set_clock, start_at, troubled_trio, with_server, JobName,
}

with scenarios

test "the mark of one job's list acknowledges no other job, even one that's named with it" {
  with_server(() => {
    set_clock("2027-01-08 12:00")
    troubled_trio()
    mark = new_mark("job=a")
    ack(new_mark("job=c"))
    ack("{mark}&job=b")
    expect post("/alerts/ack?mark={mark}&job=d").status() == 404
    expect listed() == all_of_trio
    ack("{mark}{each("", "&job=a")}")
    expect listed() == "b failed"
  })
}

test "the mark of one job's list does nothing once that job is deleted" {
  with_server(() => {
    for job in ["a", "b"] { run_for(job, at("2027-03-01 02:00"), 1m, 1) }
    mark = new_mark("job=a")
    expect delete("/jobs/a").status() == 204
    expect get("/alerts?job=a").status() == 404
    ack(mark)
    run_for("a", at("2027-03-01 02:00"), 1m, 1)
    ack(mark)
    expect listed() == "a failed, b failed"
  })
}

test "a narrowed list's mark is good after a restart" {
  with_server(() => {
    set_clock("2027-01-08 12:00")
    nightly("backup", without: ["2027-01-08"])
    run_for("backup", at("2027-01-08 02:00"), 1m, 2)
    query = "job=backup&kind=failed"
    expect listed(query) == "backup failed"
    mark = new_mark(query)
    restart()
    ack(mark)
    expect listed(query) == "" and alerts() == "[]"
  })
}

test "each kind can be acknowledged alone, and the rest stay as they were" {
  kind = each("failed", "stuck", "missed", "overlap", "doubled")
  with_server(() => {
    set_clock("2027-01-08 12:00")
    troubled_trio()
    start_at("a", [at("2027-01-08 09:00")])
    whole = alert_lines()
    expect listed("job=a") == "a failed, a stuck, a missed, a overlap, a doubled"
    ack(new_mark("kind={kind}"))
    restart()
    expect alert_lines() == whole.lines().filter(line => not line.contains(" {kind} ")).join("\n")
  })
}

test "when two kinds of one job are acknowledged at once, neither undoes the other" {
  with_server(() => {
    run_for("a", at("2027-03-01 02:00"), 1h, 1)
    start_at("a", [at("2027-03-01 02:30")])
    expect listed() == "a failed, a overlap"
    marks = [new_mark("kind=failed"), new_mark("kind=overlap")]
    _ = simulate(only: [], () => tasks.map_index(2, i => ack(marks[i])))
    expect listed() == ""
  })
}

// A round of trouble takes two days, and gives a job that's pinned to 02:00 one finding of each
// kind. This is how far into the round each is, in the order that they're listed.
table Trouble | after: Duration {
  failed      | 26h
  stuck       | 33h
  missed      | 2h
  overlap     | 26h + 30s
  doubled     | 26h + 30s
}

fn Trouble.time_in(self, round: Int) -> Moment { at("2027-03-02 00:00") + 48h * round + @after }

fn send_trouble(round: Int) {
  move_clock(Trouble.stuck.time_in(round) + 1h - Clock.now())
  for job in JobName.all {
    run_for(job.name, Trouble.failed.time_in(round), 1m, 1)
    run_for(job.name, Trouble.doubled.time_in(round), 1m)
    start_at(job.name, [Trouble.stuck.time_in(round)])
  }
}

fn begin_trouble() {
  for job in JobName.all {
    for date in ["2027-02-28", "2027-03-01"] { run_for(job.name, at("{date} 02:00"), 1m) }
    pin_at(job.name, "02:00", 15m)
  }

  send_trouble(0)
}

test "narrowed lists that are read and acknowledged together each clear their own alerts" {
  with_server(() => {
    begin_trouble()
    queries = ["kind=failed,stuck", "job=a&kind=missed", "job=a&kind=doubled,stuck"]
    _ = simulate(only: [], () => tasks.map_index(3, i => ack(new_mark(queries[i]))))
    expect listed() == "ab missed, a overlap, ab overlap, ab doubled"
  })
}

// With no kinds, the query leaves `kind` out.
data Narrowing { job: JobName?, kinds: List<Trouble> }

fn Narrowing.query(self) -> Text {
  kinds = if @kinds.is_empty() { "" } else { "kind={@kinds.map(kind => kind.name).join(",")}" }
  "{@job.map(job => "job={job}&") else ""}{kinds}"
}

data Finding { job: JobName, kind: Trouble, time: Moment }

fn findings_in(round: Int) -> List<Finding> {
  JobName.all.flat_map(job => Trouble.all.map(kind => Finding {
    job,
    kind,
    time: kind.time_in(round),
  }))
}

// Reads a list, compares it with the open findings that match, and returns its mark and those.
fn check_list(narrowing: Narrowing, open: [Finding]) -> (Text, List<Finding>) {
  matching = open
    .filter(found => (narrowing.job else found.job) == found.job)
    .filter(found => narrowing.kinds.is_empty() or narrowing.kinds.has(found.kind))
  expected = Trouble.all.flat_map(kind => JobName.all.filter_map(job => {
    times =
      matching.filter(found => found.job == job and found.kind == kind).map(found => found.time)
    alert = json.object().put("job", job.name).put("kind", kind.name).put("count", times.size)
    alert.put("first", try times.first()).put("latest", try times.last()).finish()
  }))

  list = get("/alerts?{narrowing.query()}")
  expect list.json_at("alerts") == "[{expected.join(",")}]"
  (list.text_at("mark"), matching)
}

type Turn = more_trouble | read_list(Narrowing) | ack_list(u8, JobName?) | power_cut
type Turns = List<Turn> where it.size <= 12

test "a list has just the findings that match, and its mark clears just those" (
  first: Narrowing,
  turns: Turns,
) {
  set_time_limit(120s)
  with_server(() => {
    begin_trouble()
    var rounds = 1, open = findings_in(0)
    var lists: List<(Text, List<Finding>)> = [check_list(first, open)]
    for turn in turns {
      match turn {
        :more_trouble => {
          send_trouble(rounds)
          open += findings_in(rounds)
          rounds += 1
        }
        :read_list(narrowing) => lists.push(check_list(narrowing, open))
        :ack_list(pick, named) => {
          (mark, had) = lists[Int(pick) % lists.size]
          ack("{mark}{named.map(job => "&job={job}") else ""}")
          open.retain(found => not had.has(found) or (named else found.job) != found.job)
        }
        :power_cut => restart()
      }

      _ = check_list(Narrowing { job: none, kinds: [] }, open)
    }
  })
}
