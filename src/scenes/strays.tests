// Parameters and bodies that a call doesn't take.
import server/scenarios { anonymous }
import ../samples { at }
import ./steps {
  ack, alert_lines, alerts, at_two, delete, due_on, get, new_mark, pin, post, run_for, start_at,
  with_server,
}

with scenarios

test "an acknowledgement with a parameter that it doesn't take clears nothing" {
  with_server(() => {
    run_for("backup", at("2027-03-01 02:00"), 20s, 1)
    mark = new_mark()
    for (name, value) in [("kind", "overlap"), ("jobs", "backup")] {
      refused = post("/alerts/ack?mark={mark}&{name}={value}")
      expect refused.status() == 400 and refused.text_at("message").contains(name)
      expect alert_lines() == "backup failed 1 2027-03-01T02:00:00.000Z"
    }

    ack(mark)
    expect alerts() == "[]"
  })
}

test "an exit code that's sent the wrong way is refused, and so are other stray parameters" {
  with_server(() => {
    _ = post("/jobs/a/start")
    expect post("/jobs/a/finish?code=1").status() == 400
    expect anonymous().post("/jobs/a/finish", "exit=1", :form).status() == 400
    expect anonymous().post("/jobs/a/finish", `{"exit":1}`).status() == 400
    expect get("/jobs/a").int_at("unfinished.count") == 1

    expect anonymous().post("/jobs/a/finish?exit=1", "", :form).status() == 200
    expect get("/jobs/a").int_at("failed.count") == 1
    expect post("/jobs/b/start?exit=0").status() == 400 and get("/jobs/b").status() == 404
    expect delete("/jobs/a?run=1").status() == 400 and get("/jobs/a").status() == 200
    expect get("/alerts?colour=red").status() == 200
  })
}

// Every call that changes something. Each works as it stands, and `takes` has its parameters.
table Write | method: Str | path: Str         | takes: Str {
  start     | "POST"      | "/jobs/new/start" | "run at"
  finish    | "POST"      | "/jobs/a/finish"  | "run at exit"
  pin       | "POST"      | "/jobs/a/pin"     | ""
  pin_given | "PUT"       | "/jobs/a/pin"     | ""
  unpin     | "DELETE"    | "/jobs/b/pin"     | ""
  delete    | "DELETE"    | "/jobs/a"         | ""
  ack       | "POST"      | "/alerts/ack"     | "mark job"
}

fn all_that_is_shown() -> Text { get("/jobs").body + get("/jobs/a/runs").body + alerts() }

test "a call that changes something takes all that it's sent, or is refused and changes nothing" {
  set_time_limit(120s)
  write = each(Write.all)
  with_server(() => {
    start_at("a", due_on("0 2 * * *", "2027-02-20", "2027-03-01"))
    run_for("b", at("2027-03-01 02:00"), 20s, 1)
    _ = pin("b", at_two)
    before = all_that_is_shown()
    path = "{write.path}?{if write is :ack { "mark={new_mark()}&" } else { "" }}"
    body = if write is :pin_given { at_two } else { "" }

    // These are the other routes' parameters, near misses, and names that look like nothing.
    names =
      "run at exit mark job kind limit days since pattern Run exit%5B%5D runs %C3%A9 x".words()
    for name in names.filter(name => not write.takes.words().has(name)) {
      for value in ["=1", "=", ""] {
        refused = anonymous().call(write.method, "{path}{name}{value}", body)
        expect refused.status() == 400
        expect refused.text_at("field").percent_encode() == name
      }
    }

    var bodies: List<Text> = ["exit=1", `{"exit":1}`, "\{}", " ", "\n"]
    if write is :pin_given {
      bodies.push(at_two.replace(`"pattern"`, `"tolerance":60,"pattern"`))
      bodies.push(at_two.replace(`"times":`, `"day":1,"times":`))
      bodies.push(at_two.replace(`"times":`, `"times":["03:00"],"times":`))
      bodies.push(at_two + at_two)
    } else {
      bodies.push(at_two)
    }

    for stray in bodies {
      expect anonymous().call(write.method, path, stray).status() == 400
    }

    expect anonymous().call(write.method, "{path}=1", body).status() == 400
    expect all_that_is_shown() == before
    expect anonymous().call(write.method, path, body).status() is 200 | 201 | 204
    expect all_that_is_shown() != before
  })
}
