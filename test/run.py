#!/usr/bin/env python3
"""Sends the built server a history with as many jobs as it allows, kills it, and reads the reports
and the alerts.

DAYS sets how long the job that runs every minute has been going.
"""
import http.client
import json
import os
import random
import subprocess
import time
from concurrent.futures import ThreadPoolExecutor
from datetime import datetime, timedelta, timezone

DAYS = int(os.environ.get("DAYS", 10))
MAX_JOBS = 500
CLIENTS = 64
MINUTE, HOUR, DAY = timedelta(minutes=1), timedelta(hours=1), timedelta(days=1)
NOW = datetime.now(timezone.utc).replace(second=0, microsecond=0)
rng = random.Random(1)


def connect():
    return http.client.HTTPConnection("127.0.0.1", int(os.environ["PORT"]), timeout=300)


def send(connection, method, path, body=None):
    headers = {"content-type": "application/json"} if body else {}
    connection.request(method, path, json.dumps(body) if body else None, headers)
    response = connection.getresponse()
    text = response.read()
    is_json = "json" in response.getheader("content-type", "")
    return response.status, json.loads(text) if is_json else text


def call(method, path, expected, body=None):
    began = time.monotonic()
    status, reply = send(connect(), method, path, body)
    print(f"{method} {path[:40]}: {status} in {time.monotonic() - began:.2f} s")
    assert status == expected, reply
    return reply


def start_server():
    server = subprocess.Popen([os.environ["PROGRAM"]], stderr=open("server.log", "a"))
    for _ in range(600):
        try:
            if send(connect(), "GET", "/healthz")[0] == 200:
                return server
        except OSError:
            pass
        time.sleep(0.1)
    server.kill()
    raise SystemExit("the server didn't start")


def stamp(moment):
    return moment.strftime("%Y-%m-%dT%H:%M:%S.000Z")


def send_runs(runs):
    connection = connect()
    for job, start, finish in runs:
        status, run = send(connection, "POST", f"/jobs/{job}/start?at={stamp(start)}")
        assert status == 201, run
        if finish:
            path = f"/jobs/{job}/finish?run={run['run']}&at={stamp(finish)}&exit={int(job == 'upload')}"
            assert send(connection, "POST", path)[0] == 200


def history():
    runs = [("poll", NOW - MINUTE * ago, None) for ago in range(1, DAYS * 1440) if ago != 100]
    runs[-1] = ("poll", runs[-1][1], runs[-1][1])  # Only its first run finishes, so the rest get stuck.
    long_ago = NOW - DAY * 1820
    runs.append(("ancient", long_ago - DAY * ((long_ago.weekday() + 1) % 7), None))  # on a Sunday
    for ago in range(1, 21):
        night = NOW - DAY * ago
        dumped = night + MINUTE * rng.randrange(5, 120)
        runs += [("dump", night, dumped), ("upload", dumped + MINUTE, dumped + MINUTE * 3)]
        for job in range(MAX_JOBS - 4):
            # Half of the rest are daily, and half have no schedule, which takes longest to find.
            start = night - (MINUTE * job if job % 2 else DAY * rng.random())
            runs.append((f"job-{job}", start, start + MINUTE * rng.randrange(1, 60)))

    # One of the daily jobs is retried every five seconds for a whole day.
    retries = [NOW - DAY * 3 + MINUTE / 12 * retry for retry in range(1440 * 12)]
    runs += [("job-41", start, start) for start in retries]
    return runs


def pin_while_replaced(job):
    """Only here is a read slow enough for a job to be deleted and started again during it."""
    with ThreadPoolExecutor(1) as pool:
        pinning = pool.submit(send, connect(), "POST", f"/jobs/{job}/pin")
        time.sleep(0.001)
        assert send(connect(), "DELETE", f"/jobs/{job}")[0] == 204
        assert send(connect(), "POST", f"/jobs/{job}/start")[0] == 201
    assert pinning.result()[0] in (200, 404, 409)  # before the deletion, after it, or after the start
    assert send(connect(), "GET", f"/jobs/{job}")[1]["basis"] == "too_few_runs"


def read_alerts(query=""):
    reply = call("GET", f"/alerts{query}", 200)
    return {(alert["job"], alert["kind"]): alert for alert in reply["alerts"]}, reply["mark"]


def acknowledge_narrowed():
    whole = read_alerts()[0]
    urgent = read_alerts("?kind=failed,stuck")[0]
    assert list(urgent) == [("upload", "failed"), ("poll", "stuck")]
    assert urgent["upload", "failed"] == whole["upload", "failed"]

    missed, mark = read_alerts("?job=poll&kind=missed")
    assert list(missed) == [("poll", "missed")]
    call("POST", f"/alerts/ack?mark={mark}", 204)
    after = read_alerts()[0]
    for key, alert in whole.items():
        if key not in missed:
            assert after[key]["first"] == alert["first"], alert
        elif key in after:
            assert after[key]["first"] > missed[key]["latest"], alert


def acknowledge_everything():
    alerts, mark = read_alerts()
    assert alerts["upload", "failed"]["count"] == 20
    assert alerts["ancient", "missed"]["count"] > 2_600_000
    assert alerts["poll", "stuck"]["count"] >= DAYS * 1440 - 13
    call("POST", f"/alerts/ack?mark={mark}&job=poll", 204)
    call("POST", f"/alerts/ack?mark={mark}", 204)

    # Time goes on, so there may be new findings, but none of those that were listed.
    for key, alert in read_alerts()[0].items():
        assert key not in alerts or alert["first"] > alerts[key]["latest"], alert


server = start_server()
try:
    runs = history()
    with ThreadPoolExecutor(CLIENTS) as pool:
        list(pool.map(send_runs, [runs[client::CLIENTS] for client in range(CLIENTS)]))
    assert call("POST", "/jobs/one-more/start", 409)["error"] == "too_many_jobs"
    pinned = call("POST", "/jobs/poll/pin", 200)

    # This has the most slots that a new job can: every minute for five years.
    minutes = [f"{minute // 60:02}:{minute % 60:02}" for minute in range(1440)]
    call("PUT", "/jobs/ancient/pin", 200, {"pattern": {"kind": "times_of_day", "times": minutes}})

    server.kill()
    server.wait()
    server = start_server()

    reports = {report["job"]: report for report in call("GET", "/jobs?limit=1000", 200)["jobs"]}
    assert sum(report["runs"] for report in reports.values()) == len(runs)
    assert reports["poll"]["schedule"] == pinned and pinned["pattern"]["every_seconds"] == 60
    assert reports["poll"]["slots"]["filled"] == DAYS * 1440 - 2
    assert reports["upload"]["schedule"]["pattern"]["job"] == "dump"
    assert reports["ancient"]["slots"]["missed"] > 2_600_000
    for job in range(1, MAX_JOBS - 4, 2):
        assert reports[f"job-{job}"]["slots"]["filled"] == 20
    assert reports["job-41"]["slots"]["missed"] == reports["job-43"]["slots"]["missed"]

    assert stamp(NOW - MINUTE * 100) in call("GET", "/jobs/poll?limit=1000", 200)["missed"]["latest"]
    call("GET", "/jobs/dump", 200)
    assert len(call("GET", "/jobs/poll/runs?limit=1000", 200)["runs"]) == 1000
    acknowledge_narrowed()
    acknowledge_everything()
    for job in range(1, 40, 2):
        pin_while_replaced(f"job-{job}")
    call("DELETE", "/jobs/poll", 204)
    call("POST", "/jobs/one-more/start", 201)
finally:
    server.kill()
    server.wait()
