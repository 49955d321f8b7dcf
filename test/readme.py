#!/usr/bin/env python3
"""Runs README.md's first example against the built server, and compares what it prints. Then runs
README.md's script under bash and dash, and reads what was stored.
"""
import itertools
import json
import os
import re
import resource
import shutil
import signal
import subprocess
import textwrap
import time
import urllib.request
from datetime import datetime
from pathlib import Path

URL = os.environ["URL"]
SHELLS = [["bash", "--posix"], ["dash"]]
README = (Path(__file__).resolve().parent.parent / "README.md").read_text()
SCRIPT = textwrap.dedent(re.search(r"^    #!/bin/sh\n(    .*\n)+", README, re.M)[0])
HARMLESS = ["CHLD", "CONT", "STOP", "TSTP", "TTIN", "TTOU", "URG", "WINCH"]
FATAL = [number for number in signal.Signals if number.name[3:] not in HARMLESS]
JOBS = (f"job-{number}" for number in itertools.count())


def get(path):
    with urllib.request.urlopen(URL + path) as response:
        return json.load(response)


def start_server():
    server = subprocess.Popen([os.environ["PROGRAM"]], stderr=open("server.log", "a"))
    for _ in range(600):
        try:
            get("/jobs")
            return server
        except OSError:
            time.sleep(0.1)
    server.kill()
    raise SystemExit("the server didn't start")


def blocks(language):
    return "".join(re.findall(rf"^```{language}\n(.*?)^```", README, re.M | re.S))


def timeless(output):
    """Counts each time from the job's last start, and leaves out marks and white space."""
    last_start = re.search(r'"last_start":"(.*?)\.000Z"', output)[1]
    since = lambda time: str(datetime.fromisoformat(time[1]) - datetime.fromisoformat(last_start))
    output = re.sub(r"([\d-]{10}T[\d:]{8})\.000Z", since, output)
    output = output.replace(f'["{last_start[11:]}"]', "[its time of day]")
    return re.sub(r"\s|[0-9a-f]{16}-[0-9a-f]{16}", "", output)


def example_prints_what_is_shown():
    commands = blocks("sh").replace("127.0.0.1:8080", URL)
    printed = subprocess.check_output(["dash", "-ec", commands], text=True)
    assert timeless(printed) == timeless(blocks("text")), printed


def write_script(work):
    """Returns the name of a new job, which is also its script's."""
    job = next(JOBS)
    script = SCRIPT.replace("127.0.0.1:8080/jobs/report", f"{URL}/jobs/{job}")
    Path(job).write_text(script.replace("# … the work …", work))
    return job


def stored_exit(job):
    [run] = get(f"/jobs/{job}/runs")["runs"]
    failures = [alert["count"] for alert in get(f"/alerts?job={job}&kind=failed")["alerts"]]
    assert failures == ([1] if run["exit"] else []), (run, failures)
    return run["exit"]


def ends_by_itself(shell):
    for work, code in [("true", 0), ("exit 0; false", 0), ("exit 3", 3), ("sh -c 'exit 3'; true", 3)]:
        job = write_script(work)
        assert subprocess.run(shell + [job]).returncode == code, (shell, work)
        assert stored_exit(job) == code, (shell, work)


def is_ended_by_timeout(shell):
    for name in ["TERM", "INT", "HUP"]:
        job = write_script("sleep 60")
        ended = subprocess.run(["timeout", "--preserve-status", "-s", name, "2"] + shell + [job])
        assert ended.returncode > 0 and stored_exit(job), (shell, name)


def as_under_cron():
    resource.setrlimit(resource.RLIMIT_CORE, (0, 0))
    for number in set(FATAL) - {signal.SIGKILL}:
        signal.signal(number, signal.SIG_DFL)


def is_killed(shell, number, kill, ending):
    """Signals the script as it works. Unless the signal reaches the work too, that ends well."""
    job = write_script(f"""sh -c '{ending}; touch began; until [ -e sent ]; do sleep 0.01; done'""")
    os.mkdir(f"{job}.d")
    script = subprocess.Popen(
        shell + [f"../{job}"],
        cwd=f"{job}.d",
        stderr=subprocess.DEVNULL,
        start_new_session=True,
        preexec_fn=as_under_cron,
    )
    try:
        while script.poll() is None and not Path(f"{job}.d/began").exists():
            time.sleep(0.01)
        kill(script.pid, number)
    finally:
        Path(f"{job}.d/sent").touch()

    code = script.wait()
    case = (shell, number.name, kill.__name__, ending, code)
    assert code != 0 and stored_exit(job) != 0, case
    if number.name in ["SIGTERM", "SIGINT", "SIGHUP"]:
        assert code > 0 and stored_exit(job), case


if not all(map(shutil.which, ["bash", "dash", "curl", "timeout"])):
    Path(os.environ["SKIP_FILE"]).write_text("it needs bash, dash, curl and timeout")
    raise SystemExit

server = start_server()
try:
    example_prints_what_is_shown()
    for shell in SHELLS:
        ends_by_itself(shell)
        is_ended_by_timeout(shell)
        for number, kill in itertools.product(FATAL, [os.kill, os.killpg]):
            for ending in ["true", 'trap "exit 0" HUP INT TERM']:
                is_killed(shell, number, kill, ending)
finally:
    server.kill()
    server.wait()
