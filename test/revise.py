#!/usr/bin/env python3
"""Revises a large callout while it runs, and checks what the gateway saw against the rules."""
import json
import os
import random
import re
import subprocess
import sys
import time
from collections import defaultdict
from datetime import datetime, timedelta, timezone
from pathlib import Path

sys.dont_write_bytecode = True
sys.path.insert(0, str(Path(__file__).resolve().parent.parent / "demo"))
from gateway import Gateway

CREWS, PEOPLE = map(int, sys.argv[1:] or [100, 5000])
PROGRAM = os.environ["PROGRAM"]
JETTIES = [f"Jetty {n}" for n in range(10)]

rng = random.Random(1)
departs = (datetime.now(timezone.utc) + timedelta(hours=3)).isoformat()
crews = [
    {"name": f"C{n}", "jetty": rng.choice(JETTIES), "departs": departs, "barrier_handlers": 2, "language": "Gaelic"}
    for n in range(CREWS)
]
roster = [
    {
        "name": f"P{n}",
        "phone": f"+{n}",
        "skills": [skill for skill, share in [("pilot", 0.2), ("barrier", 0.7)] if rng.random() < share],
        "languages": ["Gaelic"] if rng.random() < 0.2 else [],
        "travel_minutes": {jetty: rng.randint(1, 90) for jetty in JETTIES},
    }
    for n in range(PEOPLE)
]
gateway = Gateway(lambda phone: [(0.1, "yes")])
env = {**os.environ, "CALLOUT_URL": gateway.url, "CALLOUT_TOKEN": "placeholder-token"}


def write_plan(some_crews, people):
    Path("plan.json").write_text(json.dumps({"incident": "Drill", "crews": some_crews, "roster": people}))


def revise(some_crews, people):
    write_plan(some_crews, people)
    began = time.monotonic()
    command = [PROGRAM, "plan.json", "--state", "state", "--revise"]
    result = subprocess.run(command, capture_output=True, text=True, timeout=90)
    print(f"a revision exited with {result.returncode} after {time.monotonic() - began:.1f} s")
    return result


def resumes(some_crews, people):
    write_plan(some_crews, people)
    began = time.monotonic()
    command = [PROGRAM, "plan.json", "--state", "state"]
    with subprocess.Popen(command, env=env, stdout=subprocess.PIPE, stderr=subprocess.STDOUT, text=True) as run:
        first_line = run.stdout.readline()
        run.kill()
    print(f"a resume answered after {time.monotonic() - began:.1f} s")
    if first_line == "callout: state has a callout with another plan\n":
        return False
    assert re.match(r"\d\d:\d\d:\d\d ", first_line), f"not a line of a run's report: {first_line}"
    return True


def wait_for_crews(count):
    deadline = time.monotonic() + 90
    while sum(order["kind"] == "assignment" for order in gateway.orders()) < count * 4:
        assert callout.poll() is None and time.monotonic() < deadline, "the crews weren't filled"
        time.sleep(0.2)


def name_pilots(some_crews):
    """Each names the farthest pilot who's still free."""
    taken = {order["to"] for order in gateway.orders() if order["kind"] == "assignment"}
    for crew in some_crews:
        free = [person for person in roster if "pilot" in person["skills"] and person["phone"] not in taken]
        crew["pilot"] = max(free, key=lambda person: person["travel_minutes"][crew["jetty"]])["phone"]
        taken.add(crew["pilot"])


half = CREWS // 2
write_plan(crews[:half], roster)
with open("out", "w") as out:
    callout = subprocess.Popen([PROGRAM, "plan.json", "--state", "state"], env=env, stdout=out)
    try:
        wait_for_crews(half)
        refused = revise(crews[1:], roster)
        assert refused.returncode == 2 and "crew C0 has been dispatched" in refused.stderr

        name_pilots(crews[half::2])
        added = revise(crews[::-1], roster[::-1])
        lines = [f"Added crew {crew['name']}." for crew in crews[half:][::-1]]
        assert added.returncode == 0
        assert added.stdout.splitlines() == lines + ["Roster: 0 added, 0 changed, 0 removed."]
        wait_for_crews(CREWS)
    finally:
        callout.kill()
        callout.wait()

    assert not resumes(crews[::-1], roster) and resumes(crews[::-1], roster[::-1])
    assert revise(crews, roster).stdout.endswith("No run is going, so resume the callout.\n")
    assert subprocess.call([PROGRAM, "--state", "state", "--call-off"], env=env, stdout=out, timeout=90) == 0

histories = defaultdict(str)
for message in gateway.messages.values():
    histories[message["to"]] += message["kind"][0]

# Each call is followed by one order, and only a new call brings a second. Someone whose first call
# was queued and then dropped is still stood down.
assert all(re.fullmatch("s|(c?s)?c[as]", history) for history in histories.values()), set(histories.values())
assert "csca" in histories.values(), "nobody who was stood down got a seat"
assert sum(history.endswith("a") for history in histories.values()) == CREWS * 4

last_orders = {order["to"]: order["text"] for order in gateway.orders()}
for crew in crews[half::2]:
    assert f"in crew {crew['name']}, as pilot." in last_orders[crew["pilot"]], crew["name"]
