#!/usr/bin/env python3
"""Fills 100 crews from a roster of 5,000, and checks what the gateway saw against the rules."""
import json
import os
import random
import re
import subprocess
import sys
import time
from datetime import datetime, timedelta, timezone
from pathlib import Path

sys.dont_write_bytecode = True
sys.path.insert(0, str(Path(__file__).resolve().parent.parent / "demo"))
from gateway import Gateway

CREWS, PEOPLE = map(int, sys.argv[1:] or [100, 5000])
JETTIES = [f"Jetty {n}" for n in range(10)]
LANGUAGES = ["Gaelic", "Polish", "Scots"]

rng = random.Random(1)
start = datetime.now(timezone.utc)
crews = {
    f"C{n}": {
        "name": f"C{n}",
        "jetty": rng.choice(JETTIES),
        "departs": (start + timedelta(minutes=rng.randint(12, 120))).isoformat(),
        "barrier_handlers": rng.randint(1, 6),
        "language": rng.choice(LANGUAGES),
    }
    for n in range(CREWS)
}
roster = {
    f"+{n}": {
        "name": f"P{n}",
        "phone": f"+{n}",
        "skills": [skill for skill, share in [("pilot", 0.2), ("barrier", 0.7)] if rng.random() < share],
        "languages": [language for language in LANGUAGES if rng.random() < 0.2],
        "travel_minutes": {jetty: rng.randint(1, 90) for jetty in JETTIES},
    }
    for n in range(PEOPLE)
}
answers = {phone: [(rng.random() * 3, rng.choice(["yes", "no", "unanswered"]))] for phone in roster}
Path("plan.json").write_text(
    json.dumps({"incident": "Drill", "crews": list(crews.values()), "roster": list(roster.values())})
)

gateway = Gateway(answers.get)
env = {**os.environ, "CALLOUT_URL": gateway.url, "CALLOUT_TOKEN": "placeholder-token"}
command = [os.environ["PROGRAM"], "--state", "state"]
seats = sum(crew["barrier_handlers"] + 2 for crew in crews.values())


def assignments():
    return [order for order in gateway.orders() if order["kind"] == "assignment"]


with open("out", "w") as out:
    callout = subprocess.Popen(command + ["plan.json"], env=env, stdout=out)
    deadline = time.monotonic() + 90
    while len(assignments()) < seats and callout.poll() is None and time.monotonic() < deadline:
        time.sleep(0.2)
    dispatched = datetime.now(timezone.utc)
    callout.terminate()
    callout.wait()
    assert subprocess.call(command + ["--call-off"], env=env, stdout=out, timeout=90) == 0

told = [order["to"] for order in gateway.orders()]
assert len(told) == len(set(told)), "someone got two orders"
assert {message["to"] for message in gateway.messages.values()} == set(told), "someone got no order"

roles = {name: [] for name in crews}
for order in assignments():
    name, role = re.search(r"in crew (\w+), as ([\w ]+)\.", order["text"]).groups()
    person, crew = roster[order["to"]], crews[name]
    assert answers[order["to"]][0][1] == "yes"
    assert role.split()[0] in person["skills"] + person["languages"]
    travel = timedelta(minutes=person["travel_minutes"][crew["jetty"]])
    departs = datetime.fromisoformat(crew["departs"])
    assert start + travel < departs
    assert f"leaves {crew['jetty']} at {departs:%H:%M} " in order["text"]
    assert f"Set off by {departs - travel:%H:%M} " in order["text"]
    roles[name].append(role)

for name, crew in crews.items():
    wanted = ["pilot", f"{crew['language']} speaker"] + ["barrier handler"] * crew["barrier_handlers"]
    assert sorted(roles[name]) == sorted(wanted), name

print(f"{seats} seats filled in {(dispatched - start).seconds} s, after calling {len(told)} people")
