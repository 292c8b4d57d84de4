#!/usr/bin/env python3
"""Checks that a round stays well inside its minute when there are too few volunteers to go around."""
import json
import os
import random
import subprocess
import sys
import tempfile
import time
from datetime import datetime, timedelta, timezone
from pathlib import Path

sys.dont_write_bytecode = True
sys.path.insert(0, str(Path(__file__).resolve().parent.parent / "demo"))
from gateway import Gateway

JETTIES = [f"Jetty {n}" for n in range(10)]
LANGUAGES = ["Gaelic", "Polish", "Scots"]
LIMIT = 15  # seconds


class TimedGateway(Gateway):
    """Everyone has accepted already. Each request for the replies begins a round, and only the first
    gets an answer that can be read."""

    def __init__(self, roster):
        self.rounds = []
        super().__init__(lambda phone: [])
        self.upcoming = [(0, person["phone"], "yes") for person in roster]

    def replies_after(self, number):
        self.rounds.append(time.monotonic())
        return super().replies_after(number) if len(self.rounds) == 1 else None

    def handle_error(self, *_):
        pass  # The program is killed in the middle of its requests.


def first_rounds(crew_count, handlers, people, seconds_left):
    rng = random.Random(1)
    departs = datetime.now(timezone.utc) + timedelta(seconds=seconds_left)
    crews = [
        {
            "name": f"C{n}",
            "jetty": rng.choice(JETTIES),
            "departs": departs.isoformat(),
            "barrier_handlers": handlers,
            "language": rng.choice(LANGUAGES),
        }
        for n in range(crew_count)
    ]
    roster = [
        {
            "name": f"P{n}",
            "phone": f"+{n}",
            "skills": [skill for skill, share in [("pilot", 0.2), ("barrier", 0.7)] if rng.random() < share],
            "languages": [language for language in LANGUAGES if rng.random() < 0.2],
            "travel_minutes": {jetty: rng.randint(1, 5) for jetty in JETTIES if rng.random() < 0.7},
        }
        for n in range(people)
    ]

    gateway = TimedGateway(roster)
    env = {**os.environ, "CALLOUT_URL": gateway.url, "CALLOUT_TOKEN": "placeholder-token"}
    with tempfile.TemporaryDirectory(dir=".") as folder:
        Path(folder, "plan").write_text(json.dumps({"incident": "Drill", "crews": crews, "roster": roster}))
        command = [os.environ["PROGRAM"], "plan", "--state", "state"]
        callout = subprocess.Popen(command, cwd=folder, env=env, stdout=subprocess.DEVNULL)
        for count in [2, 3]:
            deadline = time.monotonic() + LIMIT
            while len(gateway.rounds) < count and callout.poll() is None and time.monotonic() < deadline:
                time.sleep(0.05)
            if len(gateway.rounds) < count:
                break
        callout.kill()
        callout.wait()

    shape = f"{crew_count} crews of {handlers + 2}, {people} volunteers, {seconds_left} s to go"
    assert len(gateway.rounds) >= 2, f"{shape}: no second round in {LIMIT} s"
    assert len(gateway.rounds) >= 3, f"{shape}: a round in an outage took over {LIMIT} s"
    first, second, third = gateway.rounds[:3]
    print(f"{shape}: {second - first:.1f} s, and {third - second:.1f} s in an outage")


# Crews are held with an hour to go. They go at 410 s if they need someone who's five minutes away,
# and at 175 s whoever they have.
for size in [(500, 4, 2300), (100, 50, 5000), (20, 255, 5000)]:
    for seconds_left in [3600, 410, 175]:
        first_rounds(*size, seconds_left)
