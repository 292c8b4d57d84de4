"""python3 demo/drill.py PROGRAM

Runs plan.json against pretend responders for a few seconds, and shows what they were told.
"""
import json
import os
import subprocess
import sys
import tempfile
import time
from datetime import datetime, timedelta
from pathlib import Path

from gateway import Gateway

# Ann starts as Alpha's pilot. When Ida declines, only Ann can be Bravo's speaker, so Alpha is held
# until Eve's answer frees her.
ANSWERS = {
    "Ann": [(0.5, "yes")],
    "Bo": [(0.5, "yes")],
    "Cy": [(0.5, "yes")],
    "Di": [(0.5, "yes")],
    "Eve": [(4.5, "yes")],
    "Fay": [(1.5, "yes")],
    "Gus": [(1.5, "yes"), (2.5, "no")],
    "Hal": [(3.5, "yes")],
    "Ida": [(1.5, "no")],
}

program = os.path.abspath(sys.argv[1])
plan = json.loads(Path(__file__).with_name("plan.json").read_text())
for crew, minutes in zip(plan["crews"], [45, 60]):
    departs = datetime.now().astimezone() + timedelta(minutes=minutes)
    crew["departs"] = departs.replace(second=0, microsecond=0).isoformat()

names = {person["phone"]: person["name"] for person in plan["roster"]}
gateway = Gateway(lambda phone: ANSWERS[names[phone]])
env = {**os.environ, "CALLOUT_URL": gateway.url, "CALLOUT_TOKEN": "placeholder-token"}

with tempfile.TemporaryDirectory() as folder:
    Path(folder, "plan.json").write_text(json.dumps(plan))
    callout = subprocess.Popen([program, "plan.json", "--state", "state"], cwd=folder, env=env)

    # The callout would go on listening until the boats leave, so the drill ends it early.
    deadline = time.monotonic() + 40
    while len(gateway.orders()) < 8 and callout.poll() is None and time.monotonic() < deadline:
        time.sleep(0.1)
    time.sleep(1.5)
    callout.kill()
    callout.wait()
    print("\n-- The drill stops it here, and runs it again with --call-off. --\n", flush=True)
    code = subprocess.call([program, "--state", "state", "--call-off"], cwd=folder, env=env)

print("\n-- What people were told --")
for order in sorted(gateway.orders(), key=lambda order: order["to"]):
    print(f"To {names[order['to']]}: {order['text']}")
sys.exit(code)
