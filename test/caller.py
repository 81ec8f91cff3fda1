#!/usr/bin/env python3
"""Follows README.md's steps to use the library from a new project, and runs the caller that it shows."""
import json
import os
import re
import subprocess
import tempfile
from datetime import datetime
from pathlib import Path

TOP = Path(__file__).resolve().parent.parent
MEETING = (TOP / "examples/meeting.json").read_text()


def run(command, folder, given=""):
    return subprocess.run(command, shell=True, cwd=folder, input=given, text=True, capture_output=True, timeout=300)


def printed(command, folder, given=""):
    done = run(command, folder, given)
    assert done.returncode == 0, done.stdout + done.stderr
    return done.stdout


section = (TOP / "README.md").read_text().split("\n## The library\n")[1].split("\n## ")[0]
steps, source, last_step, output = re.findall(r"^```\w+\n(.*?)^```", section, re.S | re.M)

scratch = tempfile.TemporaryDirectory()
os.symlink(TOP, Path(scratch.name, "fair_hours"))
caller = Path(scratch.name, "caller")
printed("set -e\n" + steps, scratch.name)
entry = (caller / "package.stet").read_text().split("package society/fair_hours")[1]
assert "may" not in entry and "trusted" not in entry, entry

(caller / "src/main.stet").write_text(source)
assert printed(last_step, caller) == output
for words in ["200,400", "178,800", "106,800", "Open data panel is blocked by Ben and Ravi"]:
    assert words in output, words

refused = run("stet run", caller, MEETING.replace("09:00-01:00", "soon"))
assert refused.returncode == 2 and '"speakers.Mia.awake": must be' in refused.stdout, refused

# A caller can build a brief in code, read all of its plan, and check a program that's made by hand.
example = (TOP / "examples/by_hand.stet").read_text()
(caller / "src/main.stet").write_text(example.replace("import fair_hours", "import society/fair_hours"))
assert printed("stet run", caller).splitlines() == [
    "2027-06-07T09:00:00.000Z Opening, track 1, [1200]",
    "2027-06-07T10:00:00.000Z Talk, track 1, [0]",
    "Encore is left out: ask Ada",
    "Early bird is left out: it's after Opening",
    "Burdens [1200], best true",
    "Accepted: [1200]",
    "Refused: not_as_announced(0)",
    """Refused: speaker "Ada": there's no place called "Leeds\"""",
]

# For the same brief and effort, a caller gets the command's plan, or its refusal in the same words.
(caller / "src/main.stet").write_text("""\
import io
import society/fair_hours { Brief }

fn main() {
  [argument] = Env.args() else panic("it's given an effort")
  effort = argument.to_int() else panic("the effort is a number")
  source = io.read_stdin()
  plan = fair_hours.plan(Brief.from_json(source), effort) catch e { return Console.print("{e}") }
  for sitting in plan.program.sittings {
    Console.print("{sitting.span.start} {plan.conference.sessions[sitting.session].title}")
  }
}
""")
printed("stet build --dev -o planner", caller)

large = json.loads(MEETING)
large["tracks"] = 2
large["sessions"] = [
    {**large["sessions"][n % 5], "title": f"Session {n}", "required": n % 3 == 0} for n in range(120)
]
large["sessions"][50]["at"] = "2027-03-26T14:00:00Z"
for given in [MEETING, (TOP / "examples/running_order.json").read_text(), json.dumps(large)]:
    for effort in [0, 300_000]:
        plan = json.loads(run(f'"$PROGRAM" --json --effort {effort} -', caller, given).stdout)
        assert printed(f"./planner {effort}", caller, given).splitlines() == [
            f"{int(datetime.fromisoformat(entry['start'].replace('Z', '+00:00')).timestamp()) // 60} {entry['title']}"
            for entry in plan["program"]
        ]

for before, after in [
    ('"Mia": {', '"Mia \\"M\\" Lee": 0, "Mia": {'),
    ('"title": "Coral reefs",', '"title": "Coral \\"reefs\\"", "at": "noon",'),
    ('"forbidden"', '"forbiden"'),
    ('["Ravi"]', '["Raj"]'),
    ('"tracks": 1', '"tracks": 1,'),
]:
    given = MEETING.replace(before, after)
    refusal = run('"$PROGRAM" -', caller, given)
    assert refusal.returncode == 2
    assert refusal.stderr == "fair-hours: " + printed("./planner 0", caller, given)
