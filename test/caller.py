#!/usr/bin/env python3
"""Follows README.md's steps to use the library from a new project, and runs the caller that it shows."""
import os
import re
import subprocess
import tempfile
from pathlib import Path

TOP = Path(__file__).resolve().parent.parent
MEETING = (TOP / "examples/meeting.json").read_text()


def run(command, folder, given=""):
    return subprocess.run(command, shell=True, cwd=folder, input=given, text=True, capture_output=True, timeout=300)


def printed(command, folder, given=""):
    done = run(command, folder, given)
    assert done.returncode == 0, done.stdout + done.stderr
    return done.stdout


section = (TOP / "README.md").read_text().split("\n## The library\n")[1].split("\n## ")[0]
steps, source, last_step, output = re.findall(r"^```\w+\n(.*?)^```", section, re.S | re.M)

scratch = tempfile.TemporaryDirectory()
os.symlink(TOP, Path(scratch.name, "fair_hours"))
caller = Path(scratch.name, "caller")
printed("set -e\n" + steps, scratch.name)
entry = (caller / "package.stet").read_text().split("package society/fair_hours")[1]
assert "may" not in entry and "trusted" not in entry, entry

(caller / "src/main.stet").write_text(source)
assert printed(last_step, caller) == output
for words in ["200,400", "178,800", "106,800", "Open data panel is blocked by Ben and Ravi"]:
    assert words in output, words

refused = run("stet run", caller, MEETING.replace("09:00-01:00", "soon"))
assert refused.returncode == 2 and '"speakers.Mia.awake": must be' in refused.stdout, refused
