#!/usr/bin/env python3
"""Follows README.md's steps to use the library from a new project, and runs callers there."""
import json
import os
import re
import subprocess
import tempfile
import unittest
from datetime import datetime
from pathlib import Path

from harness import run

TOP = Path(__file__).resolve().parent.parent
MEETING = (TOP / "examples/meeting.json").read_text()

SECTION = (TOP / "README.md").read_text().split("\n## The library\n")[1].split("\n## ")[0]
STEPS, SHOWN_CALLER, LAST_STEP, SHOWN_OUTPUT = re.findall(r"^```\w+\n(.*?)^```", SECTION, re.S | re.M)

# Prints each start and title of the plan for an effort, or the refusal.
PLANNER = """\
import io
import society/fair_hours { Brief }

fn main() {
  [argument] = Env.args() else panic("it's given an effort")
  effort = argument.to_int() else panic("the effort is a number")
  source = io.read_stdin()
  plan = fair_hours.plan(Brief.from_json(source), effort) catch e { return Console.print("{e}") }
  for sitting in plan.program.sittings {
    Console.print("{sitting.span.start} {plan.conference.sessions[sitting.session].title}")
  }
}
"""

# Prints what a checked conference says of its sessions' tiers.
TIER_READER = """\
import io
import society/fair_hours { Brief, Conference }

fn main() {
  conference = Conference.of(Brief.from_json(io.read_stdin()))
  for index, session in conference.sessions {
    Console.print("{session.required} {conference.rank(index)}")
  }
}
"""

SCRATCH = tempfile.TemporaryDirectory()
CALLER = Path(SCRATCH.name, "caller")


def shell(command, given="", folder=CALLER):
    return subprocess.run(command, shell=True, cwd=folder, input=given, text=True, capture_output=True, timeout=300)


def printed(command, given="", folder=CALLER):
    done = shell(command, given, folder)
    assert done.returncode == 0, done.stdout + done.stderr
    return done.stdout


def write_caller(source):
    (CALLER / "src/main.stet").write_text(source)


def large_meeting():
    given = json.loads(MEETING)
    given["tracks"] = 2
    given["sessions"] = [
        {**given["sessions"][n % 5], "title": f"Session {n}", "required": n % 3 == 0} for n in range(120)
    ]
    given["sessions"][50]["at"] = "2027-03-26T14:00:00Z"
    return given


def minute(time):
    return int(datetime.fromisoformat(time.replace("Z", "+00:00")).timestamp()) // 60


class Caller(unittest.TestCase):
    @classmethod
    def setUpClass(cls):
        cls.addClassCleanup(SCRATCH.cleanup)
        os.symlink(TOP, Path(SCRATCH.name, "fair_hours"))
        printed("set -e\n" + STEPS, folder=SCRATCH.name)
        write_caller(PLANNER)
        printed("stet build --dev -o planner")

    def test_the_library_is_added_with_no_trust_or_access(self):
        entry = (CALLER / "package.stet").read_text().split("package society/fair_hours")[1]
        assert "may" not in entry and "trusted" not in entry, entry

    def test_the_readmes_caller_prints_what_is_shown(self):
        write_caller(SHOWN_CALLER)
        assert printed(LAST_STEP) == SHOWN_OUTPUT
        for words in ["200,400", "178,800", "106,800", "Open data panel is blocked by Ben and Ravi"]:
            assert words in SHOWN_OUTPUT, words

    def test_the_readmes_caller_is_told_whose_entry_is_wrong(self):
        write_caller(SHOWN_CALLER)
        refused = shell("stet run", MEETING.replace("09:00-01:00", "soon"))
        assert refused.returncode == 2 and '"speakers.Mia.awake": must be' in refused.stdout, refused

    def test_a_caller_builds_a_brief_reads_its_plan_and_checks_a_program_made_by_hand(self):
        example = (TOP / "examples/by_hand.stet").read_text()
        write_caller(example.replace("import fair_hours", "import society/fair_hours"))
        assert printed("stet run").splitlines() == [
            "2027-06-07T09:00:00.000Z Opening, track 1, [1200]",
            "2027-06-07T10:00:00.000Z Talk, track 1, [0]",
            "Encore is left out: ask Ada",
            "Early bird is left out: it's after Opening",
            "Burdens [1200], best true",
            "Accepted: [1200]",
            "Refused: not_as_announced(0)",
            """Refused: speaker "Ada": there's no place called "Leeds\"""",
        ]

    def test_a_caller_reads_which_sessions_count_as_required_and_their_ranks(self):
        given = json.loads(MEETING)
        given["sessions"][1]["required"] = True
        given["sessions"][2]["at"] = "2027-03-26T14:00:00Z"
        write_caller(TIER_READER)
        lines = printed("stet run", json.dumps(given)).splitlines()
        assert lines == ["false 10", "true 6", "true 2", "false 13", "false 14"], lines

    def test_a_caller_gets_the_commands_plan_for_the_same_brief_and_effort(self):
        briefs = {
            "example": json.loads(MEETING),
            "running order": json.loads((TOP / "examples/running_order.json").read_text()),
            "large": large_meeting(),
        }
        for name, given in briefs.items():
            for effort in [0, 300_000]:
                with self.subTest(brief=name, effort=effort):
                    program = run(given, effort).plan["program"]
                    expected = [f"{minute(entry['start'])} {entry['title']}" for entry in program]
                    assert printed(f"./planner {effort}", json.dumps(given)).splitlines() == expected

    def test_a_caller_gets_the_commands_refusal_in_the_same_words(self):
        for before, after in [
            ('"Mia": {', '"Mia \\"M\\" Lee": 0, "Mia": {'),
            ('"title": "Coral reefs",', '"title": "Coral \\"reefs\\"", "at": "noon",'),
            ('"forbidden"', '"forbiden"'),
            ('["Ravi"]', '["Raj"]'),
            ('"tracks": 1', '"tracks": 1,'),
        ]:
            with self.subTest(mistake=after):
                given = MEETING.replace(before, after)
                refusal = shell('"$PROGRAM" -', given)
                assert refusal.returncode == 2
                assert refusal.stderr == "fair-hours: " + printed("./planner 0", given)


if __name__ == "__main__":
    unittest.main()
