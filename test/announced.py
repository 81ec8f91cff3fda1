#!/usr/bin/env python3
"""Announces large meetings' programs, changes their briefs, and checks that nothing moves."""
import json
import os
import resource
import subprocess

MAX_SECONDS = 10
WEEKDAY = [8, 9, 10, 10, 10, 8, 5, 2, 1, 0, 0, 0, 0, 0, 0, 0, 0, 0, 1, 1, 2, 3, 4, 6]


def session(title, **fields):
    return {"title": title, "minutes": 60, "speakers": [], "audience": {"Here": 10}, **fields}


def talks(count, **fields):
    return [session(f"Talk {n}", **fields) for n in range(count)]


def starts_of(sessions, hours, tracks, every=60, options=()):
    """Returns each session's start, once it's been checked that all are held, and as announced."""
    brief = {
        "discomfort": {"weekday": WEEKDAY, "weekend": WEEKDAY},
        "regions": {"World": {}},
        "places": {"Here": {"region": "World", "offset": "+00:00", "weekend": []}},
        "speakers": {},
        "sessions": sessions,
        "slots": [{"start": "2027-06-07T09:00:00Z", "minutes": hours * 60, "every": every}],
        "tracks": tracks,
    }
    command = [os.environ["PROGRAM"], "--json", *options, "-"]
    before = resource.getrusage(resource.RUSAGE_CHILDREN).ru_utime
    run = subprocess.run(command, input=json.dumps(brief), text=True, capture_output=True, timeout=120)
    assert resource.getrusage(resource.RUSAGE_CHILDREN).ru_utime - before <= MAX_SECONDS
    assert run.returncode == 0, run.stderr or json.loads(run.stdout)["unplaced"]
    starts = {entry["title"]: entry["start"] for entry in json.loads(run.stdout)["program"]}
    assert len(starts) == len(sessions)
    for each in sessions:
        assert "at" not in each or starts[each["title"]] == each["at"], each
    return starts


def announce(sessions, starts):
    return [{**each, "at": starts[each["title"]]} for each in sessions]


# A new talk that's listed first moves none of 300, even if it's required and no effort is spent.
meeting = dict(hours=110, tracks=3)
announced = announce(talks(300), starts_of(talks(300), **meeting))
starts_of([session("New")] + announced, **meeting)
starts_of([session("New", required=True)] + announced, **meeting, options=["--effort", "0"])

# A course that just fills its meeting is arranged around a few lectures that are announced.
meeting = dict(hours=60, tracks=1)
lectures = [session(f"Lecture {n}", after=[f"Lecture {n - 1}"] if n else []) for n in range(60)]
lectures[5::17] = announce(lectures[5::17], starts_of(lectures, **meeting))
starts_of(lectures[::-1], **meeting)

# In a week of 1,000 sessions, with a start every 15 minutes, half are announced and one withdrawn.
week = dict(hours=168, tracks=20, every=15)
sessions = talks(1000, required=True)
sessions[1::2] = announce(sessions[1::2], starts_of(sessions, **week))
starts_of(sessions[1:], **week)
