#!/usr/bin/env python3
"""Runs the built program on large meetings that have a running order, and checks that it's kept."""
import json
import os
import resource
import subprocess
from itertools import permutations

MAX_SECONDS = 10
WEEKDAY = [8, 9, 10, 10, 10, 8, 5, 2, 1, 0, 0, 0, 0, 0, 0, 0, 0, 0, 1, 1, 2, 3, 4, 6]
STAGES = {"first": 0, None: 1, "last": 2}


def session(title, **fields):
    return {"title": title, "minutes": 60, "speakers": [], "audience": {"Here": 10}, **fields}


def course(name, count, **fields):
    return [
        session(f"{name} {n}", after=[f"{name} {n - 1}"] if n else [], **fields) for n in range(count)
    ]


def mixture(keynotes, pairs, talks):
    return (
        [session("Opening", position="first"), session("Closing", position="last")]
        + [session(f"Keynote {n}", alone=True) for n in range(keynotes)]
        + [part for n in range(pairs) for part in course(f"Pair {n}, part", 2)]
        + [session(f"Talk {n}") for n in range(talks)]
    )


def held_of(sessions, hours, tracks, every=60):
    """Returns the titles in the program, once it's been checked."""
    brief = {
        "discomfort": {"weekday": WEEKDAY, "weekend": WEEKDAY},
        "regions": {"World": {}},
        "places": {"Here": {"region": "World", "offset": "+00:00", "weekend": []}},
        "speakers": {},
        "sessions": sessions,
        "slots": [{"start": "2027-06-07T09:00:00Z", "minutes": hours * 60, "every": every}],
        "tracks": tracks,
    }
    command = [os.environ["PROGRAM"], "--json", "-"]
    before = resource.getrusage(resource.RUSAGE_CHILDREN).ru_utime
    run = subprocess.run(command, input=json.dumps(brief), text=True, capture_output=True, timeout=120)
    assert resource.getrusage(resource.RUSAGE_CHILDREN).ru_utime - before <= MAX_SECONDS
    held = {entry["title"]: entry for entry in json.loads(run.stdout)["program"]}
    assert run.returncode == (0 if len(held) == len(sessions) else 1), run.stderr

    # Times in RFC 3339 sort as text. No session here is after more than one other.
    by_title = {each["title"]: each for each in sessions}
    for title, entry in held.items():
        earlier = by_title[title]
        while earlier.get("after"):
            earlier = by_title[earlier["after"][0]]
            assert earlier["title"] not in held or held[earlier["title"]]["end"] <= entry["start"]
    for one, other in permutations(held.values(), 2):
        first, second = by_title[one["title"]], by_title[other["title"]]
        if STAGES[first.get("position")] < STAGES[second.get("position")]:
            assert one["end"] <= other["start"], (one, other)
        if first.get("alone"):
            assert one["end"] <= other["start"] or other["end"] <= one["start"], (one, other)
    return set(held)


assert len(held_of(course("Lecture", 60)[::-1], hours=60, tracks=1)) == 60
assert len(held_of(mixture(keynotes=3, pairs=100, talks=100), hours=110, tracks=3)) == 305

# A week of 1,000 sessions, with a start every 15 minutes.
week = dict(hours=168, tracks=20, every=15)
assert len(held_of(mixture(keynotes=48, pairs=300, talks=350), **week)) == 1000

# A course of 1,000 doesn't fit in a week, so the lectures that are required are the ones held.
lectures = course("Lecture", 1000)
for lecture in lectures[::6]:
    lecture["required"] = True
held = held_of(lectures, **week)
assert len(held) == 168 and all(lecture["title"] in held for lecture in lectures[::6])
