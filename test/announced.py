#!/usr/bin/env python3
"""Announces large meetings' programs, changes their briefs, and checks that nothing moves."""
import json
import os
import random
import resource
import subprocess
from datetime import datetime, timedelta

MAX_SECONDS = 10
WEEKDAY = [8, 9, 10, 10, 10, 8, 5, 2, 1, 0, 0, 0, 0, 0, 0, 0, 0, 0, 1, 1, 2, 3, 4, 6]


def session(title, **fields):
    return {"title": title, "minutes": 60, "speakers": [], "audience": {"Here": 10}, **fields}


def talks(count, **fields):
    return [session(f"Talk {n}", **fields) for n in range(count)]


def held_starts(sessions, hours, tracks, every=60, opening="09:00", options=()):
    """Returns each held session's start, once it's been checked that all with `at` start then."""
    brief = {
        "discomfort": {"weekday": WEEKDAY, "weekend": WEEKDAY},
        "regions": {"World": {}},
        "places": {"Here": {"region": "World", "offset": "+00:00", "weekend": []}},
        "speakers": {},
        "sessions": sessions,
        "slots": [{"start": f"2027-06-07T{opening}:00Z", "minutes": hours * 60, "every": every}],
        "tracks": tracks,
    }
    command = [os.environ["PROGRAM"], "--json", *options, "-"]
    before = resource.getrusage(resource.RUSAGE_CHILDREN).ru_utime
    run = subprocess.run(command, input=json.dumps(brief), text=True, capture_output=True, timeout=120)
    assert resource.getrusage(resource.RUSAGE_CHILDREN).ru_utime - before <= MAX_SECONDS
    assert not run.stderr, run.stderr
    starts = {entry["title"]: entry["start"] for entry in json.loads(run.stdout)["program"]}
    assert run.returncode == (0 if len(starts) == len(sessions) else 1)
    for each in sessions:
        assert "at" not in each or starts.get(each["title"]) == each["at"], each
    return starts


def starts_of(sessions, **meeting):
    """The same, for a meeting in which all have to be held."""
    starts = held_starts(sessions, **meeting)
    assert len(starts) == len(sessions), [each for each in sessions if each["title"] not in starts]
    return starts


def announce(sessions, starts):
    return [{**each, "at": starts[each["title"]]} for each in sessions]


# A new talk that's listed first moves none of 300, even if it's required and no effort is spent.
meeting = dict(hours=110, tracks=3)
announced = announce(talks(300), starts_of(talks(300), **meeting))
starts_of([session("New")] + announced, **meeting)
starts_of([session("New", required=True)] + announced, **meeting, options=["--effort", "0"])

# A course that just fills its meeting is arranged around a few lectures that are announced.
meeting = dict(hours=60, tracks=1)
lectures = [session(f"Lecture {n}", after=[f"Lecture {n - 1}"] if n else []) for n in range(60)]
lectures[5::17] = announce(lectures[5::17], starts_of(lectures, **meeting))
starts_of(lectures[::-1], **meeting)

# In a week of 1,000 sessions, with a start every 15 minutes, half are announced and one withdrawn.
week = dict(hours=168, tracks=20, every=15)
sessions = talks(1000, required=True)
sessions[1::2] = announce(sessions[1::2], starts_of(sessions, **week))
starts_of(sessions[1:], **week)

# Workshops fill a day exactly, on both sides of a keynote, and leave no room for optional talks.
day = dict(hours=24, tracks=1, every=15, opening="00:00")
workshops = [session(f"Workshop {n}", minutes=120, required=True) for n in range(11)]
keynote = session("Keynote", minutes=120, at="2027-06-07T12:00:00.000Z")
sessions = workshops + [keynote] + talks(40, minutes=30)
starts = held_starts(sessions, **day)
assert set(starts) == {each["title"] for each in workshops + [keynote]}, starts
assert sum(start < keynote["at"] for start in starts.values()) == 6
held_starts(sessions, **day, options=["--effort", "0"])

# Every other session of an overbooked meeting's program is announced, and none of those is lost.
meeting = dict(hours=48, tracks=2, every=30, opening="00:00")
sessions = [session(f"Talk {n}", minutes=30 * (1 + n % 4), required=True) for n in range(300)]
kept = dict(list(held_starts(sessions, **meeting).items())[::2])
sessions = [{**each, "at": kept[each["title"]]} if each["title"] in kept else each for each in sessions]
held_starts(sessions, **meeting)
held_starts(sessions, **meeting, options=["--effort", "0"])


def after_midnight(minutes):
    return (datetime(2027, 6, 7) + timedelta(minutes=minutes)).isoformat() + ".000Z"


def full_program(rng, hours, tracks):
    """Returns sessions that fill every track exactly. Some are announced, and the rest required."""
    sessions = []
    for _ in range(tracks):
        start = 0
        while start < hours * 60:
            minutes = min(rng.choice([60, 90, 120]), hours * 60 - start)
            rank = dict(at=after_midnight(start)) if rng.random() < 0.2 else dict(required=True)
            sessions.append(session(f"Session {len(sessions)}", minutes=minutes, **rank))
            start += minutes
    rng.shuffle(sessions)
    return sessions


# Whatever fills a meeting, the required sessions move to make room, and optional ones don't hinder.
for seed in range(12):
    rng = random.Random(seed)
    size = dict(hours=rng.choice([24, 48]), tracks=rng.choice([1, 2]))
    meeting = dict(size, every=rng.choice([15, 30]), opening="00:00")
    wanted = full_program(rng, **size)
    sessions = talks(60, minutes=30) + wanted
    assert set(held_starts(sessions, **meeting)) == {each["title"] for each in wanted}, seed
    held_starts(sessions, **meeting, options=["--effort", "0"])
