#!/usr/bin/env python3
"""Checks that no shape of brief takes much longer to plan than a week of 1,000 sessions."""
import json
import os
import resource
import subprocess
from datetime import datetime, timedelta
from itertools import product

# Times are compared with each other, so that the machine's speed doesn't matter.
MAX_RATIO = 4
EFFORT = 5_000_000
STARTS_IN_A_WEEK = 7 * 24 * 4
NIGHTS = [1] * 6 + [0] * 12 + [1] * 6
OFFSETS = ["-08:00", "-05:00", "+00:00", "+03:00", "+05:30", "+10:00"]


def brief(sessions, starts, tracks, overbooked=0, fields=lambda index: {}):
    """The first `overbooked` sessions share a speaker, and each of the others has its own."""
    return {
        "discomfort": {"weekday": NIGHTS, "weekend": NIGHTS},
        "regions": {name: {} for name in OFFSETS},
        "places": {name: {"region": name, "offset": name, "weekend": []} for name in OFFSETS},
        "speakers": {
            str(index): {"place": "+00:00", "awake": "07:00-23:00", "min_rest_minutes": 660}
            for index in range(sessions)
        },
        "sessions": [
            {
                "title": str(index),
                "minutes": 60,
                "speakers": [str(0 if index < overbooked else index)],
                "audience": {name: 1 + index * at % 7 for at, name in enumerate(OFFSETS)},
                **fields(index),
            }
            for index in range(sessions)
        ],
        "slots": [{"start": "2027-03-24T08:00:00Z", "minutes": 45 + 15 * starts, "every": 15}],
        "tracks": tracks,
    }


def cpu_seconds(**shape):
    command = [os.environ["PROGRAM"], "--effort", str(EFFORT), "-"]
    source = json.dumps(brief(**shape))
    before = resource.getrusage(resource.RUSAGE_CHILDREN).ru_utime
    run = subprocess.run(command, input=source, text=True, capture_output=True, timeout=120)
    assert run.returncode == (1 if "Not placed" in run.stdout else 0), run.stderr
    return resource.getrusage(resource.RUSAGE_CHILDREN).ru_utime - before


def course(index):
    return {"after": [str(index - 1)] if index else [], "required": index % 2 == 1}


def thirds(index):
    return {"position": ["first", None, "last"][index % 3]}


def plenaries(index):
    return {"alone": index % 10 == 0, "required": index % 20 == 0}


def few_attended(index):
    return {} if index < 100 else {"audience": {}}


def announced(index):
    """Nine in ten have a time, which may clash, be in their speaker's night or be in no slot."""
    start = datetime(2027, 3, 24, 8) + timedelta(minutes=15 * (index % STARTS_IN_A_WEEK))
    return {"at": start.isoformat() + "Z" if index % 10 else None}


week = cpu_seconds(sessions=1000, starts=STARTS_IN_A_WEEK, tracks=20)
shapes = [
    dict(sessions=sessions, starts=starts, tracks=tracks)
    for sessions, starts, tracks in product([50, 1000], [1, 2, 16], [1, 10, 900])
] + [
    dict(sessions=1000, starts=STARTS_IN_A_WEEK, tracks=1),
    dict(sessions=1000, starts=STARTS_IN_A_WEEK, tracks=20, overbooked=500),
    dict(sessions=1000, starts=STARTS_IN_A_WEEK, tracks=20, overbooked=100, fields=few_attended),
] + [
    dict(sessions=1000, starts=starts, tracks=tracks, fields=fields)
    for starts, tracks in [(STARTS_IN_A_WEEK, 20), (16, 900)]
    for fields in [course, thirds, plenaries, announced]
]
for shape in shapes:
    # A busy machine can slow any one run, so a shape only fails if it's slow each time.
    assert any(cpu_seconds(**shape) <= MAX_RATIO * week for _ in range(3)), shape
