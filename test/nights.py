#!/usr/bin/env python3
"""Checks that the default effort leaves nobody a night in full meetings that need no burden."""
import json
import os
import random
import resource
import subprocess

MAX_SECONDS = 10
MAX_BURDEN = 10_000
WEEKDAY = [8, 9, 10, 10, 10, 8, 5, 2, 1, 0, 0, 0, 0, 0, 0, 0, 0, 0, 1, 1, 2, 3, 4, 6]
OFFSETS = {"Asia": 9, "Europe": 1, "Americas": -7}


def sessions_for(days, tracks, group):
    """Each region has eight hours a day on every track, which `group` fills with (minutes, is_after)."""
    return [
        {
            "title": f"{number}.{index}",
            "minutes": minutes,
            "speakers": [],
            "audience": {list(OFFSETS)[number // tracks % 3]: 10},
            "after": [f"{number}.{index - 1}"] if is_after else [],
        }
        for number in range(days * 3 * tracks)
        for index, (minutes, is_after) in enumerate(group())
    ]


def check(sessions, days, tracks):
    brief = {
        "discomfort": {"weekday": WEEKDAY, "weekend": WEEKDAY},
        "regions": {name: {} for name in OFFSETS},
        "places": {
            name: {"region": name, "offset": "%+03d:00" % hours, "weekend": []}
            for name, hours in OFFSETS.items()
        },
        "speakers": {},
        "sessions": sessions,
        "slots": [{"start": "2027-06-07T00:00:00Z", "minutes": days * 24 * 60, "every": 30}],
        "tracks": tracks,
    }
    command = [os.environ["PROGRAM"], "--json", "-"]
    before = resource.getrusage(resource.RUSAGE_CHILDREN).ru_utime
    run = subprocess.run(command, input=json.dumps(brief), text=True, capture_output=True, timeout=120)
    assert resource.getrusage(resource.RUSAGE_CHILDREN).ru_utime - before <= MAX_SECONDS
    assert run.returncode == 0, run.stderr
    plan = json.loads(run.stdout)
    offsets = {each["title"]: OFFSETS[name] for each in sessions for name in each["audience"]}
    nights = [
        entry["title"]
        for entry in plan["program"]
        if (int(entry["start"][11:13]) + offsets[entry["title"]]) % 24 < 6
    ]
    assert not nights, f"{len(nights)} sessions start at night"
    assert max(plan["burdens"].values()) <= MAX_BURDEN, plan["burdens"]


def three_pairs():
    return [(minutes, n % 2 == 1) for n, minutes in enumerate([30, 60, 60, 90, 90, 60, 90])]


check(sessions_for(5, 6, three_pairs), days=5, tracks=6)


def drawn_group(rng):
    group = []
    while (left := 8 * 60 - sum(minutes for minutes, _ in group)) > 0:
        group.append((min(rng.choice([30, 60, 90, 120]), left), bool(group) and rng.random() < 0.5))
    return group


# The same goes whatever the meeting's shape, the sessions' lengths and order, and how they're listed.
for seed in range(10):
    rng = random.Random(seed)
    days, tracks = rng.choice([(3, 10), (4, 8), (5, 6), (6, 5), (7, 4)])
    sessions = sessions_for(days, tracks, lambda: drawn_group(rng))
    if seed % 2:
        rng.shuffle(sessions)
    check(sessions, days, tracks)
