#!/usr/bin/env python3
"""Runs the built program on a week of 1,000 sessions, and checks its JSON minute by minute."""
import json
import os
import random
import subprocess
from collections import Counter, defaultdict
from datetime import datetime, timedelta
from functools import cache

WEEKDAY = [8, 9, 10, 10, 10, 8, 5, 2, 1, 0, 0, 0, 0, 0, 0, 0, 0, 0, 1, 1, 2, 3, 4, 6]
WEEKEND = [points + 3 for points in WEEKDAY]
OFFSETS = [-480, -300, -210, -180, 0, 60, 120, 180, 345, 480, 570, 780]
MEMBERS = [1000, 300, 1200, 150, 900, 100]
OPENING = datetime(2027, 3, 24)
CLOCK_CHANGE = datetime(2027, 3, 28, 1)
MINUTE = timedelta(minutes=1)
WEEK = 7 * 24 * 60


def offset_text(minutes):
    return ("-" if minutes < 0 else "+") + "%02d:%02d" % divmod(abs(minutes), 60)


@cache
def wall_clocks(place, start, minutes):
    moments = [start + n * MINUTE for n in range(minutes)]
    return [now + (OFFSETS[int(place)] + 60 * (now >= CLOCK_CHANGE)) * MINUTE for now in moments]


@cache
def is_waking_time(place, start, minutes):
    return all(7 <= wall.hour < 23 for wall in wall_clocks(place, start, minutes))


def can_meet(names, start, minutes):
    return all(is_waking_time(speakers[name]["place"], start, minutes) for name in names)


rng = random.Random(1)
places = {
    str(index): {
        "region": str(index // 2),
        "offset": offset_text(offset),
        "changes": [{"at": CLOCK_CHANGE.isoformat() + "Z", "offset": offset_text(offset + 60)}],
        "weekend": ["sat", "sun"],
    }
    for index, offset in enumerate(OFFSETS)
}
speakers = {
    str(index): {"place": rng.choice(list(places)), "awake": "07:00-23:00", "min_rest_minutes": 660}
    for index in range(800)
}
sessions = [
    {
        "title": str(index),
        "minutes": rng.choice([30, 45, 90, 120]),
        "speakers": rng.sample(list(speakers), rng.randint(1, 4)),
        "audience": {place: rng.randrange(MEMBERS[int(place) // 2] // 10) for place in places},
    }
    for index in range(1000)
]
brief = {
    "discomfort": {"weekday": WEEKDAY, "weekend": WEEKEND},
    "regions": {str(index): {"members": members} for index, members in enumerate(MEMBERS)},
    "places": places,
    "speakers": speakers,
    "sessions": sessions,
    "slots": [{"start": OPENING.isoformat() + "Z", "minutes": WEEK, "every": 15}],
    "tracks": 20,
}

command = [os.environ["PROGRAM"], "--json", "-"]
run = subprocess.run(command, input=json.dumps(brief), text=True, capture_output=True, timeout=120)
assert run.returncode == 1, run.stderr
plan = json.loads(run.stdout)
titles = [int(entry["title"]) for entry in plan["program"] + plan["unplaced"]]
assert sorted(titles) == list(range(len(sessions)))

burdens, by_speaker, by_track = Counter(), defaultdict(list), defaultdict(list)
for entry in plan["program"]:
    session = sessions[int(entry["title"])]
    start, end = (datetime.fromisoformat(entry[key].rstrip("Z")) for key in ("start", "end"))
    assert end - start == session["minutes"] * MINUTE and 1 <= entry["track"] <= 20, entry
    assert can_meet(session["speakers"], start, session["minutes"]), entry
    scores = Counter()
    for place, people in session["audience"].items():
        for wall in wall_clocks(place, start, session["minutes"]):
            rates = WEEKEND if wall.weekday() >= 5 else WEEKDAY
            scores[places[place]["region"]] += people * rates[wall.hour]
    assert entry["scores"] == dict(scores), entry
    burdens.update(scores)
    by_track[entry["track"]].append((start, end))
    for name in session["speakers"]:
        by_speaker[name].append((start, end))
assert plan["burdens"] == dict(burdens)

for spans in by_track.values():
    assert all(end <= start for (_, end), (start, _) in zip(spans, spans[1:])), spans
for name, spans in by_speaker.items():
    for (_, end), (start, _) in zip(spans, spans[1:]):
        gap = (start - end) // MINUTE
        assert gap >= 660 or (gap >= 0 and can_meet([name], end, gap)), (name, end, start)

# There's room for everything, so only speakers who are never awake together keep a session out.
for entry in plan["unplaced"]:
    assert entry["reason"] == "speaker_hours" and entry["blocked_by"], entry
    minutes = sessions[int(entry["title"])]["minutes"]
    starts = [OPENING + late * MINUTE for late in range(0, WEEK - minutes + 1, 15)]
    for group in entry["blocked_by"]:
        assert not any(can_meet(group, start, minutes) for start in starts), entry
    panel = sessions[int(entry["title"])]["speakers"]
    assert entry["cleared_without"] == [
        name
        for name in panel
        if any(can_meet(set(panel) - {name}, start, minutes) for start in starts)
    ], entry

# With this many sessions to trade, no region should be left alone at the top.
loads = sorted(burdens[str(index)] / members for index, members in enumerate(MEMBERS))
assert loads[-1] <= 1.01 * loads[-2], loads
