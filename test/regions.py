#!/usr/bin/env python3
"""Runs the built program on meetings that have a region for each country."""
import json
import os
import random
import resource
import subprocess

MAX_RATIO = 5
WEEKDAY = [8, 9, 10, 10, 10, 8, 5, 2, 1, 0, 0, 0, 0, 0, 0, 0, 0, 0, 1, 1, 2, 3, 4, 6]


def varied(session, place):
    return 1 + session * place % 19


def brief(places, regions, sessions, people=varied):
    """A week on eight tracks. The places are dealt out to the regions in turn."""
    return {
        "discomfort": {"weekday": WEEKDAY, "weekend": WEEKDAY},
        "regions": {str(index): {} for index in range(regions)},
        "places": {
            str(p): {"region": str(p % regions), "offset": "%+03d:00" % (p % 24 - 11), "weekend": []}
            for p in range(places)
        },
        "speakers": {},
        "sessions": [
            {
                "title": str(s),
                "minutes": 60,
                "speakers": [],
                "audience": {str(p): people(s, p) for p in range(places)},
            }
            for s in range(sessions)
        ],
        "slots": [{"start": "2027-06-07T00:00:00Z", "minutes": 168 * 60, "every": 15}],
        "tracks": 8,
    }


def plan(given, *options):
    """Returns the burdens of a program that holds every session, and the CPU time that it took."""
    command = [os.environ["PROGRAM"], "--json", *options, "-"]
    before = resource.getrusage(resource.RUSAGE_CHILDREN).ru_utime
    run = subprocess.run(command, input=json.dumps(given), text=True, capture_output=True, timeout=120)
    seconds = resource.getrusage(resource.RUSAGE_CHILDREN).ru_utime - before
    assert run.returncode == 0, run.stderr
    return json.loads(run.stdout)["burdens"], seconds


for places, sessions, max_seconds, max_load in [(60, 200, 10, 33_000), (200, 1000, 20, 200_000)]:
    burdens, seconds = plan(brief(places, places, sessions))
    assert seconds <= max_seconds, (places, seconds)
    for p in range(places):
        assert burdens[str(p)] <= max_load * max(varied(s, p) for s in range(sessions)), p

# However the audiences are spread, 200 regions take only a few times as long as six do. Times are
# compared with each other, so that the machine's speed doesn't matter.
rng = random.Random(1)
drawn = [[rng.randrange(20) for _ in range(200)] for _ in range(300)]
spreads = {
    "drawn": lambda s, p: drawn[s][p],
    "equal": lambda s, p: 10,
    "from a few places": lambda s, p: 10 * (drawn[s][p] == 0),
    "from one place": lambda s, p: 10 * (s % 200 == p),
}
effort = ["--effort", "2000000"]
_, usual = plan(brief(200, 6, 300), *effort)
for name, people in spreads.items():
    # Thirty sessions are few enough for the full search to be tried.
    for sessions, past_burden in [(300, 0), (300, 10**9), (30, 0)]:
        given = brief(200, 200, sessions, people)
        given["regions"]["3"]["past_burden"] = past_burden

        # A busy machine can slow any one run, so a shape only fails if it's slow each time.
        times = (plan(given, *effort)[1] for _ in range(3))
        assert any(seconds <= MAX_RATIO * usual for seconds in times), (name, sessions, past_burden)
