#!/usr/bin/env python3
"""Runs the built program on meetings that have a region for each country."""
import json
import os
import resource
import subprocess

WEEKDAY = [8, 9, 10, 10, 10, 8, 5, 2, 1, 0, 0, 0, 0, 0, 0, 0, 0, 0, 1, 1, 2, 3, 4, 6]


def varied(session, place):
    return 1 + session * place % 19


def brief(places, regions, sessions, people=varied):
    """A week on eight tracks. The places are dealt out to the regions in turn."""
    return {
        "discomfort": {"weekday": WEEKDAY, "weekend": WEEKDAY},
        "regions": {str(index): {} for index in range(regions)},
        "places": {
            str(p): {"region": str(p % regions), "offset": "%+03d:00" % (p % 24 - 11), "weekend": []}
            for p in range(places)
        },
        "speakers": {},
        "sessions": [
            {
                "title": str(s),
                "minutes": 60,
                "speakers": [],
                "audience": {str(p): people(s, p) for p in range(places)},
            }
            for s in range(sessions)
        ],
        "slots": [{"start": "2027-06-07T00:00:00Z", "minutes": 168 * 60, "every": 15}],
        "tracks": 8,
    }


def plan(given, *options):
    """Returns the burdens of a program that holds every session, and the CPU time that it took."""
    command = [os.environ["PROGRAM"], "--json", *options, "-"]
    before = resource.getrusage(resource.RUSAGE_CHILDREN).ru_utime
    run = subprocess.run(command, input=json.dumps(given), text=True, capture_output=True, timeout=120)
    seconds = resource.getrusage(resource.RUSAGE_CHILDREN).ru_utime - before
    assert run.returncode == 0, run.stderr
    return json.loads(run.stdout)["burdens"], seconds


for places, sessions, max_seconds, max_load in [(60, 200, 10, 33_000), (200, 1000, 20, 200_000)]:
    burdens, seconds = plan(brief(places, places, sessions))
    assert seconds <= max_seconds, (places, seconds)
    for p in range(places):
        assert burdens[str(p)] <= max_load * max(varied(s, p) for s in range(sessions)), p
