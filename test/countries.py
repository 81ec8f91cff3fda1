"""Builds the meetings that regions.py plans and README.md times.

To print one, run: python3 test/countries.py SESSIONS PLACES REGIONS DAYS
"""
import json
import sys

from harness import brief, place, session


def varied(session_number, place_number):
    return 1 + session_number * place_number % 19


def countries(sessions, places, regions, days=7, people=varied):
    """There are eight tracks. The places are dealt out to the regions in turn."""
    return brief(
        [session(str(s), audience={str(p): people(s, p) for p in range(places)}) for s in range(sessions)],
        hours=days * 24,
        tracks=8,
        every=15,
        start="2027-06-07T00:00",
        places={str(p): place(str(p % regions), (p % 24 - 11) * 60) for p in range(places)},
    )


if __name__ == "__main__":
    print(json.dumps(countries(*map(int, sys.argv[1:]))))
