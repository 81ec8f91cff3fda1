#!/usr/bin/env python3
"""Runs the built program on meetings that have a region for each country."""
import random
import unittest

from countries import countries, varied
from harness import expect_no_slower, run_in_full

# Times are compared with each other, so that the machine's speed doesn't matter.
MAX_RATIO = 5
EFFORT = 2_000_000


def expect_quick_and_fair(sessions, places, max_seconds, max_load):
    given = countries(sessions, places, regions=places)
    burdens = run_in_full(given, max_seconds=max_seconds).plan["burdens"]
    for p in range(places):
        assert burdens[str(p)] <= max_load * max(varied(s, p) for s in range(sessions)), p


class Regions(unittest.TestCase):
    def test_60_countries_share_200_sessions_fairly_in_seconds(self):
        expect_quick_and_fair(sessions=200, places=60, max_seconds=10, max_load=33_000)

    def test_200_countries_share_1000_sessions_fairly_in_seconds(self):
        expect_quick_and_fair(sessions=1000, places=200, max_seconds=20, max_load=200_000)

    def test_200_regions_take_little_longer_than_six_however_audiences_are_spread(self):
        rng = random.Random(1)
        drawn = [[rng.randrange(20) for _ in range(200)] for _ in range(300)]
        spreads = {
            "drawn": lambda s, p: drawn[s][p],
            "equal": lambda s, p: 10,
            "from a few places": lambda s, p: 10 * (drawn[s][p] == 0),
            "from one place": lambda s, p: 10 * (s % 200 == p),
        }
        usual = run_in_full(countries(300, places=200, regions=6), effort=EFFORT).seconds
        for spread, people in spreads.items():
            # Thirty sessions are few enough for the full search to be tried.
            for sessions, past_burden in [(300, 0), (300, 10**9), (30, 0)]:
                with self.subTest(spread=spread, sessions=sessions, past_burden=past_burden):
                    given = countries(sessions, places=200, regions=200, people=people)
                    given["regions"]["3"]["past_burden"] = past_burden
                    expect_no_slower(MAX_RATIO * usual, lambda: run_in_full(given, effort=EFFORT))


if __name__ == "__main__":
    unittest.main()
