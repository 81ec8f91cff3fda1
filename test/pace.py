#!/usr/bin/env python3
"""Checks that no shape of brief takes much longer to plan than a week of 1,000 sessions."""
import unittest
from datetime import datetime, timedelta
from itertools import product

from harness import brief, expect_no_slower, offset_text, place, run, session, speaker

# Times are compared with each other, so that the machine's speed doesn't matter.
MAX_RATIO = 4
EFFORT = 5_000_000
OPENING = "2027-03-24T08:00"
STARTS_IN_A_WEEK = 7 * 24 * 4
NIGHTS = [1] * 6 + [0] * 12 + [1] * 6
OFFSETS = [-480, -300, 0, 180, 330, 600]
PLACES = {offset_text(minutes): place(offset_text(minutes), minutes) for minutes in OFFSETS}


def timed(sessions=1000, starts=STARTS_IN_A_WEEK, tracks=20, overbooked=0, fields=lambda index: {}):
    """The first `overbooked` sessions share a speaker, and each of the others has its own."""
    listed = [
        session(
            str(index),
            speakers=[str(0 if index < overbooked else index)],
            audience={name: 1 + index * at % 7 for at, name in enumerate(PLACES)},
        )
        | fields(index)
        for index in range(sessions)
    ]
    given = brief(
        listed,
        hours=(starts + 3) / 4,
        tracks=tracks,
        every=15,
        start=OPENING,
        places=PLACES,
        discomfort={"weekday": NIGHTS, "weekend": NIGHTS},
        speakers={str(index): speaker("+00:00") for index in range(sessions)},
    )
    return run(given, EFFORT, as_json=False)


def course(index):
    return {"after": [str(index - 1)] if index else [], "required": index % 2 == 1}


def thirds(index):
    return {"position": ["first", None, "last"][index % 3]}


def plenaries(index):
    return {"alone": index % 10 == 0, "required": index % 20 == 0}


def few_attended(index):
    return {} if index < 100 else {"audience": {}}


def announced(index):
    """Nine in ten have a time, which may clash, be in their speaker's night or be in no slot."""
    start = datetime.fromisoformat(OPENING) + timedelta(minutes=15 * (index % STARTS_IN_A_WEEK))
    return {"at": start.isoformat() + "Z" if index % 10 else None}


class Pace(unittest.TestCase):
    @classmethod
    def setUpClass(cls):
        cls.usual_seconds = timed().seconds

    def expect_usual_pace(self, **shape):
        with self.subTest(**shape):
            expect_no_slower(MAX_RATIO * self.usual_seconds, lambda: timed(**shape))

    def test_few_starts_do_not_slow_the_search(self):
        for sessions, starts, tracks in product([50, 1000], [1, 2, 16], [1, 10, 900]):
            self.expect_usual_pace(sessions=sessions, starts=starts, tracks=tracks)

    def test_one_track_does_not_slow_it(self):
        self.expect_usual_pace(tracks=1)

    def test_an_overbooked_speaker_does_not_slow_it(self):
        self.expect_usual_pace(overbooked=500)
        self.expect_usual_pace(overbooked=100, fields=few_attended)

    def test_a_running_order_plenaries_and_announced_times_do_not_slow_it(self):
        for fields in [course, thirds, plenaries, announced]:
            self.expect_usual_pace(fields=fields)
            self.expect_usual_pace(starts=16, tracks=900, fields=fields)


if __name__ == "__main__":
    unittest.main()
