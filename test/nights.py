#!/usr/bin/env python3
"""Checks that the default effort leaves nobody a night in full meetings that need no burden."""
import random
import unittest

from harness import MAX_SECONDS, brief, place, run_in_full, session

MAX_BURDEN = 10_000
OFFSETS = {"Asia": 9, "Europe": 1, "Americas": -7}


def sessions_for(days, tracks, group):
    """Each region has eight hours a day on every track, which `group` fills with (minutes, is_after)."""
    return [
        session(
            f"{number}.{index}",
            minutes=minutes,
            audience={list(OFFSETS)[number // tracks % 3]: 10},
            after=[f"{number}.{index - 1}"] if is_after else [],
        )
        for number in range(days * 3 * tracks)
        for index, (minutes, is_after) in enumerate(group())
    ]


def three_pairs():
    return [(minutes, n % 2 == 1) for n, minutes in enumerate([30, 60, 60, 90, 90, 60, 90])]


def drawn_group(rng):
    group = []
    while (left := 8 * 60 - sum(minutes for minutes, _ in group)) > 0:
        group.append((min(rng.choice([30, 60, 90, 120]), left), bool(group) and rng.random() < 0.5))
    return group


def expect_no_nights(sessions, days, tracks):
    places = {name: place(name, hours * 60) for name, hours in OFFSETS.items()}
    given = brief(sessions, days * 24, tracks, every=30, start="2027-06-07T00:00", places=places)
    plan = run_in_full(given, max_seconds=MAX_SECONDS).plan
    offsets = {each["title"]: OFFSETS[name] for each in sessions for name in each["audience"]}
    nights = [
        entry["title"]
        for entry in plan["program"]
        if (int(entry["start"][11:13]) + offsets[entry["title"]]) % 24 < 6
    ]
    assert not nights, f"{len(nights)} sessions start at night"
    assert max(plan["burdens"].values()) <= MAX_BURDEN, plan["burdens"]


class Nights(unittest.TestCase):
    def test_none_of_630_sessions_that_fill_five_days_is_at_night(self):
        expect_no_nights(sessions_for(5, 6, three_pairs), days=5, tracks=6)

    def test_none_is_at_night_whatever_the_shape_lengths_order_and_listing(self):
        for seed in range(10):
            with self.subTest(seed=seed):
                rng = random.Random(seed)
                days, tracks = rng.choice([(3, 10), (4, 8), (5, 6), (6, 5), (7, 4)])
                sessions = sessions_for(days, tracks, lambda: drawn_group(rng))
                if seed % 2:
                    rng.shuffle(sessions)
                expect_no_nights(sessions, days, tracks)


if __name__ == "__main__":
    unittest.main()
