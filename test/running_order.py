#!/usr/bin/env python3
"""Runs the built program on large meetings that have a running order, and checks that it's kept."""
import unittest
from itertools import permutations

from harness import MAX_SECONDS, brief, course, run, session, talks

STAGES = {"first": 0, None: 1, "last": 2}
WEEK = dict(hours=168, tracks=20, every=15)


def mixture(keynotes, pairs, others):
    return (
        [session("Opening", position="first"), session("Closing", position="last")]
        + [session(f"Keynote {n}", alone=True) for n in range(keynotes)]
        + [part for n in range(pairs) for part in course(f"Pair {n}, part", 2)]
        + talks(others)
    )


def held_in_order(sessions, **meeting):
    """Returns the titles in the program, once it's been checked."""
    held = run(brief(sessions, **meeting), max_seconds=MAX_SECONDS).held

    # Times in RFC 3339 sort as text. No session here is after more than one other.
    by_title = {each["title"]: each for each in sessions}
    for title, entry in held.items():
        earlier = by_title[title]
        while earlier.get("after"):
            earlier = by_title[earlier["after"][0]]
            assert earlier["title"] not in held or held[earlier["title"]]["end"] <= entry["start"]
    for one, other in permutations(held.values(), 2):
        first, second = by_title[one["title"]], by_title[other["title"]]
        if STAGES[first.get("position")] < STAGES[second.get("position")]:
            assert one["end"] <= other["start"], (one, other)
        if first.get("alone"):
            assert one["end"] <= other["start"] or other["end"] <= one["start"], (one, other)
    return set(held)


class RunningOrder(unittest.TestCase):
    def test_a_course_that_is_listed_backward_fills_its_meeting(self):
        assert len(held_in_order(course("Lecture", 60)[::-1], hours=60, tracks=1)) == 60

    def test_an_opening_a_closing_keynotes_and_pairs_are_all_held(self):
        assert len(held_in_order(mixture(keynotes=3, pairs=100, others=100), hours=110, tracks=3)) == 305

    def test_a_week_holds_1000_such_sessions(self):
        assert len(held_in_order(mixture(keynotes=48, pairs=300, others=350), **WEEK)) == 1000

    def test_a_course_that_is_too_long_for_a_week_keeps_its_required_lectures(self):
        lectures = course("Lecture", 1000)
        for lecture in lectures[::6]:
            lecture["required"] = True
        held = held_in_order(lectures, **WEEK)
        assert len(held) == 168 and all(lecture["title"] in held for lecture in lectures[::6])


if __name__ == "__main__":
    unittest.main()
