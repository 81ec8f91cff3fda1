#!/usr/bin/env python3
"""Announces large meetings' programs, changes their briefs, and checks that nothing moves."""
import random
import unittest
from datetime import datetime, timedelta

from harness import MAX_SECONDS, brief, course, run, session, talks

MIDNIGHT = "2027-06-07T00:00"


def held_starts(sessions, effort=None, **meeting):
    """Returns each held session's start, once it's been checked that all with `at` start then."""
    held = run(brief(sessions, **meeting), effort, MAX_SECONDS).held
    starts = {title: entry["start"] for title, entry in held.items()}
    for each in sessions:
        assert "at" not in each or starts.get(each["title"]) == each["at"], each
    return starts


def all_starts(sessions, **meeting):
    """The same, for a meeting in which all have to be held."""
    starts = held_starts(sessions, **meeting)
    assert len(starts) == len(sessions), [each for each in sessions if each["title"] not in starts]
    return starts


def announce(sessions, starts):
    """Gives an `at` to each session that's in `starts`."""
    return [{**each, "at": starts[each["title"]]} if each["title"] in starts else each for each in sessions]


def titles(sessions):
    return {each["title"] for each in sessions}


def after_midnight(minutes):
    return (datetime.fromisoformat(MIDNIGHT) + timedelta(minutes=minutes)).isoformat() + ".000Z"


def full_program(rng, hours, tracks):
    """Returns sessions that fill every track exactly. Some are announced, and the rest required."""
    sessions = []
    for _ in range(tracks):
        start = 0
        while start < hours * 60:
            minutes = min(rng.choice([60, 90, 120]), hours * 60 - start)
            tier = dict(at=after_midnight(start)) if rng.random() < 0.2 else dict(required=True)
            sessions.append(session(f"Session {len(sessions)}", minutes=minutes, **tier))
            start += minutes
    rng.shuffle(sessions)
    return sessions


class AnnouncedTimes(unittest.TestCase):
    def test_a_new_talk_that_is_listed_first_moves_none_of_300(self):
        meeting = dict(hours=110, tracks=3)
        announced = announce(talks(300), all_starts(talks(300), **meeting))
        all_starts([session("New")] + announced, **meeting)
        all_starts([session("New", required=True)] + announced, **meeting, effort=0)

    def test_a_course_that_fills_its_meeting_is_arranged_around_announced_lectures(self):
        meeting = dict(hours=60, tracks=1)
        lectures = course("Lecture", 60)
        lectures[5::17] = announce(lectures[5::17], all_starts(lectures, **meeting))
        all_starts(lectures[::-1], **meeting)

    def test_half_of_1000_sessions_keep_their_times_when_another_is_withdrawn(self):
        week = dict(hours=168, tracks=20, every=15)
        sessions = talks(1000, required=True)
        sessions[1::2] = announce(sessions[1::2], all_starts(sessions, **week))
        all_starts(sessions[1:], **week)

    def test_workshops_fill_the_day_around_a_keynote_and_leave_no_room_for_talks(self):
        day = dict(hours=24, tracks=1, every=15, start=MIDNIGHT)
        workshops = [session(f"Workshop {n}", minutes=120, required=True) for n in range(11)]
        keynote = session("Keynote", minutes=120, at=after_midnight(12 * 60))
        sessions = workshops + [keynote] + talks(40, minutes=30)
        starts = held_starts(sessions, **day)
        assert set(starts) == titles(workshops + [keynote]), starts
        assert sum(start < keynote["at"] for start in starts.values()) == 6
        held_starts(sessions, **day, effort=0)

    def test_an_overbooked_meeting_loses_none_when_half_its_program_is_announced(self):
        meeting = dict(hours=48, tracks=2, every=30, start=MIDNIGHT)
        sessions = [session(f"Talk {n}", minutes=30 * (1 + n % 4), required=True) for n in range(300)]
        every_other = dict(list(held_starts(sessions, **meeting).items())[::2])
        for effort in [None, 0]:
            held_starts(announce(sessions, every_other), **meeting, effort=effort)

    def test_required_sessions_move_to_make_room_and_optional_ones_do_not_hinder(self):
        for seed in range(12):
            with self.subTest(seed=seed):
                rng = random.Random(seed)
                size = dict(hours=rng.choice([24, 48]), tracks=rng.choice([1, 2]))
                meeting = dict(size, every=rng.choice([15, 30]), start=MIDNIGHT)
                wanted = full_program(rng, **size)
                sessions = talks(60, minutes=30) + wanted
                assert set(held_starts(sessions, **meeting)) == titles(wanted)
                held_starts(sessions, **meeting, effort=0)


if __name__ == "__main__":
    unittest.main()
