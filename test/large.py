#!/usr/bin/env python3
"""Runs the built program on a week of 1,000 sessions, and checks its JSON minute by minute."""
import random
import unittest
from collections import Counter, defaultdict
from datetime import datetime, timedelta
from functools import cache

from harness import WEEKDAY, brief, offset_text, place, run, session, speaker

WEEKEND = [points + 3 for points in WEEKDAY]
OFFSETS = [-480, -300, -210, -180, 0, 60, 120, 180, 345, 480, 570, 780]
MEMBERS = [1000, 300, 1200, 150, 900, 100]
OPENING = datetime(2027, 3, 24)
CLOCK_CHANGE = datetime(2027, 3, 28, 1)
MINUTE = timedelta(minutes=1)
WEEK = 7 * 24 * 60


def large_brief():
    rng = random.Random(1)
    places = {
        str(index): place(
            str(index // 2),
            offset,
            changes=[{"at": CLOCK_CHANGE.isoformat() + "Z", "offset": offset_text(offset + 60)}],
            weekend=["sat", "sun"],
        )
        for index, offset in enumerate(OFFSETS)
    }
    speakers = {str(index): speaker(rng.choice(list(places))) for index in range(800)}
    sessions = [
        session(
            str(index),
            minutes=rng.choice([30, 45, 90, 120]),
            speakers=rng.sample(list(speakers), rng.randint(1, 4)),
            audience={name: rng.randrange(MEMBERS[int(name) // 2] // 10) for name in places},
        )
        for index in range(1000)
    ]
    return brief(
        sessions,
        hours=WEEK // 60,
        tracks=20,
        every=15,
        start=OPENING.isoformat(timespec="minutes"),
        places=places,
        discomfort={"weekday": WEEKDAY, "weekend": WEEKEND},
        regions={str(index): {"members": members} for index, members in enumerate(MEMBERS)},
        speakers=speakers,
    )


BRIEF = large_brief()


@cache
def wall_clocks(place_name, start, minutes):
    moments = [start + n * MINUTE for n in range(minutes)]
    return [now + (OFFSETS[int(place_name)] + 60 * (now >= CLOCK_CHANGE)) * MINUTE for now in moments]


@cache
def is_waking_time(place_name, start, minutes):
    return all(7 <= wall.hour < 23 for wall in wall_clocks(place_name, start, minutes))


def can_meet(names, start, minutes):
    return all(is_waking_time(BRIEF["speakers"][name]["place"], start, minutes) for name in names)


def can_ever_meet(names, minutes):
    starts = (OPENING + late * MINUTE for late in range(0, WEEK - minutes + 1, 15))
    return any(can_meet(names, start, minutes) for start in starts)


def scores_by_the_minute(listed, start):
    scores = Counter()
    for name, people in listed["audience"].items():
        for wall in wall_clocks(name, start, listed["minutes"]):
            rates = WEEKEND if wall.weekday() >= 5 else WEEKDAY
            scores[BRIEF["places"][name]["region"]] += people * rates[wall.hour]
    return scores


def session_of(entry):
    return BRIEF["sessions"][int(entry["title"])]


def span_of(entry):
    return tuple(datetime.fromisoformat(entry[key].rstrip("Z")) for key in ("start", "end"))


class LargeMeeting(unittest.TestCase):
    @classmethod
    def setUpClass(cls):
        cls.plan = run(BRIEF).plan

    def test_each_session_is_held_or_reported_once(self):
        titles = [int(entry["title"]) for entry in self.plan["program"] + self.plan["unplaced"]]
        assert sorted(titles) == list(range(len(BRIEF["sessions"])))

    def test_each_has_its_full_length_within_its_speakers_hours(self):
        for entry in self.plan["program"]:
            listed, (start, end) = session_of(entry), span_of(entry)
            assert end - start == listed["minutes"] * MINUTE, entry
            assert can_meet(listed["speakers"], start, listed["minutes"]), entry

    def test_scores_and_burdens_add_up_minute_by_minute(self):
        burdens = Counter()
        for entry in self.plan["program"]:
            scores = scores_by_the_minute(session_of(entry), span_of(entry)[0])
            assert entry["scores"] == dict(scores), entry
            burdens.update(scores)
        assert self.plan["burdens"] == dict(burdens)

    def test_no_track_holds_two_at_once(self):
        by_track = defaultdict(list)
        for entry in self.plan["program"]:
            assert 1 <= entry["track"] <= 20, entry
            by_track[entry["track"]].append(span_of(entry))
        for spans in by_track.values():
            assert all(end <= start for (_, end), (start, _) in zip(spans, spans[1:])), spans

    def test_no_speaker_is_in_two_at_once_or_loses_their_rest(self):
        by_speaker = defaultdict(list)
        for entry in self.plan["program"]:
            for name in session_of(entry)["speakers"]:
                by_speaker[name].append(span_of(entry))
        for name, spans in by_speaker.items():
            for (_, end), (start, _) in zip(spans, spans[1:]):
                gap = (start - end) // MINUTE
                assert gap >= 660 or (gap >= 0 and can_meet([name], end, gap)), (name, end, start)

    def test_only_speakers_who_are_never_awake_together_keep_a_session_out(self):
        assert self.plan["unplaced"]
        for entry in self.plan["unplaced"]:
            assert entry["reason"] == "speaker_hours" and entry["blocked_by"], entry
            panel, minutes = session_of(entry)["speakers"], session_of(entry)["minutes"]
            assert not any(can_ever_meet(group, minutes) for group in entry["blocked_by"]), entry
            helpful = [name for name in panel if can_ever_meet(set(panel) - {name}, minutes)]
            assert entry["cleared_without"] == helpful, entry

    def test_with_so_many_sessions_to_trade_no_region_is_left_alone_at_the_top(self):
        loads = sorted(self.plan["burdens"][str(index)] / members for index, members in enumerate(MEMBERS))
        assert loads[-1] <= 1.01 * loads[-2], loads


if __name__ == "__main__":
    unittest.main()
