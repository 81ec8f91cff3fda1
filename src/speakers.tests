import ./clocks { Change }
import ./samples { minute, span_at }

// This speaker lives by UTC, and needs eleven hours of rest.
fn awake_between(from_hour: Int, to_hour: Int) -> Speaker {
  Speaker {
    name: "Ann",
    clock: OffsetTable { initial: 0 },
    awake: Hours { from: from_hour * 60, to: to_hour * 60 },
    forbidden: [],
    min_rest_minutes: 11 * 60,
  }
}

fn summer_time() -> OffsetTable {
  OffsetTable { initial: 0, changes: [Change { at: minute("2027-03-28T01:00"), offset: 60 }] }
}

test "a session may touch the night, but not enter it by a minute" {
  speaker = Speaker { ..awake_between(7, 23), clock: OffsetTable { initial: 345 } }
  expect speaker.can_present(span_at("2027-01-06T01:15", 16 * 60))
  expect not speaker.can_present(span_at("2027-01-06T01:14", 60))
  expect not speaker.can_present(span_at("2027-01-06T16:15", 61))
}

test "forbidden hours count even if a session begins and ends outside them" {
  speaker = Speaker { ..awake_between(7, 23), forbidden: [Hours { from: 735, to: 750 }] }
  expect not speaker.can_present(span_at("2027-01-06T12:00", 45))
  expect speaker.can_present(span_at("2027-01-06T12:00", 15))
  expect speaker.can_present(span_at("2027-01-06T12:30", 60))
  expect not speaker.can_present(span_at("2027-01-06T22:00", 10 * 60))
}

test "the rest is exact, in either order" {
  speaker = awake_between(7, 23)
  evening = span_at("2027-01-06T21:00", 60)
  expect speaker.can_present_both(evening, span_at("2027-01-07T09:00", 60))
  expect not speaker.can_present_both(evening, span_at("2027-01-07T08:59", 60))
  expect not speaker.can_present_both(span_at("2027-01-07T08:59", 60), evening)
}

test "sessions of one day may follow each other, but not overlap" {
  speaker = awake_between(7, 23)
  first = span_at("2027-01-06T10:00", 60)
  expect speaker.can_present_both(first, span_at("2027-01-06T11:00", 60))
  expect not speaker.can_present_both(first, span_at("2027-01-06T10:59", 60))
}

test "a night owl's day doesn't end at midnight" {
  owl = awake_between(10, 3)
  after_midnight = span_at("2027-01-07T01:00", 60)
  expect owl.can_present(span_at("2027-01-06T23:30", 60))
  expect owl.can_present_both(span_at("2027-01-06T22:00", 60), after_midnight)
  expect not owl.can_present_both(after_midnight, span_at("2027-01-07T11:00", 60))
}

test "the hour that the clocks skip is no rest" {
  speaker = Speaker { ..awake_between(7, 23), clock: summer_time() }
  evening = span_at("2027-03-27T21:00", 60)
  expect not speaker.can_present_both(evening, span_at("2027-03-28T08:00", 60))
  expect speaker.can_present_both(evening, span_at("2027-03-28T09:00", 60))
}

test "a session can't run through a night that the clocks skip" {
  speaker = Speaker { ..awake_between(2, 1), clock: summer_time() }
  expect not speaker.can_present(span_at("2027-03-28T00:30", 60))
}

test "a night needs its rest even if the clock goes back to the day before" {
  // The speaker goes to bed on Wednesday at 23:00, and seven hours later it's Wednesday at 07:00.
  changes: List<Change> = [Change { at: minute("2027-01-06T18:00"), offset: -11 * 60 }]
  speaker = Speaker { ..awake_between(7, 23), clock: OffsetTable { initial: 12 * 60, changes } }
  evening = span_at("2027-01-06T10:00", 60)
  expect not speaker.can_present_both(evening, span_at("2027-01-06T18:00", 60))
  expect not speaker.can_present_both(span_at("2027-01-06T21:59", 60), evening)
  expect speaker.can_present_both(evening, span_at("2027-01-06T22:00", 60))
}

test "a clock change while the speaker is up doesn't end their day" {
  owl = Speaker { ..awake_between(12, 4), clock: summer_time() }
  expect owl.can_present_both(span_at("2027-03-27T23:00", 60), span_at("2027-03-28T02:00", 60))
}
