// Helpers that the tests share.
import time
import ./brief { Brief }
import ./clocks { Minute, Offset, Span }
import ./places { Discomfort, Points }
import ./speakers { Hours }

pub const meeting: [u8] = embed "../examples/meeting.json"

// Returns the example's JSON with one piece of its text replaced.
pub fn meeting_with(before: Str, after: Str) -> List<u8> {
  require meeting.contains(before)

  meeting.replace(before, after)
}

// Reads a time in UTC, such as "2027-01-06T09:30".
pub fn minute(text: Str) -> Minute {
  moment = time.parse("{text}:00Z") else panic("a test's time is well formed")
  moment.seconds() / 60
}

pub fn span_at(start: Str, minutes: Int) -> Span {
  Span { start: minute(start), end: minute(start) + minutes }
}

// West lives by UTC and East is twelve hours ahead. A minute from 18:00 to 06:00 costs a point, so
// one of them always suffers. Ann and Bob are in the West, and Eve is in the East.
pub fn east_and_west(sessions: [brief.Session], slots: [brief.Slot]) -> Brief {
  var nights: [Points; 24] = [1; 24]
  for hour in 6..18 { nights[hour] = 0 }

  Brief {
    discomfort: Discomfort { weekday: nights, weekend: nights },
    regions: Map.of_pairs([("West", brief.Region {}), ("East", brief.Region {})]),
    places: Map.of_pairs([("West", place("West", 0)), ("East", place("East", 12 * 60))]),
    speakers: Map.of_pairs([
      ("Ann", speaker("West")),
      ("Bob", speaker("West")),
      ("Eve", speaker("East")),
    ]),
    sessions,
    slots,
  }
}

fn place(region: Str, offset: Offset) -> brief.Place {
  brief.Place { region, offset: brief.UtcOffset { minutes: offset }, weekend: [] }
}

// A speaker is awake from 07:00 to 23:00, and needs eleven hours of rest.
fn speaker(place: Str) -> brief.Speaker {
  brief.Speaker { place, awake: Hours { from: 7 * 60, to: 23 * 60 }, min_rest_minutes: 11 * 60 }
}

// One person attends from each region.
pub fn session(title: Str, speakers: [Text] = [], hours: Int = 1) -> brief.Session {
  brief.Session {
    title,
    minutes: hours * 60,
    speakers,
    audience: Map.of_pairs([("West", 1), ("East", 1)]),
  }
}

// The slot is in January 2027, and has a start every hour.
pub fn slot(start: Str, hours: Int) -> brief.Slot {
  brief.Slot {
    start: Moment.from_seconds(minute("2027-01-{start}") * 60),
    minutes: hours * 60,
    every: 60,
  }
}

// Each lecture is after the one before it.
pub fn course(name: Str, count: Size) -> List<brief.Session> {
  List.filled_by(count, index => brief.Session {
    ..session("{name} {index}"),
    after: if index == 0 { [] } else { ["{name} {index - 1}"] },
  })
}
