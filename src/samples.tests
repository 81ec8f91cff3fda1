// Helpers that the tests share.
import time
import ./clocks { Minute, Span }

pub const meeting: [u8] = embed "../examples/meeting.json"

// Returns the example's JSON with one piece of its text replaced.
pub fn meeting_with(before: Str, after: Str) -> List<u8> {
  require meeting.contains(before)

  meeting.replace(before, after)
}

// Reads a time in UTC, such as "2027-01-06T09:30".
pub fn minute(text: Str) -> Minute {
  moment = time.parse("{text}:00Z") else panic("a test's time is well formed")
  moment.seconds() / 60
}

pub fn span_at(start: Str, minutes: Int) -> Span {
  Span { start: minute(start), end: minute(start) + minutes }
}
