// Helpers that the tests share.
import time
import ./clocks { Minute, Span }

// Reads a time in UTC, such as "2027-01-06T09:30".
pub fn minute(text: Str) -> Minute {
  moment = time.parse("{text}:00Z") else panic("a test's time is well formed")
  moment.seconds() / 60
}

pub fn span_at(start: Str, minutes: Int) -> Span {
  Span { start: minute(start), end: minute(start) + minutes }
}
