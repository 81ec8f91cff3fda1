import ./clocks { Change }
import ./samples { minute, span_at }

// A weekday's minute costs its hour's number, and a weekend's costs 100 more.
fn place_with(clock: OffsetTable, weekend: [Weekday]) -> Place {
  var discomfort = Discomfort { weekday: [0; 24], weekend: [0; 24] }
  for hour in 0..24 {
    discomfort.weekday[hour] = hour
    discomfort.weekend[hour] = 100 + hour
  }

  Place { name: "here", region: 0, clock, weekend, discomfort }
}

test "days of the week are right on both sides of 1970" {
  expect weekday(minute("2027-01-06T00:00")) == :wed
  expect weekday(minute("2027-01-10T23:59")) == :sun
  expect weekday(minute("1969-07-20T20:17")) == :sun
}

test "a session that crosses into a worse hour pays for just its minutes there" {
  delhi = place_with(OffsetTable { initial: 330 }, [:sat, :sun])
  expect delhi.score(span_at("2027-01-06T16:10", 45)) == 20 * 21 + 25 * 22
}

test "the weekend begins and ends at local midnight, on the place's own days" {
  riyadh = place_with(OffsetTable { initial: 180 }, [:fri, :sat])
  expect riyadh.score(span_at("2027-01-07T20:50", 30)) == 10 * 23 + 20 * 100
  expect riyadh.score(span_at("2027-01-09T20:50", 90)) == 10 * 123 + 60 * 0 + 20 * 1
}

test "a session through a clock change is scored by what the clock reads" {
  changes: List<Change> = [
    Change { at: minute("2027-03-28T01:00"), offset: 120 },
    Change { at: minute("2027-10-31T01:00"), offset: 60 },
  ]
  berlin = place_with(OffsetTable { initial: 60, changes }, [])
  expect berlin.score(span_at("2027-03-28T00:30", 60)) == 30 * 1 + 30 * 3
  expect berlin.score(span_at("2027-10-31T00:00", 130)) == 120 * 2 + 10 * 3
}
