import ./brief { Brief }
import ./samples { meeting }

test "an explanation keeps the groups apart" {
  conference = Conference.of(Brief.from_json(meeting))
  expect explanation(conference, :speakers_busy([[0, 1, 2], [4]]), is_announced: false)
    == "hours, rest and other sessions leave no free slot for Ana, Ben and Greta together, or for Ravi"
}

test "a plan from the first or last day that a brief can name is printed" {
  (day, weekday) = each(("0000-01-01", "sat"), ("9999-12-31", "fri"))
  start = Moment.from_seconds(samples.minute("{day}T22:00") * 60)
  given =
    samples.east_and_west([samples.session("a", ["Ann"])], [brief.Slot { start, minutes: 119 }])
  plan = fair_hours.plan(given)
  expect as_text(plan).contains("{day} 22:00       60      1  a        Ann ({weekday} 22:00)\n")
  expect as_json(plan).contains("\"end\": \"{day}T23:00:00.000Z\"")
}

test "a speaker's local time follows their clock's changes" {
  greta = Conference.of(Brief.from_json(meeting)).speakers[2]
  expect with_local_time(greta, samples.minute("2027-03-27T22:30")) == "Greta (sat 23:30)"
  expect with_local_time(greta, samples.minute("2027-03-28T22:30")) == "Greta (mon 00:30)"
}
