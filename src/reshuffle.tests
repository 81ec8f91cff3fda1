import ./balancing { Balancing }
import ./brief { Brief }
import ./conference { Conference }
import ../fair_hours
import ./samples { east_and_west, meeting, session, slot }
import ./search

test "balancing finds what the exhaustive search does for the example" {
  conference = Conference.of(Brief.from_json(meeting))
  best = search.arrange(conference, fair_hours.default_effort)
  var draft = search.arrange(conference, 0).draft
  expect best.is_best and draft.burdens != best.draft.burdens
  improve(edit draft, Balancing.new(draft), 200_000)
  expect draft.burdens == best.draft.burdens
}

test "packing fits sessions that fill their slots exactly" {
  // Each of 16 slots has to hold nine hours, and the short sessions are listed first.
  sessions = List.filled_by(48, index => session("{index}", hours: 2 + index / 16))
  given = east_and_west(sessions, List.filled_by(16, day => slot("{10 + day}T07:00", 9)))
  expect not fair_hours.plan(given, 0).unplaced.is_empty()
  expect fair_hours.plan(given, 2_000_000).unplaced.is_empty()
}

test "balancing pushes a whole course into the daytime" {
  // The example's table has nine hours a day that cost nothing, so the week has 63.
  var given = east_and_west(samples.course("lecture", 60).reversed(), [slot("06T09:00", 7 * 24)])
  given.discomfort = Brief.from_json(meeting).discomfort
  for edit lecture in given.sessions { lecture.audience["East"] = 0 }
  expect fair_hours.plan(given, 0).program.burdens[0] > 0
  plan = fair_hours.plan(given)
  expect plan.unplaced.is_empty() and plan.program.burdens == [0, 0]
}
