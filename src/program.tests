import ./brief { Brief }
import ./samples { meeting_with, span_at }

// Proposes starts in March 2027 for the example's sessions, which are named by their positions.
fn propose(starts: [(Int, Str)], tracks: Int = 1) -> Program {
  propose_for(Brief.from_json(meeting_with(`"tracks": 1`, "\"tracks\": {tracks}")), starts)
}

fn propose_for(given: Brief, starts: [(Int, Str)]) -> Program {
  conference = Conference.of(given)
  var spans: List<Span?> = conference.sessions.map(_ => none)
  for (session, start) in starts {
    spans[session] = span_at("2027-03-{start}", conference.sessions[session].minutes)
  }

  Program.of(conference, spans)
}

test "a burden is the sum of the scores, without what the region bore before" {
  program = propose([(0, "26T14:00"), (2, "26T08:00")])
  expect program.sittings.map(sitting => sitting.session) == [2, 0]
  expect program.sittings[0].scores == [16_200, 2_700, 1_350]
  expect program.sittings[1].scores == [30_000, 16_200, 70_200]
  expect program.burdens == [46_200, 18_900, 71_550]
}

test "an empty program costs nothing" { expect propose([]).burdens == [0, 0, 0] }

test "a session has to start on a slot's step and end inside it" {
  expect propose([(0, each("26T14:10", "25T14:00", "28T23:30"))]) fails Breach.not_offered(0)
}

test "a speaker's forbidden hours are refused" {
  expect propose([(2, "26T02:00")]) fails Breach.forbidden_hours(2, 4)
}

test "sessions overlap only if there are tracks for them" {
  starts = [(0, "26T14:00"), (2, "26T14:30"), (4, "26T15:00")]
  expect propose(starts) fails Breach.no_free_track(2)
  expect propose(starts, 2).sittings.map(sitting => sitting.track) == [0, 1, 0]
}

test "a speaker can't be in two tracks at once, or have a short night" {
  expect propose([(0, "26T14:00"), (4, "26T14:30")], 2) fails Breach.overlap_or_short_rest(0, 4, 2)
  expect propose([(4, "26T20:00"), (0, "27T08:30")]) fails Breach.overlap_or_short_rest(4, 0, 2)
  expect propose([(4, "26T20:00"), (0, "27T09:00")]).sittings.size == 2
}

test "a session can't be given more or less than its length" {
  conference = Conference.of(Brief.from_json(samples.meeting))
  spans: List<Span?> = [span_at("2027-03-26T14:00", each(59, 61)), none, none, none, none]
  expect Program.of(conference, spans) fails Breach.not_offered(0)
}

test "a program made by hand may have an announced session at no other time" {
  night = samples.slot("06T01:00", 3)
  keynote = brief.Session { ..samples.session("keynote"), at: night.start + 1h }
  conference = Conference.of(samples.east_and_west([keynote], [night]))
  expect Program.of(conference, [span_at("2027-01-06T02:00", 60)]).burdens == [60, 0]
  expect Program.of(conference, [none]).burdens == [0, 0]

  moved = span_at(each("2027-01-06T01:00", "2027-01-06T03:00"), 60)
  expect Program.of(conference, [moved]) fails Breach.not_as_announced(0)
}

test "nothing may run during a plenary, though there's a track for it" {
  var given = Brief { ..Brief.from_json(samples.meeting), tracks: 3 }
  given.sessions[0].alone = true
  expect propose_for(given, [
    (0, "26T14:00"),
    (2, each("26T13:30", "26T14:00", "26T14:30")),
  ]) fails Breach.not_alone(0, 2)
  expect propose_for(given, [(0, "26T13:00"), (2, "26T14:00")]).sittings.size == 2
}

test "a session may not start until those that it's after have ended, even through one that's out" {
  var given = Brief { ..Brief.from_json(samples.meeting), tracks: 3 }
  given.sessions[2].after = ["Coral reefs"]
  given.sessions[1].after = ["Opening keynote"]
  expect propose_for(given, [
    (0, "26T13:00"),
    (2, each("26T08:00", "26T13:30")),
  ]) fails Breach.out_of_order(0, 2)
  expect propose_for(given, [(0, "26T13:00"), (2, "26T14:00")]).sittings.size == 2
}

test "nothing may overlap a first or last session, unless it has the same position" {
  var given = Brief { ..Brief.from_json(samples.meeting), tracks: 3 }
  starts = [(0, "26T13:00"), (2, "26T13:00")]
  given.sessions[2].position = :first
  expect propose_for(given, starts) fails Breach.out_of_order(2, 0)
  given.sessions[2].position = :last
  expect propose_for(given, starts) fails Breach.out_of_order(0, 2)
  given.sessions[0].position = :last
  expect propose_for(given, starts).sittings.size == 2
}
