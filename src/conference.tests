import ./samples { meeting, meeting_with, span_at }

fn mistake_after(before: Str, after: Str) -> Text {
  _ = Conference.of(Brief.from_json(meeting_with(before, after))) catch Mistake(mistake) {
    return "{mistake}"
  }

  "accepted"
}

test "an unknown name is refused, with the entry that uses it" {
  expect mistake_after(`"Americas": `, `"America": `)
    == `place "Los Angeles": there's no region called "Americas"`
  expect mistake_after(`"place": "Delhi"`, `"place": "Pune"`)
    == `speaker "Ravi": there's no place called "Pune"`
  expect mistake_after(`["Ravi"]`, `["Raj"]`)
    == `session "Monsoon models": there's no speaker called "Raj"`
  expect mistake_after(`"Cairo": 20`, `"Giza": 0`)
    == `session "Monsoon models": there's no place called "Giza"`
}

test "repeats are refused" {
  expect mistake_after(`["Ravi"]`, `["Ravi", "Ravi"]`)
    == `session "Monsoon models": a speaker is listed twice: "Ravi"`
  expect mistake_after("Monsoon models", "Coral reefs")
    == `session "Coral reefs": another session has the same title`
  expect mistake_after(
    `"changes": [`,
    `"changes": [{"at": "2027-03-28T01:00:00Z", "offset": "+03:00"},`,
  ) == `place "Berlin": each clock change has to be later than the one before`
}

test "numbers that can't be kept exactly are refused" {
  huge = Int.max_value()
  too_large = `region "Asia and Pacific": its numbers are too large to add up exactly`
  expect mistake_after("26T00:00:00Z", "26T00:00:30Z") == "slot 1: a time has to be a whole minute"
  expect mistake_after("28T01:00:00Z", "28T01:00:00.5Z")
    == `place "Berlin": a time has to be a whole minute`
  expect mistake_after("4320", "{huge}") == "slot 1: it ends after the year 9999"
  expect mistake_after("30000", "{huge}") == too_large
  expect mistake_after(`"Delhi": 160`, "\"Delhi\": {huge / 200}") == too_large
}

test "a region that gives no members is as large as its largest audience" {
  conference = Conference.of(Brief.from_json(meeting_with(`"members": 900`, "")))
  expect conference.regions.map(region => region.members) == [400, 1100, 600]
}

test "slots may overlap and come in any order" {
  slots = `
    "minutes": 130, "every": 30 },
    { "start": "2027-03-25T12:00:00+02:00", "minutes": 600 },
    { "start": "2027-03-26T00:30:00Z", "minutes": 60 },
    { "start": "2027-03-27T00:00:00Z", "minutes": 59
    `
  conference = Conference.of(Brief.from_json(meeting_with(`"minutes": 4320, "every": 30`, slots)))
  expect conference.candidates(60)
    == ["25T10:00", "26T00:00", "26T00:30", "26T01:00"].map(start => span_at("2027-03-{start}", 60))
}

test "a region's score counts each person at each of its places" {
  conference = Conference.of(Brief.from_json(meeting))

  // It's Friday, at 07:00 in Los Angeles, 16:00 in Cairo and 19:30 in Delhi, and Saturday in
  // Sydney.
  expect conference.scores(conference.sessions[0], span_at("2027-03-26T14:00", 60))
    == [250 * 60 * 2, 90 * 60 * 3, 180 * (30 * 1 + 30 * 2) + 90 * 60 * 10]
}

test "a place's own table replaces the brief's" {
  var given = Brief.from_json(meeting)
  given.places["Cairo"].discomfort = places.Discomfort { weekday: [0; 24], weekend: [7; 24] }
  conference = Conference.of(given)
  expect conference.scores(conference.sessions[0], span_at("2027-03-26T14:00", 60))[1]
    == 90 * 60 * 7
}

test "a session follows those in earlier positions, and all that a chain of `after` leads back to" {
  var given =
    samples.east_and_west(["a", "b", "c", "d", "e", "f"].map(title => samples.session(title)), [])
  given.sessions[0].position = :last
  given.sessions[1].after = ["c"]
  given.sessions[2].after = ["d"]
  given.sessions[4].position = :first
  given.sessions[5].position = :first
  sessions = Conference.of(given).sessions
  expect sessions.map(session => session.leaders)
    == [[1, 2, 3, 4, 5], [2, 3, 4, 5], [3, 4, 5], [4, 5], [], []]
  expect sessions.map(session => session.followers)
    == [[], [0], [0, 1], [0, 1, 2], [0, 1, 2, 3], [0, 1, 2, 3]]
}
