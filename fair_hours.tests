import ./src/samples { east_and_west, session, slot }

const ann = 0
const bob = 1
const eve = 2

fn left_out(sessions: [brief.Session], slots: [brief.Slot]) -> List<Unplaced> {
  plan(east_and_west(sessions, slots)).unplaced
}

test "nobody is blamed for a session that's longer than every slot" {
  expect left_out([session("a", ["Ann"], hours: 3)], [slot("06T02:00", 2)])
    == [Unplaced { session: 0, reason: :too_long, cleared_without: [] }]
  expect left_out([session("a", ["Ann"])], [])
    == [Unplaced { session: 0, reason: :too_long, cleared_without: [] }]
}

test "speakers who are never awake together are named, and the other sessions are placed" {
  sessions = [session("a", ["Ann", "Eve"]), session("b", ["Ann", "Bob"])]
  expect left_out(sessions, [slot("06T02:00", 2), slot("06T14:00", 2)])
    == [Unplaced { session: 0, reason: :speaker_hours([[ann, eve]]), cleared_without: [ann, eve] }]
}

test "a speaker whose rest keeps a session out is named" {
  sessions = [session("a", ["Bob"]), session("b", ["Ann", "Bob"])]
  expect left_out(sessions, [slot("06T22:00", 1), slot("07T07:00", 1)])
    == [Unplaced { session: 1, reason: :speakers_busy([[bob]]), cleared_without: [bob] }]
}

test "nobody is blamed when the tracks are full" {
  expect left_out([session("a", ["Ann"]), session("b", ["Bob"])], [slot("06T12:00", 1)])
    == [Unplaced { session: 1, reason: :no_free_track, cleared_without: [] }]
}

test "a large conference doesn't drop an early session to keep a late one" {
  // There's room for the first 72. Those with no speaker would like Ann's hours, but can do
  // without.
  sessions = List.filled_by(150, index => brief.Session {
    ..session("{index}", if index < 36 { [] } else { ["Ann"] }),
    audience: Map.of_pairs([("West", 1)]),
  })

  unplaced = left_out(sessions, [brief.Slot { ..slot("06T00:00", 72), every: 5 }])
  expect unplaced.map(each => each.session) == List.filled_by(78, index => Size(72 + index))
}

test "a conference with no sessions burdens nobody" {
  expect plan(east_and_west([], [slot("06T12:00", 1)])).program.burdens == [0, 0]
}

test "a burden may reach the largest Int, and a brief whose burden could pass it is refused" {
  var given = east_and_west([session("a")], [slot("06T00:00", 1)])
  given.regions["West"].past_burden = Int.max_value() - 60
  expect plan(given).program.burdens == [60, 0]

  given.regions["West"].past_burden += 1
  expect plan(given) fails conference.Mistake { .. }
}

test "the worst hour counts toward that limit, whichever day and hour it's in" {
  var given = east_and_west([session("a")], [slot("06T00:00", 1)])
  (hour, too_much) = (each(0, 23), Int.max_value() / 60 + 1)
  if each(true, false) {
    given.discomfort.weekend[hour] = too_much
  } else {
    given.discomfort.weekday[hour] = too_much
  }

  expect plan(given) fails conference.Mistake { .. }
}

test "sessions that are too costly only together are refused" {
  var given = east_and_west([session("a"), session("b")], [slot("06T00:00", 2)])
  given.discomfort.weekday[0] = Int.max_value() / 120
  expect plan(given).unplaced.is_empty()

  given.discomfort.weekday[0] += 1
  expect plan(given) fails conference.Mistake { .. }
}

test "a conference with no regions still gets a program" {
  var given = east_and_west([session("a")], [slot("06T00:00", 2)])
  given.sessions[0].audience.clear()
  given.regions.clear()
  given.places.clear()
  given.speakers.clear()
  expect plan(given).program.sittings.map(sitting => sitting.span)
    == [samples.span_at("2027-01-06T00:00", 60)]
}
