import ./samples { east_and_west, session, slot }

const ann = 0
const bob = 1
const eve = 2

fn left_out(sessions: [brief.Session], slots: [brief.Slot]) -> List<Unplaced> {
  plan(east_and_west(sessions, slots)).unplaced
}

test "nobody is blamed for a session that's longer than every slot" {
  expect left_out([session("a", ["Ann"], hours: 3)], [slot("06T02:00", 2)])
    == [Unplaced { session: 0, reason: :too_long }]
  expect left_out([session("a", ["Ann"])], []) == [Unplaced { session: 0, reason: :too_long }]
}

test "speakers who are never awake together are named, and the other sessions are placed" {
  sessions = [session("a", ["Ann", "Eve"]), session("b", ["Ann", "Bob"])]
  expect left_out(sessions, [slot("06T02:00", 2), slot("06T14:00", 2)])
    == [Unplaced { session: 0, reason: :speaker_hours([[ann, eve]]) }]
}

test "a speaker whose rest keeps a session out is named" {
  sessions = [session("a", ["Bob"]), session("b", ["Ann", "Bob"])]
  expect left_out(sessions, [slot("06T22:00", 1), slot("07T07:00", 1)])
    == [Unplaced { session: 1, reason: :speakers_busy([[bob]]) }]
}

test "nobody is blamed when the tracks are full" {
  expect left_out([session("a", ["Ann"]), session("b", ["Bob"])], [slot("06T12:00", 1)])
    == [Unplaced { session: 1, reason: :no_free_track }]
}

test "a conference with no sessions burdens nobody" {
  expect plan(east_and_west([], [slot("06T12:00", 1)])).program.burdens == [0, 0]
}
