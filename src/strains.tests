import ./conference { Conference }
import ./samples { east_and_west, session, slot }

test "only a session that could cost less is drawn, as the draft changes" {
  // The West's night ends at 06:00, which is choice 2. The last session is announced in it.
  morning = slot("06T04:00", 4)
  var sessions = ["a", "b", "c"].map(title => session(title))
  sessions[2].at = morning.start
  for edit each in sessions { each.audience["East"] = 0 }

  conference = Conference.of(east_and_west(sessions, [morning]))
  var draft = Draft.new(conference), rng = random.new(each(0..5))
  var strains = Strains.new(draft)
  for at, choice in [2, 1, 0] { draft.place(at, choice) }
  expect strains.draw_two(draft, edit rng) == (1, 1)

  draft.lift(1)
  expect strains.draw_two(draft, edit rng) is none

  draft.place(1, 3)
  expect strains.draw_two(draft, edit rng) is none
}
