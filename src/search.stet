// Chooses the sessions' times.
import ./conference { Conference }
import ./draft { Draft }
import ./exhaustive
import ./reshuffle

// `is_best` says that every other program was ruled out.
pub data Arrangement { draft: Draft, is_best: Bool }

// Whatever the effort, no session that's left out fits, and none that's placed has a fairer time
// free.
pub fn arrange(conference: Conference, effort: Size) -> Arrangement {
  var draft = Draft.new(conference)
  settle(edit draft)
  is_best = exhaustive.improve(edit draft, effort / 5)
  if not is_best {
    reshuffle.improve(edit draft, :pack, effort / 5)
    reshuffle.improve(edit draft, :balance, effort * 3 / 5)
  }

  settle(edit draft)
  Arrangement { draft, is_best }
}

// Gives each session in turn its fairest free time, until none can be added or moved for the
// better.
fn settle(edit draft: Draft) {
  order = draft.hardest_first()
  loop {
    before = copy draft.chosen
    for session in order {
      draft.lift(session)
      if draft.fairest_fit(session) is some(choice) { draft.place(session, choice) }
    }

    // This ends, since each move adds a session, is fairer, or is as fair and earlier.
    if draft.chosen == before { return }
  }
}
