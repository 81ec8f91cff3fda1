// Chooses the sessions' times.
import ./conference { Conference }
import ./draft { Draft }
import ./exhaustive
import ./reshuffle
import ./timetable

// `is_best` says that every other program was ruled out.
pub data Arrangement { draft: Draft, is_best: Bool }

// Whatever the effort, no session that's left out fits, even in place of one that's listed later,
// and none that's placed has a fairer time free.
pub fn arrange(conference: Conference, effort: Size) -> Arrangement {
  claim identical(result.draft.conference, conference)
  claim timetable.are_settled(conference, result.draft.spans)
  claim timetable.respects_the_order(conference, result.draft.spans)

  var draft = first_draft(conference)
  is_best = exhaustive.improve(edit draft, effort / 5)
  if not is_best {
    reshuffle.improve(edit draft, :pack, effort / 5)
    reshuffle.improve(edit draft, :balance, effort * 3 / 5)
  }

  settle(edit draft)
  Arrangement { draft, is_best }
}

// Starting with the hardest sessions tends to fit the most. But in an overbooked conference it
// drops the most flexible, wherever they're listed, so the listed order is tried too.
fn first_draft(conference: Conference) -> Draft {
  var draft = Draft.new(conference)
  empty = draft.snapshot()
  refit_all(edit draft, List.filled_by(conference.sessions.size, session => Size(session)))
  as_listed = draft.snapshot()

  draft.restore(empty)
  refit_all(edit draft, draft.hardest_first())
  if as_listed.standing.is_better(draft.snapshot().standing) { draft.restore(as_listed) }
  draft
}

// Makes small changes until there's none left that would improve the draft.
fn settle(edit draft: Draft) {
  claim timetable.are_settled(draft.conference, draft.spans)
  claim timetable.respects_the_order(draft.conference, draft.spans)

  loop {
    refit_all(edit draft, draft.hardest_first())

    // This ends, since each change adds a session, or trades one for another that's listed earlier.
    if not enforce_the_order(edit draft) { return }
  }
}

// Gives each session in turn its fairest free time, until none can be added or moved for the
// better.
fn refit_all(edit draft: Draft, order: [Size]) {
  claim every session in order { timetable.is_settled(draft.conference, draft.spans, session) }

  loop {
    var has_changed = false
    for at, session in order {
      invariant has_changed
        or every done in order[..at] { timetable.is_settled(draft.conference, draft.spans, done) }

      if draft.refit(session) { has_changed = true }
    }

    // This ends, since each move adds a session, is fairer, or is as fair and earlier.
    if not has_changed { return }
  }
}

// Lets each session that's left out displace a later one, and returns true if any did.
fn enforce_the_order(edit draft: Draft) -> Bool {
  claim if not result {
    draft.spans == old draft.spans and timetable.respects_the_order(draft.conference, draft.spans)
  }

  var has_changed = false
  for session in 0..draft.chosen.size {
    if draft.displace_later(session) { has_changed = true }
  }

  has_changed
}
