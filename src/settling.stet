// The small changes that end every search, and that give a plan what's proved of it.
import ./admission
import ./displacing
import ./draft { Draft }
import ./timetable

// Makes small changes until there's none left that would improve the draft.
pub fn settle(edit draft: Draft) {
  claim timetable.are_settled(draft.conference, draft.spans)
  claim timetable.respects_the_listing(draft.conference, draft.spans)
  claim timetable.puts_first(draft.conference, draft.spans, :announced)
  claim timetable.puts_first(draft.conference, draft.spans, :required)

  listed = draft.conference.by_tier(draft.conference.every_session())
  loop {
    refit_all(edit draft, draft.hardest_first())

    // This ends, since each change adds a session, or trades some for one that outranks them.
    has_changed = displacing.enforce_the_listing(edit draft, listed)
      or admission.admit(edit draft, :announced)
      or admission.admit(edit draft, :required)
    if not has_changed { return }
  }
}

// Gives each session in turn its fairest free time, until none can be added or moved for the
// better.
pub fn refit_all(edit draft: Draft, order: [Size]) {
  claim every session in order { timetable.is_settled(draft.conference, draft.spans, session) }

  loop {
    var has_changed = false
    for at, session in order {
      invariant has_changed
        or every done in order[..at] { timetable.is_settled(draft.conference, draft.spans, done) }

      if draft.refit(session) { has_changed = true }
    }

    // This ends, since each move adds a session, is fairer, or is as fair and earlier.
    if not has_changed { return }
  }
}
