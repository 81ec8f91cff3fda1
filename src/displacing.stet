// Lets a session that's left out take the place of one that it outranks.
import ./draft { Draft }
import ./timetable

// Lets each of these sessions that's left out displace a later one, and returns true if any did.
pub fn enforce_the_listing(edit draft: Draft, order: [Size]) -> Bool {
  claim if not result {
    draft.spans == old draft.spans and every session in order {
      timetable.has_had_its_turn(draft.conference, draft.spans, session)
    }
  }

  var has_changed = false
  for session in order {
    if displace_later(edit draft, session) { has_changed = true }
  }

  has_changed
}

// Adds a session that's left out, if need be by dropping one that's listed later: the last that
// will do. Returns true if it was added.
fn displace_later(edit draft: Draft, session: Size) -> Bool {
  claim if not result {
    draft.spans == old draft.spans
      and timetable.has_had_its_turn(draft.conference, draft.spans, session)
  }

  if draft.chosen[session] is not none { return false }
  if draft.refit(session) { return true }

  window = draft.window(session)
  var last = session
  for index in 0..draft.choices[session].size {
    invariant draft.spans == old draft.spans
      and last < draft.spans.size
      and draft.conference.rank(last) >= draft.conference.rank(session)
    invariant last != session or every tried in 0..index {
      every later in 0..draft.spans.size { not could_replace(draft, later, session, tried) }
    }

    obstacles = draft.obstacles(session, window, index)
    for at, other in obstacles {
      invariant draft.spans == old draft.spans
        and last < draft.spans.size
        and draft.conference.rank(last) >= draft.conference.rank(session)
      invariant last != session or every tried in 0..index {
        every later in 0..draft.spans.size { not could_replace(draft, later, session, tried) }
      }

      invariant last != session
        or every later in obstacles[..at] { not could_replace(draft, later, session, index) }

      if draft.conference.rank(other) > draft.conference.rank(last)
          and fits_without(edit draft, other, session, index) {
        last = other
      }
    }
  }

  if last == session { return false }
  draft.lift(last)
  draft.place(session, draft.fairest_fit(session) else panic("room was made for it"))
  true
}

// Says whether a session that's left out could take a choice if another were dropped.
fn fits_without(edit draft: Draft, other: Size, session: Size, index: Size) -> Bool {
  claim draft.spans == old draft.spans and result == draft.is_open_without(other, session, index)

  choice = draft.chosen[other] else panic("only a placed session is in the way")
  draft.lift(other)
  does_fit = draft.fits(session, draft.window(session), draft.choices[session][index])
  draft.place(other, choice)
  does_fit
}

spec fn could_replace(draft: Draft, other: Int, session: Int, index: Int) -> Bool {
  timetable.is_listed_later(draft.conference, other, session)
    and draft.is_open_without(other, session, index)
}
