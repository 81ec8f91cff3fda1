// Moves a session past its neighbors in the running order, by pushing them along. Without this, a
// session in the middle of a course could only move once all those on one side of it had.
import random
import ./conference { Session }
import ./draft { Draft }

// The most times that the reach of a push is halved, so that short pushes are the most common.
const max_halvings = 6

// Returns a random choice that's in a session's window, or not far outside it.
pub fn random_choice(draft: Draft, edit rng: random.Rng, session: Size) -> Size {
  (choices, window) = (draft.choices[session], draft.window(session))
  if window.after is none and window.before is none { return rng.below(choices.size) }

  from = choices.partition_point(
    choice => window.after is some(bound) and choice.span.start < bound.minute
  )
  to = choices.partition_point(
    choice => not (window.before is some(bound) and bound.minute < choice.span.end)
  )
  reach = 1 + (rng.below(choices.size) >> rng.between(0, max_halvings))

  // The bounds cross if the window is too short for the session.
  rng.between(max(min(from, to) - reach, 0), min(max(from, to) + reach, choices.size) - 1)
}

type Side = earlier | later

fn Side.of(self, session: Session) -> [Size] {
  match self {
    :earlier => session.leaders
    :later => session.followers
  }
}

// Puts back the target's leaders and followers that were lifted to make way for it, each as near as
// it fits to the choice that it had `before`. Those beyond them give way in turn. Returns all that
// were disturbed, including any that no longer fit.
pub fn push_aside(edit draft: Draft, target: Size, before: [Size?]) -> List<Size> {
  sessions = draft.conference.sessions
  var disturbed = List<Size>()
  for side in Side.all {
    line = side.of(sessions[target]).sorted_by(at => side.of(sessions[at]).size).reversed()
    for session in line {
      choice = before[session] else continue
      if draft.chosen[session] is not none { continue }
      for other in side.of(sessions[session]) { draft.lift(other) }
      if nearest_fit(draft, session, choice, side) is some(found) { draft.place(session, found) }
      disturbed.push(session)
    }
  }

  disturbed
}

// Looks from this choice toward one side.
fn nearest_fit(draft: Draft, session: Size, from: Size, side: Side) -> Size? {
  (choices, window) = (draft.choices[session], draft.window(session))
  match side {
    :earlier => choices[..from + 1].find_last_where(choice => draft.fits(session, window, choice))
    :later => from + try choices[from..].find_where(choice => draft.fits(session, window, choice))
  }
}
