// Makes room for required sessions, however many optional ones that takes.
import ./clocks { Span }
import ./draft { Draft }
import ./timetable
import ./windows

// Adds each required session that only optional ones keep out, and drops those that are then in
// its way. Returns true if any was added.
pub fn admit(edit draft: Draft) -> Bool {
  claim if not result {
    draft.spans == old draft.spans and timetable.puts_required_first(draft.conference, draft.spans)
  }

  sessions = draft.conference.sessions
  waiting = draft.conference.every_session()
    .filter(at => sessions[at].required and draft.chosen[at] is none)
  if waiting.is_empty() { return false }

  (chosen, spans) = (draft.chosen, draft.spans)
  for at, session in sessions {
    if not session.required { draft.lift(at) }
  }

  var has_added = false
  for session in waiting {
    draft.place(session, gentlest_fit(draft, session, spans) else continue)
    has_added = true
  }

  for at, session in sessions {
    choice = chosen[at] else continue
    if session.required { continue }
    if not has_added or draft.fits(at, draft.window(at), draft.choices[at][choice]) {
      draft.place(at, choice)
    }
  }

  has_added
}

// Returns the choice that fits, and is out of order with the fewest of the sessions in `spans`.
fn gentlest_fit(draft: Draft, session: Size, spans: [Span?]) -> Size? {
  (choices, window) = (draft.choices[session], draft.window(session))
  List
    .filled_by(choices.size, index => Size(index))
    .filter(index => draft.fits(session, window, choices[index]))
    .min_by(
      index => windows.out_of_order(
        draft.conference.sessions[session],
        choices[index].span,
        spans,
      ).size
    )
}
