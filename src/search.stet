// Chooses the sessions' times.
import ./conference { Conference }
import ./draft { Draft }

pub fn arrange(conference: Conference) -> Draft {
  var draft = Draft.new(conference)
  settle(edit draft)
  draft
}

// Returns the sessions that have any choice of time, starting with those that have fewest.
fn hardest_first(draft: Draft) -> List<Size> {
  List
    .filled_by(draft.choices.size, session => Size(session))
    .filter(session => not draft.choices[session].is_empty())
    .sorted_by(session => draft.choices[session].size)
}

// Gives each session in turn its fairest free time, until none can be added or moved for the
// better.
fn settle(edit draft: Draft) {
  order = hardest_first(draft)
  loop {
    before = copy draft.chosen
    for session in order {
      draft.lift(session)
      if draft.fairest_fit(session) is some(choice) { draft.place(session, choice) }
    }

    // This ends, since each move adds a session, is fairer, or is as fair and earlier.
    if draft.chosen == before { return }
  }
}
