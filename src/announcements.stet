// Chooses which announced sessions are held, if some of them clash.
import ./displacing
import ./draft { Draft }
import ./settling
import ./standings

// An announced session has no choice but its announced time, if it has even that.
const only_choice = 0

// Places them in an empty draft. Starting with those that take up least tends to hold the most, and
// the listed order is tried too.
pub fn place(edit draft: Draft) {
  sessions = draft.conference.sessions
  listed = draft.announced.filter(at => not draft.choices[at].is_empty())
  least_first =
    listed.sorted_by(at => (sessions[at].alone, sessions[at].speakers.size, end_of(draft, at)))
  soonest_first = listed.sorted_by(at => end_of(draft, at))
  standings.keep_best(edit draft, [listed, least_first, soonest_first], (edit trial, order) => {
    settling.refit_all(edit trial, order)
    while displacing.enforce_the_listing(edit trial, listed)
      or trade_for_several(edit trial, order) {}
  })
}

fn end_of(draft: Draft, session: Size) -> Int { draft.choices[session][only_choice].span.end }

// Gives up each of these sessions whose going lets in two or more of the others. Returns true if
// there was any.
fn trade_for_several(edit draft: Draft, order: [Size]) -> Bool {
  var kept_out = List.filled(draft.chosen.size, List<Size>()), has_changed = false
  for other in order.filter(at => draft.chosen[at] is none) {
    for session in draft.obstacles(other, draft.window(other), only_choice) {
      kept_out[session].push(other)
    }
  }

  for session in order {
    if draft.chosen[session] is none { continue }
    draft.lift(session)
    var added = List<Size>()
    for other in kept_out[session] {
      // The running order is slow to look at, so it's left until there's room.
      has_room = draft.chosen[other] is none
        and draft.fits_ignoring_order(other, draft.choices[other][only_choice])
      if has_room and draft.refit(other) { added.push(other) }
    }

    if added.size >= 2 {
      has_changed = true
      continue
    }

    for other in added { draft.lift(other) }
    draft.place(session, only_choice)
  }

  has_changed
}
