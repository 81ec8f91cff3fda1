// Makes the program that the search starts from, which costs none of the effort.
import ./admission
import ./announcements
import ./conference { Conference }
import ./draft { Draft }
import ./settling
import ./standings

// An order in which to place the sessions, and where each is put.
type Fill = fairest(List<Size>) | from_the_ends(List<Size>)

// Starting with the hardest sessions tends to fit the most. But in an overbooked conference it
// drops the most flexible, wherever they're listed, so the listed order is tried too.
pub fn of(conference: Conference) -> Draft {
  var draft = Draft.new(conference)

  // An announced session has nowhere else to go, so the others are arranged around it.
  announcements.place(edit draft)

  plain_orders = [draft.hardest_first(), conference.every_session()]
  fills = plain_orders.map(order => Fill.fairest(conference.by_tier(order)))
    + orders_from_the_ends(draft).map(order => Fill.from_the_ends(order))
  standings.keep_best(edit draft, fills, (edit trial, fill) => match fill {
    :fairest(order) => settling.refit_all(edit trial, order)
    :from_the_ends(order) => fill_from_the_ends(edit trial, order)
  })

  draft
}

// Each order begins with the sessions that are nearest the start or the end of the running order.
// A plenary has to be placed while there are still times with nothing on, unless the meeting is
// overbooked and talks would make more of them, so both ways are tried.
fn orders_from_the_ends(draft: Draft) -> List<List<Size>> {
  sessions = draft.conference.sessions
  if not sessions.any(session => session.alone or not session.leaders.is_empty()) { return [] }

  var orders = List<List<Size>>()
  for are_plenaries_first in [true, false] {
    order = draft.hardest_first()
      .sorted_by(at => (-sessions[at].lean().abs(), sessions[at].alone != are_plenaries_first))
    orders.push_unique(order)
    orders.push_unique(draft.conference.by_tier(order))
  }

  orders
}

// A session that takes its fairest time may leave no room for those before or after it. So each is
// put as near as it fits to its own end of the meeting, and only then do they move to fairer times.
fn fill_from_the_ends(edit draft: Draft, order: [Size]) {
  sessions = draft.conference.sessions
  for session in order {
    if draft.chosen[session] is not none { continue }
    found = if sessions[session].lean() >= 0 {
      draft.earliest_fit(session)
    } else {
      draft.latest_fit(session)
    }

    if found is some(choice) { draft.place(session, choice) }
  }

  _ = admission.admit(edit draft, :required)
  settling.refit_all(edit draft, order.reversed())
}
