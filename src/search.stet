// Chooses the sessions' times.
import ./admission
import ./conference { Conference }
import ./displacing
import ./draft { Draft }
import ./exhaustive
import ./reshuffle
import ./standings
import ./timetable
import ./windows { Window }
import ./settling

// `is_best` says that every other program was ruled out.
pub data Arrangement { draft: Draft, is_best: Bool }

// Whatever the effort, no session that's left out fits, even in place of one that's listed later,
// and none that's placed has a fairer time free. No session is kept out by those of lower tiers.
pub fn arrange(conference: Conference, effort: Size) -> Arrangement {
  claim identical(result.draft.conference, conference)
  claim timetable.are_settled(conference, result.draft.spans)
  claim timetable.respects_the_listing(conference, result.draft.spans)
  claim timetable.puts_first(conference, result.draft.spans, :announced)
  claim timetable.puts_first(conference, result.draft.spans, :required)

  // So an announced time is kept by the search itself, and not just by the check that follows it.
  claim every index, session in conference.sessions {
    if session.announced is some(start) and result.draft.spans[index] is some(span) {
      span.start == start
    }
  }

  var draft = first_draft(conference)
  is_best = exhaustive.improve(edit draft, effort / 5)
  if not is_best {
    sessions = draft.hardest_first()
    pack_required(edit draft, effort / 5)
    reshuffle.improve(edit draft, :pack, sessions, effort / 5)
    reshuffle.improve(edit draft, :balance, sessions, effort * 3 / 5)
    reshuffle.improve(edit draft, :relieve, sessions, effort * 2)
  }

  settling.settle(edit draft)
  Arrangement { draft, is_best }
}

// An order in which to place the sessions, and where each is put.
type Fill = fairest(List<Size>) | from_the_ends(List<Size>)

// Starting with the hardest sessions tends to fit the most. But in an overbooked conference it
// drops the most flexible, wherever they're listed, so the listed order is tried too.
fn first_draft(conference: Conference) -> Draft {
  var draft = Draft.new(conference)
  place_announced(edit draft)

  plain_orders = [draft.hardest_first(), conference.every_session()]
  fills = plain_orders.map(order => Fill.fairest(conference.by_tier(order)))
    + orders_from_the_ends(draft).map(order => Fill.from_the_ends(order))
  standings.keep_best(edit draft, fills, (edit trial, fill) => match fill {
    :fairest(order) => settling.refit_all(edit trial, order)
    :from_the_ends(order) => fill_from_the_ends(edit trial, order)
  })

  draft
}

// An announced session has nowhere else to go, so the others are arranged around it. If some clash,
// starting with those that take up least tends to hold the most, and the listed order is tried too.
fn place_announced(edit draft: Draft) {
  sessions = draft.conference.sessions
  listed = draft.announced.filter(at => not draft.choices[at].is_empty())
  least_first = listed.sorted_by(
    at => (sessions[at].alone, sessions[at].speakers.size, draft.choices[at][0].span.end)
  )
  soonest_first = listed.sorted_by(at => draft.choices[at][0].span.end)
  standings.keep_best(edit draft, [listed, least_first, soonest_first], (edit trial, order) => {
    settling.refit_all(edit trial, order)
    while displacing.enforce_the_listing(edit trial, listed)
      or trade_for_several(edit trial, order) {}
  })
}

// Gives up each of these announced sessions whose going lets in two or more of the others. Returns
// true if there was any.
fn trade_for_several(edit draft: Draft, order: [Size]) -> Bool {
  var kept_out = List.filled(draft.chosen.size, List<Size>()), has_changed = false
  for other in order.filter(at => draft.chosen[at] is none) {
    for session in draft.obstacles(other, draft.window(other), 0) { kept_out[session].push(other) }
  }

  for session in order {
    choice = draft.chosen[session] else continue
    draft.lift(session)
    var added = List<Size>()
    for other in kept_out[session] {
      // The running order is slow to look at, so it's left until there's room.
      has_room =
        draft.chosen[other] is none and draft.fits(other, Window {}, draft.choices[other][0])
      if has_room and draft.refit(other) { added.push(other) }
    }

    if added.size >= 2 {
      has_changed = true
      continue
    }

    for other in added { draft.lift(other) }
    draft.place(session, choice)
  }

  has_changed
}

// Optional sessions fill the gaps that would have to be joined to hold another required one. So if
// one is left out, the required ones are packed by themselves.
fn pack_required(edit draft: Draft, tries: Size) {
  sessions = draft.hardest_first()
  wanted = sessions.filter(at => draft.conference.tier_of(at).outranks(:optional))
  if wanted.size == sessions.size or wanted.all(at => draft.chosen[at] is not none) { return }

  standings.keep_best(edit draft, [wanted], (edit trial, order) => {
    admission.drop_below(edit trial, :required)
    reshuffle.improve(edit trial, :pack, order, tries)
    settling.refit_all(edit trial, trial.conference.by_tier(trial.conference.every_session()))
  })
}

// Each order begins with the sessions that are nearest the start or the end of the running order.
// A plenary has to be placed while there are still times with nothing on, unless the meeting is
// overbooked and talks would make more of them, so both ways are tried.
fn orders_from_the_ends(draft: Draft) -> List<List<Size>> {
  sessions = draft.conference.sessions
  if not sessions.any(session => session.alone or not session.leaders.is_empty()) { return [] }

  var orders = List<List<Size>>()
  for are_plenaries_first in [true, false] {
    order = draft.hardest_first()
      .sorted_by(at => (-sessions[at].lean().abs(), sessions[at].alone != are_plenaries_first))
    orders.push_unique(order)
    orders.push_unique(draft.conference.by_tier(order))
  }

  orders
}

// A session that takes its fairest time may leave no room for those before or after it. So each is
// put as near as it fits to its own end of the meeting, and only then do they move to fairer times.
fn fill_from_the_ends(edit draft: Draft, order: [Size]) {
  sessions = draft.conference.sessions
  for session in order {
    if draft.chosen[session] is not none { continue }
    found = if sessions[session].lean() >= 0 {
      draft.earliest_fit(session)
    } else {
      draft.latest_fit(session)
    }

    if found is some(choice) { draft.place(session, choice) }
  }

  _ = admission.admit(edit draft, :required)
  settling.refit_all(edit draft, order.reversed())
}
