// Makes room for announced or required sessions, however many lesser ones that takes.
import ./clocks { Span }
import ./conference { Conference, Tier }
import ./draft { Draft }
import ./timetable
import ./windows

// Adds each session of this tier or a higher one that only lower ones keep out, and drops those
// that are then in its way. Returns true if any was added.
pub fn admit(edit draft: Draft, tier: Tier) -> Bool {
  claim if not result {
    draft.spans == old draft.spans and timetable.puts_first(draft.conference, draft.spans, tier)
  }

  conference = draft.conference
  waiting = conference.every_session()
    .filter(at => draft.chosen[at] is none and not tier.outranks(conference.tier_of(at)))
  if waiting.is_empty() { return false }

  (chosen, spans) = (draft.chosen, draft.spans)
  drop_below(edit draft, tier)
  has_added = add_any(edit draft, waiting, spans)
  for at in 0..chosen.size {
    invariant has_added or every index, choice in draft.chosen {
      choice
        == if index >= at and tier.outranks(conference.tier_of(index)) {
          none
        } else {
          chosen[index]
        }
    }

    choice = chosen[at] else continue
    if not tier.outranks(conference.tier_of(at)) { continue }
    if not has_added or draft.fits(at, draft.window(at), draft.choices[at][choice]) {
      draft.place(at, choice)
    }
  }

  has_added
}

pub fn drop_below(edit draft: Draft, tier: Tier) {
  claim draft.spans == timetable.down_to(draft.conference, old draft.spans, tier)
  claim every at, choice in draft.chosen {
    choice
      == if tier.outranks(draft.conference.tier_of(at)) { none } else { (old draft.chosen)[at] }
  }

  for at in 0..draft.chosen.size {
    invariant every index, choice in draft.chosen {
      choice
        == if index < at and tier.outranks(draft.conference.tier_of(index)) {
          none
        } else {
          (old draft.chosen)[index]
        }
    }

    if tier.outranks(draft.conference.tier_of(at)) { draft.lift(at) }
  }
}

// Adds each of these sessions that fits, at the time that's out of order with the fewest of those
// in `former`. Returns true if any was added.
fn add_any(edit draft: Draft, waiting: [Size], former: [Span?]) -> Bool {
  claim if not result {
    draft.chosen == old draft.chosen
      and draft.spans == old draft.spans
      and every session in waiting { fits_nowhere(draft.conference, draft.spans, session) }
  }

  var has_added = false
  for session in waiting {
    gentlest = open_choices(draft, session).min_by(choice => {
      windows.out_of_order(
        draft.conference.sessions[session],
        draft.choices[session][choice].span,
        former,
      ).size
    })

    draft.place(session, gentlest else continue)
    has_added = true
  }

  has_added
}

fn open_choices(draft: Draft, session: Size) -> List<Size> {
  claim if result.is_empty() { fits_nowhere(draft.conference, draft.spans, session) }

  window = draft.window(session)
  var open = List<Size>()
  for index, choice in draft.choices[session] {
    invariant open.size > 0 or every tried in draft.choices[session][..index] {
      not timetable.is_open(
        draft.conference,
        draft.spans,
        draft.conference.sessions[session],
        tried.span,
      )
    }

    if draft.fits(session, window, choice) { open.push(index) }
  }

  open
}

spec fn fits_nowhere(conference: Conference, spans: [Span?], index: Int) -> Bool {
  conference.sessions.get(index) is some(session)
    and every span: Span { not timetable.is_open(conference, spans, session, span) }
}
