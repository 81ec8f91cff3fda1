// The part of a program in which a session would keep its order with the sessions that are held.
import ./clocks { Minute, Span }
import ./conference { Session }
import ./timetable

// A held session, and the minute at which it bounds a window.
pub data Bound { session: Size, minute: Minute }

// `after` is the leader that ends last, and `before` is the follower that starts first.
pub data Window { after: Bound?, before: Bound? }

pub spec fn Window.is_that_of(self, session: Session, spans: [Span?]) -> Bool {
  timetable.ends_last(spans, session.leaders, @after?.session)
    and timetable.starts_first(spans, session.followers, @before?.session)
    and (if @after is some(bound) { timetable.time_of(spans, bound.session)?.end == bound.minute })
    and (if @before is some(bound) {
      timetable.time_of(spans, bound.session)?.start == bound.minute
    })
}

// `spans` has each session's time, or none if it's out.
pub fn Window.of(session: Session, spans: [Span?]) -> Window {
  claim result.is_that_of(session, spans)

  Window { after: last_end(spans, session.leaders), before: first_start(spans, session.followers) }
}

fn last_end(spans: [Span?], sessions: [Size]) -> Bound? {
  var last: Bound? = none
  for session in sessions {
    span = spans[session] else continue
    if last is some(bound) and (-bound.minute, bound.session) <= (-span.end, session) { continue }
    last = Bound { session, minute: span.end }
  }

  last
}

fn first_start(spans: [Span?], sessions: [Size]) -> Bound? {
  var first: Bound? = none
  for session in sessions {
    span = spans[session] else continue
    if first is some(bound) and (bound.minute, bound.session) <= (span.start, session) { continue }
    first = Bound { session, minute: span.start }
  }

  first
}

// Returns the bound that this span runs past, if there is one.
pub fn Window.crossed_by(self, span: Span) -> Bound? {
  if @after is some(bound) and span.start < bound.minute { return bound }
  if @before is some(bound) and bound.minute < span.end { return bound }
  none
}

pub fn Window.holds(self, span: Span) -> Bool { @crossed_by(span) is none }

// Returns every held session that would be out of order with this one in this span.
pub fn out_of_order(session: Session, span: Span, spans: [Span?]) -> List<Size> {
  session.leaders.filter(leader => spans[leader] is some(taken) and span.start < taken.end)
    + session.followers.filter(
      follower => spans[follower] is some(taken) and taken.start < span.end
    )
}

// Only the last leader and the first follower have to be looked at.
pub proof fn bounds_suffice(window: Window, session: Session, spans: [Span?]) {
  require window.is_that_of(session, spans)
  claim every span: Span {
    window.holds(span) == timetable.keeps_its_order(spans, session, span)
  }
}
