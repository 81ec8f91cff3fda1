// What a program leaves open and what it costs, in the spec's own terms: minute by minute, and with
// no running totals. Only claims use this. `spans` has each session's time, or none if it's out.
import ./clocks { Span }
import ./conference { Conference, Session, Tier }
import ./fairness

// How many tracks are taken in this minute.
pub spec fn taken_at(conference: Conference, spans: [Span?], minute: Int) -> Int {
  range_list(0, spans.size).sum(index => taken_by(conference, index, spans[index], minute))
}

pub spec fn taken_by(conference: Conference, index: Int, time: Span?, minute: Int) -> Int {
  span = time else return 0
  session = conference.sessions.get(index) else return 0
  if span.start <= minute < span.end { tracks_needed(conference, session) } else { 0 }
}

pub spec fn tracks_needed(conference: Conference, session: Session) -> Int {
  if session.alone { conference.tracks } else { 1 }
}

// A track is free in every minute, or for a plenary, all of them are.
pub spec fn has_free_track(
  conference: Conference,
  spans: [Span?],
  session: Session,
  span: Span,
) -> Bool {
  every minute in span.start..span.end {
    taken_at(conference, spans, minute) + tracks_needed(conference, session) <= conference.tracks
  }
}

// The speaker's hours allow every minute.
pub spec fn is_willing(conference: Conference, id: Int, span: Span) -> Bool {
  conference.speakers.get(id) is some(speaker) and speaker.allows_session(span)
}

// None of the speaker's sessions overlaps this span, or leaves too little rest beside it.
pub spec fn is_rested(conference: Conference, spans: [Span?], id: Int, span: Span) -> Bool {
  every index, time in spans {
    if time is some(taken) and speaks_in(conference, id, index) {
      conference.speakers.get(id) is some(speaker) and speaker.rests_between(taken, span)
    }
  }
}

pub spec fn speaks_in(conference: Conference, id: Int, index: Int) -> Bool {
  conference.sessions.get(index) is some(session)
    and any speaker in session.speakers { speaker == id }
}

pub spec fn time_of(spans: [Span?], index: Int) -> Span? {
  if 0 <= index < spans.size { spans[index] } else { none }
}

// The span is after each of the session's leaders that's held, and before each such follower.
pub spec fn keeps_its_order(spans: [Span?], session: Session, span: Span) -> Bool {
  every leader in session.leaders {
    if time_of(spans, leader) is some(taken) { taken.end <= span.start }
  }
    and every follower in session.followers {
      if time_of(spans, follower) is some(taken) { span.end <= taken.start }
    }
}

// `found` is the one of these sessions that ends last, and is none only if none of them is held. A
// tie goes to the one that's listed first.
pub spec fn ends_last(spans: [Span?], sessions: [Size], found: Size?) -> Bool {
  last = found else return every index in sessions { time_of(spans, index) is none }
  sessions.has(last) and time_of(spans, last) is some(span) and every index in sessions {
    if time_of(spans, index) is some(other) {
      other.end < span.end or (other.end == span.end and last <= index)
    }
  }
}

// The same, for the one that starts first.
pub spec fn starts_first(spans: [Span?], sessions: [Size], found: Size?) -> Bool {
  first = found else return every index in sessions { time_of(spans, index) is none }
  sessions.has(first) and time_of(spans, first) is some(span) and every index in sessions {
    if time_of(spans, index) is some(other) {
      span.start < other.start or (other.start == span.start and first <= index)
    }
  }
}

// A slot offers the session this span, and it has been announced for no other time.
pub spec fn is_offered(conference: Conference, session: Session, span: Span) -> Bool {
  conference.offers(session.minutes, span)
    and (if session.announced is some(start) { span.start == start })
}

// The session could be held then, if nothing else were on.
pub spec fn is_possible(conference: Conference, session: Session, span: Span) -> Bool {
  is_offered(conference, session, span)
    and every id in session.speakers { is_willing(conference, id, span) }
}

// The session could be added to this program then.
pub spec fn is_open(conference: Conference, spans: [Span?], session: Session, span: Span) -> Bool {
  is_possible(conference, session, span)
    and has_free_track(conference, spans, session, span)
    and keeps_its_order(spans, session, span)
    and every id in session.speakers { is_rested(conference, spans, id, span) }
}

pub spec fn burden(conference: Conference, spans: [Span?], region: Int) -> Int {
  range_list(0, spans.size).sum(index => cost(conference, index, spans[index], region))
}

pub spec fn cost(conference: Conference, index: Int, time: Span?, region: Int) -> Int {
  span = time else return 0
  session = conference.sessions.get(index) else return 0
  conference.owed(session.audience, span, region)
}

// Each region's burden, if this session had this time and the others stayed where they are.
pub spec fn burdens_with(conference: Conference, spans: [Span?], index: Int, span: Span) -> [Int] {
  require 0 <= index < spans.size

  range_list(0, conference.regions.size)
    .map(region => burden(conference, spans.with_item_at(index, span), region))
}

// For this session, `span` is fairer than `other`, or else as fair and no later.
pub spec fn is_preferred(
  conference: Conference,
  spans: [Span?],
  index: Int,
  span: Span,
  other: Span,
) -> Bool {
  require 0 <= index < spans.size

  here = burdens_with(conference, spans, index, span)
  there = burdens_with(conference, spans, index, other)
  fairness.shares_better(conference.regions, here, there)
    or (fairness.shares_alike(conference.regions, here, there) and span.start <= other.start)
}

// `time` is the best that's open to a session that isn't in `others`, and is none only if no time
// is.
pub spec fn is_best_time(conference: Conference, others: [Span?], index: Int, time: Span?) -> Bool {
  0 <= index < others.size
    and conference.sessions.get(index) is some(session)
    and every other: Span {
      if is_open(conference, others, session, other) {
        time is some(span) and is_preferred(conference, others, index, span, other)
      }
    }
}

// This session couldn't be added if it's out, or moved for the better if it's in.
pub spec fn is_settled(conference: Conference, spans: [Span?], index: Int) -> Bool {
  0 <= index < spans.size
    and is_best_time(conference, spans.with_item_at(index, none), index, spans[index])
}

pub spec fn are_settled(conference: Conference, spans: [Span?]) -> Bool {
  every index in 0..conference.sessions.size { is_settled(conference, spans, index) }
}

// The session is in this tier or a higher one.
pub spec fn ranks_as(conference: Conference, index: Int, tier: Tier) -> Bool {
  conference.sessions.get(index) is some(session) and match tier {
    :announced => session.announced is not none
    :required => session.announced is not none or session.required
    :optional => true
  }
}

// Announced sessions count as listed first, then required ones, and then the rest.
pub spec fn is_listed_later(conference: Conference, index: Int, other: Int) -> Bool {
  if ranks_as(conference, index, :announced) != ranks_as(conference, other, :announced) {
    ranks_as(conference, other, :announced)
  } else if ranks_as(conference, index, :required) != ranks_as(conference, other, :required) {
    ranks_as(conference, other, :required)
  } else {
    index > other
  }
}

// This session is in the program, or else couldn't be held in place of any one that's listed later.
pub spec fn has_had_its_turn(conference: Conference, spans: [Span?], index: Int) -> Bool {
  0 <= index < spans.size
    and conference.sessions.get(index) is some(session)
    and (spans[index] is not none or every later in 0..spans.size {
      if is_listed_later(conference, later, index) {
        every span: Span {
          not is_open(conference, spans.with_item_at(later, none), session, span)
        }
      }
    })
}

pub spec fn respects_the_listing(conference: Conference, spans: [Span?]) -> Bool {
  every index in 0..conference.sessions.size { has_had_its_turn(conference, spans, index) }
}

// The same program, with every session that's below this tier dropped.
pub spec fn down_to(conference: Conference, spans: [Span?], tier: Tier) -> [Span?] {
  range_list(0, spans.size)
    .map(index => if ranks_as(conference, index, tier) { spans[index] } else { none })
}

// No session of this tier or a higher one is left out that could be added if all the others were
// dropped.
pub spec fn puts_first(conference: Conference, spans: [Span?], tier: Tier) -> Bool {
  every index, session in conference.sessions {
    if ranks_as(conference, index, tier) and time_of(spans, index) is none {
      every span: Span {
        not is_open(conference, down_to(conference, spans, tier), session, span)
      }
    }
  }
}

// Changing one session's time changes a burden by that session's score alone.
pub proof fn burden_after_move(conference: Conference, spans: [Span?], index: Int, time: Span?) {
  require 0 <= index < spans.size
  claim every region in 0..conference.regions.size {
    burden(conference, spans.with_item_at(index, time), region)
      == burden(conference, spans, region)
        - cost(conference, index, spans[index], region)
        + cost(conference, index, time, region)
  }
}
