// A program that keeps the rules, and what it costs each region. `Program.of` is the only way to
// make one, so no mistake in the search can put a broken program in a caller's hands.
import ./brief { Brief }
import ./clocks { Span }
import ./conference { Conference }
import ./timetable

// A session at its time. Tracks count from 0, and `scores` has one number for each region.
pub data Sitting { session: Size, span: Span, track: Size, scores: List<Int> }

pub type Program {
  pub readonly sittings: List<Sitting>,  // The earliest is first.
  pub readonly burdens: List<Int>,       // There's one for each region.
}
  claim are_earliest_first(@sittings)

  // Each region's burden equals the sum of its sessions' scores exactly.
  claim every sitting in @sittings { sitting.scores.size == @burdens.size }
  claim every region, burden in @burdens { burden == total(@sittings, region) }

spec fn are_earliest_first(sittings: [Sitting]) -> Bool {
  every later, sitting in sittings {
    every earlier in 0..later { sittings[earlier].span.start <= sitting.span.start }
  }
}

spec fn total(sittings: [Sitting], region: Int) -> Int {
  sittings.sum(sitting => sitting.scores.get(region) else 0)
}

// A rule that a proposed program breaks. Sessions and speakers are positions in the conference.
pub type Breach =
  | not_offered(session: Size)
  | not_as_announced(session: Size)
  | no_free_track(session: Size)
  | not_alone(plenary: Size, other: Size)
  | out_of_order(leader: Size, follower: Size)
  | forbidden_hours(session: Size, speaker: Size)
  | overlap_or_short_rest(first: Size, second: Size, speaker: Size)

// Checks and scores a proposal, which has a span for each session, or none if it's left out.
pub fn Program.of(conference: Conference, spans: [Span?]) -> Program fails Breach {
  require spans.size == conference.sessions.size
  claim if succeeds {
    result.holds_just(spans) and result.spans(conference) == spans
  }

  claim if succeeds {
    result.keeps_the_rules(conference) and result.is_scored_by_the_minute(conference)
  }

  sittings = lay_out(conference, spans)
  check_rules(conference, sittings)
  check_order(conference, spans)
  burdens = List.filled_by(
    conference.regions.size,
    region => sittings.sum(sitting => sitting.scores[region]),
  )
  Program { sittings, burdens }
}

// Each proposed session is held once, at the time that was proposed, and nothing else is held.
pub spec fn Program.holds_just(self, spans: [Span?]) -> Bool { are_just(@sittings, spans) }

spec fn are_just(sittings: [Sitting], spans: [Span?]) -> Bool {
  every sitting in sittings {
    sitting.session < spans.size and spans[sitting.session] == sitting.span
  }
    and every session, span in spans {
      sittings.count(sitting => sitting.session == session) == if span is none { 0 } else { 1 }
    }
}

// Each session's time, or none if it's left out.
pub spec fn Program.spans(self, conference: Conference) -> [Span?] {
  range_list(0, conference.sessions.size)
    .map(session => @sittings.first_where(sitting => sitting.session == session)?.span)
}

pub spec fn Program.keeps_the_rules(self, conference: Conference) -> Bool {
  are_lawful(conference, @sittings) and are_in_running_order(conference, @sittings)
}

pub spec fn Program.is_scored_by_the_minute(self, conference: Conference) -> Bool {
  @burdens.size == conference.regions.size
    and every sitting in @sittings { is_scored(conference, sitting) }
}

spec fn is_scored(conference: Conference, sitting: Sitting) -> Bool {
  conference.sessions.get(sitting.session) is some(session)
    and sitting.scores.size == conference.regions.size
    and every region, score in sitting.scores {
      score == conference.owed(session.audience, sitting.span, region)
    }
}

// Takes the sessions in order of time, and gives each the first track that's free, which uses as
// few tracks as there can be.
fn lay_out(conference: Conference, spans: [Span?]) -> List<Sitting> {
  claim every sitting in result { is_scored(conference, sitting) }
  claim are_just(result, spans) and are_earliest_first(result)

  placed = in_order_of_time(spans)
  var sittings = List<Sitting>(), busy_until = List<Int>()
  for at, (session, span) in placed {
    invariant sittings.size == at
    invariant every done, sitting in sittings {
      sitting.session == placed[done].0 and sitting.span == placed[done].1
    }

    track = busy_until.find_where(end => end <= span.start) else busy_until.size
    if track == busy_until.size { busy_until.push(span.end) } else { busy_until[track] = span.end }
    scores = conference.scores(conference.sessions[session], span)
    sittings.push(Sitting { session, span, track, scores })
  }

  sittings
}

fn in_order_of_time(spans: [Span?]) -> List<(Size, Span)> {
  claim every entry in result { entry.0 < spans.size and spans[entry.0] == entry.1 }
  claim every session, span in spans {
    result.count(entry => entry.0 == session) == if span is none { 0 } else { 1 }
  }

  claim every later, entry in result {
    every earlier in 0..later { result[earlier].1.start <= entry.1.start }
  }

  var placed = List<(Size, Span)>()
  for session, proposed in spans {
    if proposed is some(span) { placed.push((session, span)) }
  }

  placed.sort_by_int(((_, span)) => span.start)
  placed
}

spec fn are_lawful(conference: Conference, sittings: [Sitting]) -> Bool {
  every later, sitting in sittings {
    is_allowed(conference, sitting)
      and every earlier in 0..later { are_compatible(conference, sittings[earlier], sitting) }
  }
}

fn check_rules(conference: Conference, sittings: [Sitting]) {
  claim if succeeds { are_lawful(conference, sittings) }

  for later, sitting in sittings {
    check_sitting(conference, sitting)
    for earlier in 0..later { check_together(conference, sittings[earlier], sitting) }
  }
}

// No session starts until each of its leaders that's held has ended.
spec fn are_in_running_order(conference: Conference, sittings: [Sitting]) -> Bool {
  every later in sittings {
    conference.sessions.get(later.session) is some(session) and every earlier in sittings {
      if session.leaders.has(earlier.session) { earlier.span.end <= later.span.start }
    }
  }
}

fn check_order(conference: Conference, spans: [Span?]) {
  claim succeeds == every index, session in conference.sessions {
    every leader in session.leaders {
      if timetable.time_of(spans, index) is some(span)
          and timetable.time_of(spans, leader) is some(earlier) {
        earlier.end <= span.start
      }
    }
  }

  for index, session in conference.sessions {
    span = spans[index] else continue
    for leader in session.leaders {
      if spans[leader] is some(earlier) and earlier.end > span.start {
        fail Breach.out_of_order(leader, index)
      }
    }
  }
}

// The session has its full length in a slot and a track, starts at any time that was announced, and
// its speakers allow every minute.
spec fn is_allowed(conference: Conference, sitting: Sitting) -> Bool {
  conference.sessions.get(sitting.session) is some(session)
    and sitting.span.minutes() == session.minutes
    and conference.slots.any(slot => slot.offers(sitting.span))
    and (if session.announced is some(start) { sitting.span.start == start })
    and sitting.track < conference.tracks
    and every id in session.speakers {
      conference.speakers.get(id) is some(speaker) and speaker.allows_session(sitting.span)
    }
}

fn check_sitting(conference: Conference, sitting: Sitting) {
  claim succeeds == is_allowed(conference, sitting)

  session = conference.sessions[sitting.session]
  if sitting.span.minutes() != session.minutes
      or not conference.slots.any(slot => slot.offers(sitting.span)) {
    fail Breach.not_offered(sitting.session)
  }

  if not session.is_on_time(sitting.span) { fail Breach.not_as_announced(sitting.session) }
  if sitting.track >= conference.tracks { fail Breach.no_free_track(sitting.session) }
  for id in session.speakers {
    if not conference.speakers[id].can_present(sitting.span) {
      fail Breach.forbidden_hours(sitting.session, id)
    }
  }
}

// The two don't overlap if they share a track or either is a plenary, and anyone who speaks in both
// keeps their rest.
spec fn are_compatible(conference: Conference, first: Sitting, second: Sitting) -> Bool {
  conference.sessions.get(first.session) is some(one)
    and conference.sessions.get(second.session) is some(other)
    and (first.track != second.track or first.span.end <= second.span.start)
    and (not (one.alone or other.alone) or first.span.end <= second.span.start)
    and every id in one.speakers {
      if other.speakers.has(id) {
        conference.speakers.get(id) is some(speaker)
          and speaker.rests_between(first.span, second.span)
      }
    }
}

fn check_together(conference: Conference, first: Sitting, second: Sitting) {
  proved require is_allowed(conference, first) and is_allowed(conference, second)
  claim succeeds == are_compatible(conference, first, second)

  if first.track == second.track and first.span.end > second.span.start {
    panic("a track is only given out once it's free")
  }

  if first.span.end > second.span.start {
    if conference.sessions[first.session].alone {
      fail Breach.not_alone(first.session, second.session)
    }

    if conference.sessions[second.session].alone {
      fail Breach.not_alone(second.session, first.session)
    }
  }

  for id in conference.sessions[first.session].speakers {
    if conference.sessions[second.session].speakers.has(id)
        and not conference.speakers[id].can_present_both(first.span, second.span) {
      fail Breach.overlap_or_short_rest(first.session, second.session, id)
    }
  }
}

// What the rules mean for any two of a program's sittings, in the brief's own words. The chain may
// run through sessions that are left out.
pub proof fn nothing_is_out_of_place(
  given: Brief,
  meeting: Conference,
  program: Program,
  one: Size,
  other: Size,
  chain: [Size],
) {
  require meeting.matches(given), program.keeps_the_rules(meeting)
  require one < program.sittings.size, other < program.sittings.size, one != other

  spec first = program.sittings[one]
  spec second = program.sittings[other]
  spec positions = (given.sessions[first.session].position, given.sessions[second.session].position)

  claim if meeting.has_chain(chain)
      and chain[0] == first.session
      and chain[chain.size - 1] == second.session {
    first.span.end <= second.span.start
  }

  claim if positions.0 == :first and positions.1 != :first { first.span.end <= second.span.start }
  claim if positions.0 != :last and positions.1 == :last { first.span.end <= second.span.start }
  claim if given.sessions[first.session].alone {
    every minute in first.span.start..first.span.end {
      not (second.span.start <= minute < second.span.end)
    }
  }

  if meeting.has_chain(chain) { conference.leads_along(meeting, given, chain) }
}
