// Why a session isn't in the program, and who makes it impossible.
part proofs/blockers

import ./clocks { Span }
import ./conference { Conference, Session }
import ./draft { Draft }
import ./timetable
import ./windows

// Speakers who have no time in common, though they would without any one of them.
pub type Group = List<Size>

// Of the sessions that are held, `after` is the one that a session must follow and that ends last,
// and `before` is the one that it must precede and that starts first.
pub data Between { after: Size?, before: Size? }

// For a session that has been announced, the only time that counts is that one.
pub type Reason =
  | too_long                    // No slot is long enough.
  | not_offered                 // No slot offers it the time that was announced.
  | speaker_hours(List<Group>)  // These speakers' hours rule out every time, whatever else is on.
  | no_free_track               // No time has a free track, or for a plenary, all of them free.
  | running_order(Between)      // No time that has a free track keeps its order.
  | speakers_busy(List<Group>)  // These speakers can't make any free time that keeps its order.

pub fn Reason.groups(self) -> List<Group> {
  match self {
    :speaker_hours(groups) | :speakers_busy(groups) => groups
    :too_long | :not_offered | :no_free_track | :running_order(_) => []
  }
}

// The reason is the truth about this session, in the program that `spans` gives.
pub spec fn Reason.is_true(self, conference: Conference, spans: [Span?], session: Session) -> Bool {
  is_short_enough = any span: Span { conference.offers(session.minutes, span) }
  is_offered = any span: Span { timetable.is_offered(conference, session, span) }
  is_possible = any span: Span { timetable.is_possible(conference, session, span) }
  has_track = any span: Span {
    timetable.is_offered(conference, session, span)
      and timetable.has_free_track(conference, spans, session, span)
  }

  has_room = can_meet(conference, spans, session, [])
  match self {
    :too_long => not is_short_enough
    :not_offered => is_short_enough and not is_offered
    :speaker_hours(groups) => is_offered and are_to_blame(groups, conference, [], session)
    :no_free_track => is_possible and not has_track
    :running_order(between) => is_possible
      and has_track
      and not has_room
      and timetable.ends_last(spans, session.leaders, between.after)
      and timetable.starts_first(spans, session.followers, between.before)
    :speakers_busy(groups) =>
      is_possible and has_room and are_to_blame(groups, conference, spans, session)
  }
}

// The session's speakers, in its order, any one of whom would clear the reason by stepping down.
pub spec fn Reason.cleared_without(
  self,
  conference: Conference,
  spans: [Span?],
  session: Session,
) -> [Size] {
  match self {
    :speaker_hours(_) => could_meet_without(conference, [], session)
    :speakers_busy(_) => could_meet_without(conference, spans, session)
    :too_long | :not_offered | :no_free_track | :running_order(_) => []
  }
}

spec fn could_meet_without(conference: Conference, spans: [Span?], session: Session) -> [Size] {
  session.speakers.filter(id => {
    can_meet(conference, spans, session, session.speakers.filter(other => other != id))
  })
}

// Each group is of the session's own speakers, and can't meet, though it could without any one of
// them. Nobody is named twice, and those who aren't named can meet.
spec fn are_to_blame(
  groups: [Group],
  conference: Conference,
  spans: [Span?],
  session: Session,
) -> Bool {
  groups.size > 0
    and are_separate_parts(groups, session.speakers)
    and every group in groups { is_to_blame(group, conference, spans, session) }
    and can_meet(
      conference,
      spans,
      session,
      session.speakers.filter(id => not is_named(id, groups)),
    )
}

spec fn is_to_blame(
  group: [Size],
  conference: Conference,
  spans: [Span?],
  session: Session,
) -> Bool {
  not can_meet(conference, spans, session, group) and every id in group {
    can_meet(conference, spans, session, group.filter(other => other != id))
  }
}

spec fn is_named(id: Int, groups: [Group]) -> Bool {
  any group in groups {
    any member in group { member == id }
  }
}

spec fn are_separate_parts(groups: [Group], speakers: [Size]) -> Bool {
  every later, group in groups {
    every id in group {
      speakers.has(id) and every earlier in 0..later { not groups[earlier].has(id) }
    }
  }
}

// There's a time with a free track, and in the running order, that all of these people can make.
spec fn can_meet(conference: Conference, spans: [Span?], session: Session, people: [Size]) -> Bool {
  any span: Span {
    is_vacant(conference, spans, session, span)
      and every id in people { can_come(conference, spans, id, span) }
  }
}

spec fn is_vacant(conference: Conference, spans: [Span?], session: Session, span: Span) -> Bool {
  timetable.is_offered(conference, session, span)
    and timetable.has_free_track(conference, spans, session, span)
    and timetable.keeps_its_order(spans, session, span)
}

spec fn can_come(conference: Conference, spans: [Span?], id: Int, span: Span) -> Bool {
  timetable.is_willing(conference, id, span) and timetable.is_rested(conference, spans, id, span)
}

// Explains a session that fits nowhere in the draft. Returns the reason, and each speaker whose
// stepping down would clear it.
pub fn explain(draft: Draft, index: Size) -> (Reason, List<Size>) {
  claim result.0.is_true(draft.conference, draft.spans, draft.conference.sessions[index])
  claim result.1
    == result.0.cleared_without(draft.conference, draft.spans, draft.conference.sessions[index])

  session = draft.conference.sessions[index]
  candidates = draft.conference.times_for(session)
  if candidates.is_empty() {
    if draft.conference.candidates(session.minutes).is_empty() { return (:too_long, []) }
    return (:not_offered, [])
  }

  unwilling = absent_by_hours(draft.conference, session, candidates)
  by_hours = blocking_groups(session.speakers, unwilling)
  proof groups_are_to_blame(by_hours, draft.conference, [], session, candidates, unwilling)
  proof lone_absentees_clear(draft.conference, [], session, candidates, unwilling)
  if not by_hours.is_empty() {
    return (:speaker_hours(by_hours), lone_absentees(session.speakers, unwilling))
  }

  free = candidates.filter(span => draft.has_free_track(index, span))
  if free.is_empty() { return (:no_free_track, []) }

  window = draft.window(index)
  vacant = free.filter(span => window.holds(span))
  proof windows.bounds_suffice(window, session, draft.spans)
  prove are_the_vacancies(vacant, draft.conference, draft.spans, session)
  prove timetable.is_offered(draft.conference, session, free[0])
    and timetable.has_free_track(draft.conference, draft.spans, session, free[0])
  if vacant.is_empty() {
    return (
      :running_order(Between { after: window.after?.session, before: window.before?.session }),
      [],
    )
  }

  unable = absent_from_draft(draft, session, vacant)
  busy = blocking_groups(session.speakers, unable)
  proof groups_are_to_blame(busy, draft.conference, draft.spans, session, vacant, unable)
  proof lone_absentees_clear(draft.conference, draft.spans, session, vacant, unable)
  if busy.is_empty() { panic("the search leaves out no session that fits") }
  (:speakers_busy(busy), lone_absentees(session.speakers, unable))
}

fn absent_by_hours(conference: Conference, session: Session, times: [Span]) -> List<List<Size>> {
  claim are_absences(result, conference, [], session, times)

  times.map(span => session.speakers.filter(id => not conference.speakers[id].can_present(span)))
}

fn absent_from_draft(draft: Draft, session: Session, times: [Span]) -> List<List<Size>> {
  claim are_absences(result, draft.conference, draft.spans, session, times)

  times.map(span => session.speakers.filter(id => {
    not draft.conference.speakers[id].can_present(span) or draft.is_busy(id, span)
  }))
}

// `absences` has a list for each time, of the speakers who can't make it.
fn blocks(group: [Size], absences: [List<Size>]) -> Bool {
  absences.all(absent => group.any(speaker => absent.has(speaker)))
}

// Returns each speaker for whom there's a time that nobody else would miss.
fn lone_absentees(speakers: [Size], absences: [List<Size>]) -> List<Size> {
  speakers.filter(speaker => absences.any(absent => absent.all(other => other == speaker)))
}

// Nobody is blamed for nothing: each member misses some time that all the others could make.
spec fn needs_everyone(group: [Size], absences: [List<Size>]) -> Bool {
  every speaker in group { is_needed(speaker, group, absences) }
}

spec fn is_needed(speaker: Int, group: [Size], absences: [List<Size>]) -> Bool {
  any absent in absences {
    every other in group { other == speaker or not absent.has(other) }
  }
}

spec fn are_blocking_groups(groups: [Group], speakers: [Size], absences: [List<Size>]) -> Bool {
  are_separate_parts(groups, speakers)
    and every group in groups {
      is_blocking(group, absences) and needs_everyone(group, absences)
    }
    // Nobody is overlooked: there's a time that only those who are named would miss.
    and any absent in absences {
      every speaker in speakers { not absent.has(speaker) or is_named(speaker, groups) }
    }
}

spec fn is_blocking(group: [Size], absences: [List<Size>]) -> Bool {
  every absent in absences {
    any speaker in group { absent.has(speaker) }
  }
}

// Takes out one group after another, until the remaining speakers have a time in common.
fn blocking_groups(speakers: [Size], absences: [List<Size>]) -> List<Group> {
  require not absences.is_empty()
  claim are_blocking_groups(result, speakers, absences)

  var groups = List<Group>(), remaining = copy speakers
  while blocks(remaining, absences) {
    invariant every speaker in speakers { remaining.has(speaker) or is_named(speaker, groups) }
    invariant every speaker in remaining { speakers.has(speaker) and not is_named(speaker, groups) }

    group = pare_down(remaining, absences)
    remaining.retain(speaker => not group.has(speaker))
    groups.push(group)
  }

  groups
}

// Lets off each speaker without whom the rest would still block every time.
fn pare_down(speakers: [Size], absences: [List<Size>]) -> Group {
  require blocks(speakers, absences)
  claim blocks(result, absences) and needs_everyone(result, absences)
  claim every member in result { speakers.has(member) }

  var group = copy speakers
  for index, speaker in reverse speakers {
    invariant every kept in group {
      speakers[..index].has(kept) or is_needed(kept, group, absences)
    }

    others = group.filter(other => other != speaker)
    if blocks(others, absences) { group = others }
  }

  group
}
