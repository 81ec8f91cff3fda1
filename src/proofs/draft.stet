// What a draft's tables hold, and why counting tracks at the ticks is enough.
part of draft

spec fn are_ascending(ticks: [Int]) -> Bool {
  every later, tick in ticks {
    every earlier in 0..later { ticks[earlier] < tick }
  }
}

spec fn has_every_start(conference: Conference, minutes: Int, ticks: [Int]) -> Bool {
  every span: Span {
    if conference.offers(minutes, span) { ticks.has(span.start) }
  }
}

spec fn are_the_ticks(conference: Conference, ticks: [Int]) -> Bool {
  are_ascending(ticks)
    and every session in conference.sessions { has_every_start(conference, session.minutes, ticks) }
}

spec fn Ticks.are_those_in(self, span: Span, ticks: [Int]) -> Bool {
  @from <= @to <= ticks.size
    and every at, tick in ticks { (@from <= at < @to) == (span.start <= tick < span.end) }
}

spec fn are_the_choices(conference: Conference, ticks: [Int], choices: [List<Choice>]) -> Bool {
  choices.size == conference.sessions.size and every index, own in choices {
    are_choices_for(conference, ticks, conference.sessions[index], own)
  }
}

// There's a choice for each possible time and no other, in order.
spec fn are_choices_for(
  conference: Conference,
  ticks: [Int],
  session: Session,
  choices: [Choice],
) -> Bool {
  every choice in choices { is_choice_for(conference, ticks, session, choice) }
    and every span: Span {
      if timetable.is_possible(conference, session, span) {
        any choice in choices { choice.span == span }
      }
    }
    and every later, choice in choices {
      every earlier in 0..later { choices[earlier].span.start < choice.span.start }
    }
}

spec fn is_choice_for(
  conference: Conference,
  ticks: [Int],
  session: Session,
  choice: Choice,
) -> Bool {
  timetable.is_possible(conference, session, choice.span)
    and choice.ticks.are_those_in(choice.span, ticks)
    and choice.scores.size == conference.regions.size
    and every region, score in choice.scores {
      score >= 0 and score == conference.owed(session.audience, choice.span, region)
    }
}

spec fn are_the_speakers_sessions(conference: Conference, sessions_of: [List<Size>]) -> Bool {
  sessions_of.size == conference.speakers.size and every id, listed in sessions_of {
    every index: Size {
      listed.has(index) == timetable.speaks_in(conference, id, index)
    }
  }
}

spec fn is_time_of(time: Span?, choices: [Choice], chosen: Size?) -> Bool {
  index = chosen else return time is none
  index < choices.size and time == choices[index].span
}

proof fn placed_sessions_are_possible(draft: Draft) {
  claim every index, time in draft.spans {
    if time is some(span) {
      timetable.is_possible(draft.conference, draft.conference.sessions[index], span)
    }
  }
}

// Whatever is on in a minute was already on at the last tick, so no minute is busier than a tick.
proof fn ticks_suffice(draft: Draft, index: Int, ticks: Ticks, span: Span) {
  claim if draft.conference.sessions.get(index) is some(session)
      and ticks.are_those_in(span, draft.ticks)
      and draft.ticks.has(span.start) {
    timetable.has_free_track(draft.conference, draft.spans, session, span)
      == every at in ticks.from..ticks.to {
        draft.taken[at] + timetable.tracks_needed(draft.conference, session)
          <= draft.conference.tracks
      }
  }

  if draft.conference.sessions.get(index) is some(session)
      and ticks.are_those_in(span, draft.ticks)
      and draft.ticks.has(span.start) {
    spare = draft.conference.tracks - timetable.tracks_needed(draft.conference, session)
    if every at in ticks.from..ticks.to { draft.taken[at] <= spare } {
      prove every minute in span.start..span.end {
        timetable.taken_at(draft.conference, draft.spans, minute) <= spare
      } by {
        no_busier_than_last_tick(draft, span.start, minute)
      }
    }
  }
}

proof fn no_busier_than_last_tick(draft: Draft, first: Int, minute: Int) {
  require draft.ticks.has(first), first <= minute
  decreases minute - first
  claim any at, tick in draft.ticks {
    first <= tick <= minute
      and timetable.taken_at(draft.conference, draft.spans, minute) <= draft.taken[at]
  }

  if not draft.ticks.has(minute) { no_busier_than_last_tick(draft, first, minute - 1) }
}

proof fn only_a_running_session_frees_a_track(
  conference: Conference,
  spans: [Span?],
  session: Session,
  wanted: Span,
  minute: Int,
) {
  require wanted.start <= minute < wanted.end
  require timetable.taken_at(conference, spans, minute)
      + timetable.tracks_needed(conference, session)
    > conference.tracks
  claim every other, time in spans {
    if timetable.has_free_track(conference, spans.with_item_at(other, none), session, wanted) {
      time is some(span) and span.start <= minute < span.end
    }
  }
}

proof fn only_its_going_frees_a_speaker(draft: Draft, blocker: Size, session: Size, index: Size) {
  require draft.has_choice(session, index)
  require any speaker in draft.conference.sessions[session].speakers {
    draft.sessions_of[speaker].has(blocker)
      and draft.is_in_the_way(blocker, speaker, draft.choices[session][index].span)
  }

  claim every other in 0..draft.spans.size {
    other == blocker or not draft.is_open_without(other, session, index)
  }

  placed_sessions_are_possible(draft)
}

spec fn Draft.has_choice(self, session: Int, index: Int) -> Bool {
  0 <= session < @choices.size and 0 <= index < @choices[session].size
}

spec fn Draft.has_window(self, session: Int, window: Window) -> Bool {
  @conference.sessions.get(session) is some(wanted) and window.is_that_of(wanted, @spans)
}

spec fn Draft.time_of(self, session: Int, chosen: Size?) -> Span? {
  if chosen is some(index) and @has_choice(session, index) {
    @choices[session][index].span
  } else {
    none
  }
}

spec fn Draft.is_open(self, session: Int, index: Int) -> Bool {
  @has_choice(session, index)
    and timetable.is_open(
      @conference,
      @spans,
      @conference.sessions[session],
      @choices[session][index].span,
    )
}

pub spec fn Draft.is_open_without(self, other: Int, session: Int, index: Int) -> Bool {
  @has_choice(session, index)
    and 0 <= other < @spans.size
    and timetable.is_open(
      @conference,
      @spans.with_item_at(other, none),
      @conference.sessions[session],
      @choices[session][index].span,
    )
}

spec fn Draft.burdens_with(self, session: Int, index: Int) -> [Int] {
  require @has_choice(session, index)

  fairness.plus(@burdens, @choices[session][index].scores)
}

spec fn Draft.is_fairer(self, session: Int, index: Int, other: Int) -> Bool {
  @has_choice(session, index)
    and @has_choice(session, other)
    and fairness.shares_better(
      @conference.regions,
      @burdens_with(session, index),
      @burdens_with(session, other),
    )
}

spec fn Draft.prefers(self, session: Int, index: Int, other: Int) -> Bool {
  @has_choice(session, index)
    and @has_choice(session, other)
    and (@is_fairer(session, index, other)
      or index <= other
        and fairness.shares_alike(
          @conference.regions,
          @burdens_with(session, index),
          @burdens_with(session, other),
        ))
}

// The later choice takes over from the best so far only if it's fairer, and then it beats all that
// the best had seen off.
proof fn compare_choices(draft: Draft, session: Int, best: Int, later: Int, is_beaten: Bool) {
  require draft.has_choice(session, best), draft.has_choice(session, later), best < later
  require fairness.is_verdict(
    is_beaten,
    draft.conference.regions,
    draft.burdens_with(session, later),
    draft.burdens_with(session, best),
  )
  claim is_beaten or draft.prefers(session, best, later)
  claim every tried in 0..later {
    if is_beaten and draft.prefers(session, best, tried) { draft.prefers(session, later, tried) }
  }

  regions = draft.conference.regions
  (held, offered) = (draft.burdens_with(session, best), draft.burdens_with(session, later))
  prove every tried in 0..later {
    if is_beaten and draft.is_fairer(session, best, tried) {
      draft.is_fairer(session, later, tried)
    }
  } by {
    fairness.fairer_is_transitive(regions, offered, held, draft.burdens_with(session, tried))
  }
}

proof fn best_choice_is_best_time(draft: Draft, session: Int, best: Size?) {
  require 0 <= session < draft.choices.size
  require if best is some(index) { draft.has_choice(session, index) }
  require every tried in 0..draft.choices[session].size {
    if draft.is_open(session, tried) {
      best is some(index) and draft.prefers(session, index, tried)
    }
  }

  claim if draft.spans[session] is none {
    timetable.is_best_time(draft.conference, draft.spans, session, draft.time_of(session, best))
  }

  if draft.spans[session] is none {
    prove every index, choice in draft.choices[session] {
      draft.burdens_with(session, index)
        == timetable.burdens_with(draft.conference, draft.spans, session, choice.span)
    } by {
      timetable.burden_after_move(draft.conference, draft.spans, session, choice.span)
    }
  }
}
