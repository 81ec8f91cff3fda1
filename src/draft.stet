// A program that's being worked on, with running totals that make it quick to find where a session
// fits. Other modules decide which sessions to move.
part proofs/draft

import ./brief { Positive }
import ./clocks { Span }
import ./conference { Conference, Session }
import ./fairness { Favorite }
import ./timetable
import ./windows { Window }

// A time that a slot offers a session, and that its `at` and all of its speakers' hours allow.
pub data Choice { span: Span, scores: List<Int>, ticks: Ticks }

// A tick is a minute at which some session could start. Sessions overlap most at the start of one
// of them, so tracks only have to be counted there. These are the positions of a span's ticks.
pub data Ticks { from: Size, to: Size }

pub type Draft {
  pub readonly conference: read Conference,
  pub readonly choices: List<List<Choice>>,  // Each session's are in order of time.
  pub readonly chosen: List<Size?>,          // Which of its choices each session has.
  pub readonly spans: List<Span?>,           // The time of that choice.
  pub readonly burdens: List<Int>,
  pub readonly announced: List<Size>,          // The sessions of that tier.
  pub readonly required: List<Size>,           // The same, so none of these is announced.
  pub readonly sessions_of: List<List<Size>>,  // The sessions that each speaker is in.
  ticks: List<Int>,
  taken: List<Int>,  // How many tracks are taken at each tick.
}
  // The tables that are made at the start say what the conference does.
  claim are_the_ticks(@conference, @ticks)
  claim are_the_choices(@conference, @ticks, @choices)
  claim are_the_speakers_sessions(@conference, @sessions_of)

  // No running total is ever out of date.
  claim @chosen.size == @choices.size and @spans.size == @choices.size
  claim every session, time in @spans { is_time_of(time, @choices[session], @chosen[session]) }
  claim @burdens.size == @conference.regions.size and @taken.size == @ticks.size
  claim every region, burden in @burdens { burden == timetable.burden(@conference, @spans, region) }
  claim every at, count in @taken { count == timetable.taken_at(@conference, @spans, @ticks[at]) }

// Returns a draft in which nothing is placed.
pub fn Draft.new(conference: Conference) -> Draft {
  claim identical(result.conference, conference)

  ticks = ticks_of(conference)
  Draft {
    conference,
    choices: conference.sessions.map(session => choices_for(conference, ticks, session)),
    chosen: List<Size?>.filled(conference.sessions.size, none),
    spans: List<Span?>.filled(conference.sessions.size, none),
    burdens: List.filled(conference.regions.size, 0),
    announced: conference.sessions_in(:announced),
    required: conference.sessions_in(:required),
    sessions_of: sessions_by_speaker(conference),
    taken: List.filled(ticks.size, 0),
    ticks,
  }
}

fn ticks_of(conference: Conference) -> List<Int> {
  claim are_the_ticks(conference, result)

  var lengths = List<Positive>(), ticks = List<Int>()
  for index, session in conference.sessions {
    invariant every done in conference.sessions[..index] { lengths.has(done.minutes) }
    invariant every minutes in lengths { has_every_start(conference, minutes, ticks) }

    if lengths.has(session.minutes) { continue }
    lengths.push(session.minutes)
    ticks += conference.candidates(session.minutes).map(span => Int(span.start))
  }

  ticks.sort()
  ticks.dedup()
  ticks
}

fn choices_for(conference: Conference, ticks: [Int], session: Session) -> List<Choice> {
  proved require are_ascending(ticks)
  claim are_choices_for(conference, ticks, session, result)

  allowed = conference.times_for(session)
    .filter(span => session.speakers.all(id => conference.speakers[id].can_present(span)))
  allowed.map(span => Choice {
    span,
    scores: conference.scores(session, span),
    ticks: ticks_in(ticks, span),
  })
}

fn sessions_by_speaker(conference: Conference) -> List<List<Size>> {
  claim are_the_speakers_sessions(conference, result)

  var sessions_of = List.filled(conference.speakers.size, List<Size>())
  for index, session in conference.sessions {
    for at, speaker in session.speakers {
      invariant every id, listed in sessions_of {
        every other: Size {
          listed.has(other)
            == (other < index and timetable.speaks_in(conference, id, other)
              or other == index and session.speakers[..at].has(id))
        }
      }

      sessions_of[speaker].push(index)
    }
  }

  sessions_of
}

fn ticks_in(ticks: [Int], span: Span) -> Ticks {
  proved require are_ascending(ticks)
  claim result.are_those_in(span, ticks)

  Ticks {
    from: ticks.partition_point(tick => tick < span.start),
    to: ticks.partition_point(tick => tick < span.end),
  }
}

// Returns the sessions that have any choice of time, starting with those that have fewest.
pub fn Draft.hardest_first(self) -> List<Size> {
  claim every session, own in @choices { own.is_empty() or result.has(session) }

  possible = @conference.every_session().filter(session => not @choices[session].is_empty())
  possible.sorted_by(session => @choices[session].size)
}

pub fn Draft.place(edit self, session: Size, index: Size) {
  require @chosen[session] is none
  claim @chosen == (old @chosen).with_item_at(session, index)
  claim @spans == (old @spans).with_item_at(session, @choices[session][index].span)

  choice = @choices[session][index]
  proof timetable.burden_after_move(@conference, @spans, session, choice.span)
  @chosen[session] = index
  @spans[session] = choice.span
  tally(
    edit @burdens,
    edit @taken,
    choice,
    1,
    @conference.tracks_for(@conference.sessions[session]),
  )
}

// Takes a session out of the program, if it's in it.
pub fn Draft.lift(edit self, session: Size) {
  claim @chosen == (old @chosen).with_item_at(session, none)
  claim @spans == (old @spans).with_item_at(session, none)

  index = @chosen[session] else return
  proof timetable.burden_after_move(@conference, @spans, session, none)
  @chosen[session] = none
  @spans[session] = none
  tally(
    edit @burdens,
    edit @taken,
    @choices[session][index],
    -1,
    @conference.tracks_for(@conference.sessions[session]),
  )
}

fn tally(edit burdens: [Int], edit taken: [Int], choice: Choice, sign: Int, tracks: Int) {
  claim every region, score in choice.scores {
    burdens[region] == (old burdens)[region] + sign * score
  }

  claim every tick, count in taken {
    count
      == (old taken)[tick]
        + if choice.ticks.from <= tick < choice.ticks.to { sign * tracks } else { 0 }
  }

  for region, score in choice.scores { burdens[region] += sign * score }
  for tick in choice.ticks.from..choice.ticks.to { taken[tick] += sign * tracks }
}

// Returns how many tracks others may take while this session is on.
fn Draft.spare_tracks(self, session: Size) -> Int {
  @conference.tracks - @conference.tracks_for(@conference.sessions[session])
}

fn Draft.has_room(self, session: Size, ticks: Ticks) -> Bool {
  claim result == every at in ticks.from..ticks.to { @taken[at] <= @spare_tracks(session) }

  spare = @spare_tracks(session)
  @taken[ticks.from..ticks.to].all(count => count <= spare)
}

pub fn Draft.has_free_track(self, session: Size, span: Span) -> Bool {
  claim if @conference.offers(@conference.sessions[session].minutes, span) {
    result == timetable.has_free_track(@conference, @spans, @conference.sessions[session], span)
  }

  ticks = ticks_in(@ticks, span)
  proof ticks_suffice(self, session, ticks, span)
  @has_room(session, ticks)
}

// Says whether a placed session keeps its speaker from this span, by an overlap or a short rest.
fn Draft.is_in_the_way(self, session: Size, speaker: Size, span: Span) -> Bool {
  @spans[session] is some(taken) and not @conference.speakers[speaker].can_present_both(taken, span)
}

pub fn Draft.is_busy(self, speaker: Size, span: Span) -> Bool {
  claim if timetable.is_willing(@conference, speaker, span) {
    result == not timetable.is_rested(@conference, @spans, speaker, span)
  }

  proof placed_sessions_are_possible(self)
  @sessions_of[speaker].any(session => @is_in_the_way(session, speaker, span))
}

// This looks at all of the session's leaders and followers, so ask once for many choices.
pub fn Draft.window(self, session: Size) -> Window {
  claim result.is_that_of(@conference.sessions[session], @spans)

  Window.of(@conference.sessions[session], @spans)
}

// Says whether a session that isn't placed, and has this window, could take this choice.
pub fn Draft.fits(self, session: Size, window: Window, choice: Choice) -> Bool {
  claim if @has_window(session, window) and @choices[session].has(choice) {
    result == timetable.is_open(@conference, @spans, @conference.sessions[session], choice.span)
  }

  proof ticks_suffice(self, session, choice.ticks, choice.span)
  window.holds(choice.span) and @fits_ignoring_order(session, choice)
}

// Says whether the tracks and its speakers would let a session that isn't placed take this choice.
// It's inline because it's in the search's hottest loop, where a call can cost a quarter more.
pub inline fn Draft.fits_ignoring_order(self, session: Size, choice: Choice) -> Bool {
  @has_room(session, choice.ticks)
    and not @conference.sessions[session].speakers.any(speaker => @is_busy(speaker, choice.span))
}

// Returns some of the sessions that keep an unplaced one from a choice, or none if it fits.
pub fn Draft.obstacles(self, session: Size, window: Window, index: Size) -> List<Size> {
  // Any session that's alone in the way is among them.
  claim every other in 0..@spans.size {
    if @has_window(session, window) and @is_open_without(other, session, index) {
      @is_open(session, index) or result.has(other)
    }
  }

  choice = @choices[session][index]
  if @fits(session, window, choice) { return [] }
  if window.crossed_by(choice.span) is some(bound) { return [bound.session] }

  var found = @conference.sessions[session].speakers.flat_map(speaker => {
    @sessions_of[speaker].filter(other => @is_in_the_way(other, speaker, choice.span))
  })

  prove every blocker in found {
    any speaker in @conference.sessions[session].speakers {
      @sessions_of[speaker].has(blocker) and @is_in_the_way(blocker, speaker, choice.span)
    }
  }

  prove every blocker in found {
    every other in 0..@spans.size {
      other == blocker or not @is_open_without(other, session, index)
    }
  } by {
    only_its_going_frees_a_speaker(self, blocker, session, index)
  }

  if not found.is_empty() { return found }

  counts = @taken[choice.ticks.from..choice.ticks.to]
  full =
    counts.find_where(count => count > @spare_tracks(session)) else panic("the tracks are full")
  minute = @ticks[choice.ticks.from + full]
  for other in 0..@chosen.size {
    invariant every done in 0..other {
      if @spans[done] is some(span) and span.start <= minute < span.end { found.has(done) }
    }

    if @spans[other] is some(span) and span.start <= minute < span.end { found.push(other) }
  }

  proof only_a_running_session_frees_a_track(
    @conference,
    @spans,
    @conference.sessions[session],
    choice.span,
    minute,
  )
  found
}

// Returns the earliest choice that fits a session that isn't placed.
pub fn Draft.earliest_fit(self, session: Size) -> Size? {
  window = @window(session)
  @choices[session].find_where(choice => @fits(session, window, choice))
}

pub fn Draft.latest_fit(self, session: Size) -> Size? {
  window = @window(session)
  @choices[session].find_last_where(choice => @fits(session, window, choice))
}

// Returns the fairest choice that fits a session that isn't placed. A tie goes to the earliest.
pub fn Draft.fairest_fit(self, session: Size) -> Size? {
  claim if result is some(index) { index < @choices[session].size }
  claim if @spans[session] is none {
    timetable.is_best_time(@conference, @spans, session, @time_of(session, result))
  }

  window = @window(session)
  regions = @conference.regions
  var best: (Size, Favorite)? = none
  for index, choice in @choices[session] {
    invariant if best is some((at, favorite)) {
      at < index
        and favorite.totals == @burdens_with(session, at)
        and favorite.adds_to(regions, @burdens)
    }

    // The best so far is preferred to every open choice that has been tried.
    invariant every tried in 0..index {
      if @is_open(session, tried) { best is some((at, _)) and @prefers(session, at, tried) }
    }

    if not @fits(session, window, choice) { continue }
    if edit best is some((at, favorite)) {
      is_beaten = favorite.loses_to(regions, @burdens, choice.scores)
      proof compare_choices(self, session, at, index, is_beaten)
      if not is_beaten { continue }
    }

    best = (index, Favorite.of(regions, @burdens, choice.scores))
  }

  found = best.map(((index, _)) => index)
  proof best_choice_is_best_time(self, session, found)
  found
}

// Gives a session its fairest free time, and returns true if that changed anything.
pub fn Draft.refit(edit self, session: Size) -> Bool {
  claim if not result {
    @spans == old @spans and timetable.is_settled(@conference, @spans, session)
  }

  before = @chosen[session]
  @lift(session)
  if @fairest_fit(session) is some(choice) { @place(session, choice) }
  @chosen[session] != before
}

// Gives every session the choice that it has in `chosen`.
pub fn Draft.restore(edit self, chosen: [Size?]) {
  // All are lifted first, since two plenaries at once could take more tracks than an Int can count.
  var moved = List<Size>()
  for session, wanted in chosen {
    if @chosen[session] == wanted { continue }
    @lift(session)
    moved.push(session)
  }

  for session in moved {
    if chosen[session] is some(choice) { @place(session, choice) }
  }
}
