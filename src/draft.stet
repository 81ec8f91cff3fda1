// A program that's being worked on, with running totals that make it quick to try a move.
import ./clocks { Span }
import ./conference { Conference }
import ./fairness { Profile }

// A time that a slot offers a session, and that all of its speakers' hours allow.
pub data Choice { span: Span, scores: List<Int>, ticks: Ticks }

// A tick is a minute at which some session could start. Sessions overlap most at the start of one
// of them, so tracks only have to be counted there. These are the positions of a span's ticks.
pub data Ticks { from: Size, to: Size }

pub type Draft {
  pub readonly conference: read Conference,
  pub readonly choices: List<List<Choice>>,  // Each session's are in order of time.
  pub readonly chosen: List<Size?>,          // Which of its choices each session has.
  pub readonly burdens: List<Int>,
  sessions_of: List<List<Size>>,  // The sessions that each speaker is in.
  ticks: List<Int>,
  running: List<Int>,  // How many sessions are on at each tick.
}

// Returns a draft in which nothing is placed.
pub fn Draft.new(conference: Conference) -> Draft {
  lengths = Set.of(conference.sessions.map(session => session.minutes)).keys()
  var ticks =
    lengths.flat_map(minutes => conference.candidates(minutes).map(span => Int(span.start)))
  ticks.sort()
  ticks.dedup()

  var choices = List<List<Choice>>()
  var sessions_of = List.filled(conference.speakers.size, List<Size>())
  for index, session in conference.sessions {
    for speaker in session.speakers { sessions_of[speaker].push(index) }
    allowed = conference.candidates(session.minutes)
      .filter(span => session.speakers.all(id => conference.speakers[id].can_present(span)))
    choices.push(allowed.map(span => Choice {
      span,
      scores: conference.scores(session, span),
      ticks: ticks_in(ticks, span),
    }))
  }

  chosen = List<Size?>.filled(conference.sessions.size, none)
  burdens = List.filled(conference.regions.size, 0)
  running = List.filled(ticks.size, 0)
  Draft { conference, choices, chosen, burdens, sessions_of, ticks, running }
}

fn ticks_in(ticks: [Int], span: Span) -> Ticks {
  Ticks {
    from: ticks.partition_point(tick => tick < span.start),
    to: ticks.partition_point(tick => tick < span.end),
  }
}

// Returns the sessions that have any choice of time, starting with those that have fewest.
pub fn Draft.hardest_first(self) -> List<Size> {
  sessions = List.filled_by(@choices.size, session => Size(session))
  possible = sessions.filter(session => not @choices[session].is_empty())
  possible.sorted_by(session => @choices[session].size)
}

pub fn Draft.span(self, session: Size) -> Span? { @choices[session][try @chosen[session]].span }

pub fn Draft.spans(self) -> List<Span?> { List.filled_by(@chosen.size, session => @span(session)) }

pub fn Draft.place(edit self, session: Size, choice: Size) {
  require @chosen[session] is none

  @chosen[session] = choice
  @tally(session, choice, 1)
}

// Takes a session out of the program, if it's in it.
pub fn Draft.lift(edit self, session: Size) {
  if @chosen[session].take() is some(choice) { @tally(session, choice, -1) }
}

fn Draft.tally(edit self, session: Size, index: Size, sign: Int) {
  choice = @choices[session][index]
  for region, score in choice.scores { @burdens[region] += sign * score }
  for tick in choice.ticks.from..choice.ticks.to { @running[tick] += sign }
}

fn Draft.has_room(self, ticks: Ticks) -> Bool {
  @running[ticks.from..ticks.to].all(count => count < @conference.tracks)
}

pub fn Draft.has_free_track(self, span: Span) -> Bool { @has_room(ticks_in(@ticks, span)) }

// Says whether a placed session keeps its speaker from this span, by an overlap or a short rest.
fn Draft.is_in_the_way(self, session: Size, speaker: Size, span: Span) -> Bool {
  @span(session) is some(taken) and not @conference.speakers[speaker].can_present_both(taken, span)
}

pub fn Draft.is_busy(self, speaker: Size, span: Span) -> Bool {
  @sessions_of[speaker].any(session => @is_in_the_way(session, speaker, span))
}

// Says whether a session that isn't placed could take this choice.
pub fn Draft.fits(self, session: Size, choice: Choice) -> Bool {
  @has_room(choice.ticks)
    and not @conference.sessions[session].speakers.any(speaker => @is_busy(speaker, choice.span))
}

// Returns some of the sessions that keep an unplaced one from a choice, or none if it fits.
pub fn Draft.obstacles(self, session: Size, index: Size) -> List<Size> {
  choice = @choices[session][index]
  var found = @conference.sessions[session].speakers.flat_map(speaker => {
    @sessions_of[speaker].filter(other => @is_in_the_way(other, speaker, choice.span))
  })

  if not found.is_empty() { return found }

  full = @running[choice.ticks.from..choice.ticks.to].find(@conference.tracks) else return found
  minute = @ticks[choice.ticks.from + full]
  for other in 0..@chosen.size {
    if @span(other) is some(span) and span.start <= minute < span.end { found.push(other) }
  }

  found
}

// Returns how the burden would be shared if these scores were added.
pub fn Draft.profile_with(self, scores: [Int]) -> Profile {
  Profile.of(@conference.regions, @burdens, scores)
}

// Returns the fairest choice that fits a session that isn't placed. A tie goes to the earliest.
pub fn Draft.fairest_fit(self, session: Size) -> Size? {
  var best: (Size, Profile)? = none
  for index, choice in @choices[session] {
    if not @fits(session, choice) { continue }
    profile = @profile_with(choice.scores)
    if best is some((_, to_beat)) and not profile.is_fairer(to_beat) { continue }
    best = (index, profile)
  }

  (try best).0
}

// How good a draft is.
pub data Standing { placed: List<Bool>, profile: Profile }

// More sessions are better, then ones that are listed earlier, and then a fairer burden. Fairness
// comes last, or it would favor dropping the sessions with the largest audiences.
pub fn Standing.is_better(self, other: Standing) -> Bool {
  claim if @count() != other.count() { result == (@count() > other.count()) }
  claim if @count() == other.count() {
    every first in 0..min(@placed.size, other.placed.size) {
      if @placed[..first] == other.placed[..first] and @placed[first] != other.placed[first] {
        result == @placed[first]
      }
    }
  }

  claim if @placed == other.placed { result == @profile.outranks(other.profile) }

  if @placed == other.placed { return @profile.is_fairer(other.profile) }
  if @count() == other.count() { @placed > other.placed } else { @count() > other.count() }
}

pub fn Standing.count(self) -> Int { @placed.count(is_placed => is_placed) }

// A draft's state, to compare with later and perhaps to go back to.
pub type Snapshot { chosen: List<Size?>, pub readonly standing: Standing }

pub fn Draft.snapshot(self) -> Snapshot {
  placed = @chosen.map(choice => choice is not none)
  profile = @profile_with(List.filled(@burdens.size, 0))
  Snapshot { chosen: @chosen, standing: Standing { placed, profile } }
}

pub fn Draft.restore(edit self, snapshot: Snapshot) {
  for session, wanted in snapshot.chosen {
    if @chosen[session] == wanted { continue }
    @lift(session)
    if wanted is some(choice) { @place(session, choice) }
  }
}
