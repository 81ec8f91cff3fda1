// A brief that has been checked, with its names replaced by positions in lists.
part matching, running_order, tiers

import ./brief { Brief, Position, Positive }
import ./clocks { Change, Minute, OffsetTable, Span }
import ./places { Place, Points }
import ./speakers { Speaker }

pub data Region { name: Text, members: Positive, past_burden: Points }
pub data Attendance { place: Size, people: Positive }

pub data Session {
  title: Text,
  minutes: Positive,
  speakers: List<Size>,
  audience: List<Attendance>,
  after: List<Size>,
  position: Position?,
  alone: Bool,
  required: Bool,      // For callers, it's true of an announced one too. The search asks `tier_of`.
  announced: Minute?,  // The brief's `at`, which is the only start that it may have.

  // Every session that this one has to follow, and every one that has to follow it, whether by
  // position or by any chain of `after`.
  leaders: List<Size> = [],
  followers: List<Size> = [],
}

// A session leans further toward the start of the meeting than any of its followers does.
pub fn Session.lean(self) -> Int { @followers.size - @leaders.size }

// How many sessions it has to keep its order with.
pub fn Session.ties(self) -> Int { @leaders.size + @followers.size }

// The span starts at the session's announced time, if it has one.
pub fn Session.is_on_time(self, span: Span) -> Bool {
  @announced is none or @announced == span.start
}

pub data Slot { span: Span, every: Positive }

// Each list is in the brief's order.
pub type Conference {
  pub readonly regions: List<Region>,
  pub readonly places: List<Place>,
  pub readonly speakers: List<Speaker>,
  pub readonly sessions: List<Session>,
  pub readonly slots: List<Slot>,
  pub readonly tracks: Positive,
}

// What's wrong with a brief. `subject` names the entry, as in `speaker "Ana"`.
pub data Mistake { subject: Text, problem: Text }

pub Mistake is Shown {
  fn text(self) -> Text { "{@subject}: {@problem}" }
}

pub fn Conference.of(given: Brief) -> Conference fails Mistake {
  claim if succeeds { result.matches(given) }

  places = checked_places(given)
  speakers = checked_speakers(given, places)
  sessions = with_running_order(checked_sessions(given))

  var regions = List<Region>(), slots = List<Slot>()
  for name, region in given.regions {
    regions.push(checked_region(name, region, regions.size, places, sessions))
  }

  for index, slot in given.slots { slots.push(checked_slot(slot, "slot {index + 1}")) }

  Conference { regions, places, speakers, sessions, slots, tracks: given.tracks }
}

fn position<T>(entries: Map<Text, T>, kind: Str, name: Str, subject: Str) -> Size {
  claim if succeeds { result < entries.size and entries.key_at(result) == name }

  entries.position(name)
    else fail Mistake { subject, problem: "there's no {kind} called \"{name}\"" }
}

fn whole_minute(moment: Moment, subject: Str) -> Minute {
  claim if succeeds { is_at(result, moment) }

  if moment.micros() % 1m.micros() != 0 {
    fail Mistake { subject, problem: "a time has to be a whole minute" }
  }

  Minute.of(moment.seconds() / 60)
    else fail Mistake { subject, problem: "a time has to be in the years 0 to 9999" }
}

fn checked_places(given: Brief) -> List<Place> {
  claim if succeeds { places_match(result, given) }

  var places = List<Place>()
  for at in 0..given.places.size {
    places.push(checked_place(given, given.places.key_at(at), given.places.value_at(at)))
  }

  places
}

fn checked_place(given: Brief, name: Str, place: brief.Place) -> Place {
  claim if succeeds { result.name == name and place_matches(result, place, given) }

  subject = "place \"{name}\""
  changes = place.changes.map(change => Change {
    at: whole_minute(change.at, subject),
    offset: change.offset.minutes,
  })

  if not clocks.are_in_order(changes) {
    fail Mistake { subject, problem: "each clock change has to be later than the one before" }
  }

  Place {
    name,
    region: position(given.regions, "region", place.region, subject),
    clock: OffsetTable { initial: place.offset.minutes, changes },
    weekend: place.weekend,
    discomfort: place.discomfort else given.discomfort,
  }
}

fn checked_speakers(given: Brief, places: [Place]) -> List<Speaker> {
  proved require places_match(places, given)
  claim if succeeds { speakers_match(result, given, places) }

  var speakers = List<Speaker>()
  for name, speaker in given.speakers {
    speakers.push(Speaker {
      name,
      clock: places[position(given.places, "place", speaker.place, "speaker \"{name}\"")].clock,
      awake: speaker.awake,
      forbidden: speaker.forbidden,
      min_rest_minutes: speaker.min_rest_minutes,
    })
  }

  speakers
}

fn checked_sessions(given: Brief) -> List<Session> {
  claim if succeeds { sessions_match(result, given) }

  var titles = Map<Text, Size>()
  for index, session in given.sessions { titles[session.title] = index }
  given.sessions.map(session => checked_session(given, titles, session))
}

fn checked_session(given: Brief, titles: Map<Text, Size>, session: brief.Session) -> Session {
  proved require every title, index in titles { given.sessions.get(index)?.title == title }
  claim if succeeds { session_matches(result, session, given) }

  subject = "session \"{session.title}\""
  if titles.size < given.sessions.size
      and given.sessions.count(other => other.title == session.title) > 1 {
    fail Mistake { subject, problem: "another session has the same title" }
  }

  if first_repeat(session.speakers) is some(name) {
    fail Mistake { subject, problem: "a speaker is listed twice: \"{name}\"" }
  }

  if first_repeat(session.after) is some(title) {
    fail Mistake { subject, problem: "a title is listed twice in `after`: \"{title}\"" }
  }

  var audience = List<Attendance>()
  for name, people in session.audience {
    place = position(given.places, "place", name, subject)
    if people > 0 { audience.push(Attendance { place, people }) }
  }

  speakers = session.speakers.map(name => position(given.speakers, "speaker", name, subject))
  after = session.after.map(title => titles.value_at(position(titles, "session", title, subject)))
  Session {
    title: session.title,
    minutes: session.minutes,
    speakers,
    audience,
    after,
    position: session.position,
    alone: session.alone,
    required: session.required or session.at is not none,
    announced: if session.at is some(moment) { whole_minute(moment, subject) } else { none },
  }
}

fn first_repeat(names: [Text]) -> Text? {
  var listed = Set<Text>()
  for name in names {
    if not listed.add(name) { return name }
  }

  none
}

// Refuses a region whose burden could overflow, so that no later sum has to be checked.
fn checked_region(
  name: Str,
  region: brief.Region,
  index: Size,
  places: [Place],
  sessions: [Session],
) -> Region {
  claim if succeeds {
    result.name == name and region_matches(result, region, index, places, sessions)
  }

  too_large = Mistake {
    subject: "region \"{name}\"",
    problem: "its numbers are too large to add up exactly",
  }

  var worst_burden: Int = region.past_burden, largest_audience = 1
  for session in sessions {
    var audience = 0
    for attendance in session.audience {
      place = places[attendance.place]
      if place.region != index { continue }
      audience = audience.checked_add(attendance.people) else fail too_large
      worst_burden = place.discomfort.worst()
          .checked_mul(session.minutes)
          ?.checked_mul(attendance.people)
          ?.checked_add(worst_burden)
        else fail too_large
    }

    largest_audience = max(largest_audience, audience)
  }

  Region { name, members: region.members else largest_audience, past_burden: region.past_burden }
}

fn checked_slot(slot: brief.Slot, subject: Str) -> Slot {
  claim if succeeds { slot_matches(result, slot) }

  start = whole_minute(slot.start, subject)
  end = Minute.of(i128(start) + slot.minutes)
    else fail Mistake { subject, problem: "it ends after the year 9999" }

  // A step as long as the slot leaves only its start.
  Slot { span: Span { start, end }, every: slot.every else slot.minutes }
}

pub fn Slot.offers(self, span: Span) -> Bool {
  // The span begins a whole number of steps into the slot, and doesn't overrun it.
  claim result
    == (span.end <= @span.end
      and any steps in 0..@span.minutes() { span.start == @span.start + steps * @every })

  @span.start <= span.start and span.end <= @span.end and (span.start - @span.start) % @every == 0
}

fn Slot.candidates(self, minutes: Positive) -> List<Span> {
  claim every span in result { span.minutes() == minutes and @offers(span) }
  claim every span: Span {
    if span.minutes() == minutes and @offers(span) { result.has(span) }
  }

  if @span.minutes() < minutes { return [] }
  List.filled_by((@span.minutes() - minutes) / @every + 1, step => {
    start = @span.start + step * @every
    Span { start, end: start + minutes }
  })
}

// Some slot offers this span to a session of this length.
pub spec fn Conference.offers(self, minutes: Int, span: Span) -> Bool {
  span.minutes() == minutes and any slot in @slots { slot.offers(span) }
}

// Returns each span of this length that a slot offers, earliest first.
pub fn Conference.candidates(self, minutes: Positive) -> List<Span> {
  claim every span in result { @offers(minutes, span) }
  claim every span: Span {
    if @offers(minutes, span) { result.has(span) }
  }

  claim every later in 0..result.size {
    every earlier in 0..later { result[earlier].start < result[later].start }
  }

  var spans = List<Span>()
  for index, slot in @slots {
    invariant every span in spans { @offers(minutes, span) }
    invariant every span: Span {
      if span.minutes() == minutes and any done in @slots[..index] { done.offers(span) } {
        spans.has(span)
      }
    }

    spans += slot.candidates(minutes)
  }

  spans.sort_by_int(span => span.start)
  spans.dedup()
  spans
}

// Returns each span that a slot offers this session and that's on time, earliest first.
pub fn Conference.times_for(self, session: Session) -> List<Span> {
  claim every span in result { @offers(session.minutes, span) and session.is_on_time(span) }
  claim every span: Span {
    if @offers(session.minutes, span) and session.is_on_time(span) { result.has(span) }
  }

  claim every later in 0..result.size {
    every earlier in 0..later { result[earlier].start < result[later].start }
  }

  spans = @candidates(session.minutes)
  if session.announced is none { spans } else { spans.filter(span => session.is_on_time(span)) }
}

pub fn Conference.every_session(self) -> List<Size> {
  claim every session: Size { result.has(session) == (session < @sessions.size) }

  List.filled_by(@sessions.size, session => Size(session))
}

// A plenary needs every track to be free, and leaves none free.
pub fn Conference.tracks_for(self, session: Session) -> Positive {
  if session.alone { @tracks } else { 1 }
}

// Returns a session's score for each region, if it's held in this span.
pub fn Conference.scores(self, session: Session, span: Span) -> List<Int> {
  claim result.size == @regions.size
  claim every region, score in result { score == @owed(session.audience, span, region) }
  claim every score in result { score >= 0 }

  var scores = List.filled(@regions.size, 0)
  for attendance in session.audience {
    place = @places[attendance.place]
    scores[place.region] += attendance.people * place.score(span)
  }

  scores
}

// Every minute's discomfort, for every person in an audience who is from this region.
pub spec fn Conference.owed(self, audience: [Attendance], span: Span, region: Int) -> Int {
  audience.sum(
    attendance => if @places.get(attendance.place) is some(place) and place.region == region {
      attendance.people * place.minute_by_minute(span.start, span.end)
    } else {
      0
    }
  )
}
