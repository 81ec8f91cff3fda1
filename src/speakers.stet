// When a speaker may be on: their waking hours, their forbidden hours and their overnight rest.
import ./clocks { LocalMinute, Minute, MinuteOfDay, OffsetTable, Piece, Span, minutes_per_day }

// A part of every local day, which leaves out `to`. If `to` is earlier, it runs past midnight.
pub data Hours { from: MinuteOfDay, to: MinuteOfDay } where from != to

pub Hours is Shown {
  fn text(self) -> Text { "{clocks.time_text(@from)}-{clocks.time_text(@to)}" }
}

pub Hours is FromText {
  misfit = "must be a part of the day, such as 07:30-23:00"

  fn read(text: Str) -> Hours? {
    (first, some(last)) = text.cut('-') else return none
    from = try clocks.read_time(first)
    to = if last == "24:00" { 0 } else { try clocks.read_time(last) }
    if from == to { none } else { Hours { from, to } }
  }
}

pub fn Hours.has(self, local: LocalMinute) -> Bool {
  // It's less time since the clock last read `from` than the hours are long.
  claim result
    == ((local - @from).floor_mod(minutes_per_day) < (@to - @from).floor_mod(minutes_per_day))

  time = local.floor_mod(minutes_per_day)
  if @from < @to { @from <= time < @to } else { @from <= time or time < @to }
}

// Returns how long a steady clock takes to get from `local` into these hours.
fn Hours.minutes_until(self, local: LocalMinute) -> Int {
  if @has(local) { 0 } else { (@from - local).floor_mod(minutes_per_day) }
}

fn Hours.touches(self, piece: Piece) -> Bool { @minutes_until(piece.local) < piece.span.minutes() }

pub data Speaker {
  name: Text,
  clock: OffsetTable,
  awake: Hours,
  forbidden: List<Hours>,  // These are forbidden as well as the night.
  min_rest_minutes: Size,
}

fn Speaker.night(self) -> Hours { Hours { from: @awake.to, to: @awake.from } }

// Numbers the speaker's days, each of which begins when they get up.
pub fn Speaker.waking_day(self, minute: Minute) -> Int {
  (@clock.local(minute) - @awake.from).floor_div(minutes_per_day)
}

pub spec fn Speaker.allows(self, minute: Minute) -> Bool {
  @awake.has(@clock.local(minute))
    and every hours in @forbidden { not hours.has(@clock.local(minute)) }
}

pub spec fn Speaker.allows_all(self, span: Span, day: Int) -> Bool {
  every minute in span.start..span.end { @allows(minute) and @waking_day(minute) == day }
}

// A session has to be in one waking day as well, in case a clock change skips a whole night.
pub spec fn Speaker.allows_session(self, span: Span) -> Bool {
  @allows_all(span, @waking_day(span.start))
}

fn Speaker.allows_piece(self, piece: Piece, day: Int) -> Bool {
  claim if @clock.is_one_hour(piece) { result == @allows_all(piece.span, day) }

  prove every hours in @forbidden {
    if @clock.is_one_hour(piece) and hours.touches(piece) {
      not @allows(piece.span.start + hours.minutes_until(piece.local))
    }
  }

  @is_up_for(piece)
    and not @forbidden.any(hours => hours.touches(piece))
    and @waking_day(piece.span.start) == day
}

// Says whether the speaker's hours allow a session in this span.
pub fn Speaker.can_present(self, span: Span) -> Bool {
  claim result == @allows_session(span)

  day = @waking_day(span.start)
  @clock.cut(span).all(piece => @allows_piece(piece, day))
}

// The speaker is up in every minute from `start` until `end`.
pub spec fn Speaker.stays_up(self, start: Minute, end: Minute) -> Bool {
  every minute in start..end { @awake.has(@clock.local(minute)) }
}

// A clock that goes back can give the same day's number to both sides of a night, and one that goes
// forward can skip a night, so it takes both tests to tell that no day has ended.
pub spec fn Speaker.are_in_one_day(self, one: Minute, other: Minute) -> Bool {
  @waking_day(one) == @waking_day(other) and @stays_up(min(one, other), max(one, other))
}

// No minute is in both spans, and any two in different waking days have the full rest between them.
pub spec fn Speaker.rests_between(self, first: Span, second: Span) -> Bool {
  every one in first.start..first.end {
    every other in second.start..second.end {
      one != other and (@are_in_one_day(one, other) or (other - one).abs() > @min_rest_minutes)
    }
  }
}

// Says whether a speaker who can present in each of two spans can present in both.
pub fn Speaker.can_present_both(self, first: Span, second: Span) -> Bool {
  claim if @allows_session(first) and @allows_session(second) {
    result == @rests_between(first, second)
  }

  last_on = min(first.end, second.end) - 1
  next_on = max(first.start, second.start)
  gap = next_on - last_on - 1
  gap >= @min_rest_minutes or (gap >= 0 and @is_still_up(last_on, next_on))
}

// Says whether two waking minutes are in one day.
fn Speaker.is_still_up(self, earlier: Minute, later: Minute) -> Bool {
  require earlier < later
  claim if @allows(earlier) and @allows(later) { result == @are_in_one_day(earlier, later) }

  if @waking_day(earlier) != @waking_day(later) { return false }
  @clock.is_steady(earlier, later)
    or @clock.cut(Span { start: earlier, end: later }).all(piece => @is_up_for(piece))
}

fn Speaker.is_up_for(self, piece: Piece) -> Bool {
  claim if @clock.is_one_hour(piece) { result == @stays_up(piece.span.start, piece.span.end) }

  prove if @clock.is_one_hour(piece) and @night().touches(piece) {
    not @awake.has(@clock.local(piece.span.start + @night().minutes_until(piece.local)))
  }

  not @night().touches(piece)
}

// Whatever their clock does, a speaker who goes to bed between two sessions has their full rest.
pub proof fn a_night_is_never_short(speaker: Speaker, first: Span, night: Minute, second: Span) {
  require speaker.rests_between(first, second)
  require first.end <= night < second.start, not speaker.awake.has(speaker.clock.local(night))
  claim second.start - first.end >= speaker.min_rest_minutes
}

// Waking days miss no night: if a speaker's bedtime falls between two waking minutes on their
// clock, those are in different days, and so the rest applies.
pub proof fn a_night_ends_the_day(
  speaker: Speaker,
  evening: Minute,
  night: LocalMinute,
  morning: Minute,
) {
  require speaker.allows(evening), speaker.allows(morning), not speaker.awake.has(night)
  require speaker.clock.local(evening) < night < speaker.clock.local(morning)
  claim speaker.waking_day(evening) < speaker.waking_day(morning)
}

// Waking days invent no night: while their clock is left alone, a speaker who stays up is in one
// day, so they're never refused a session or made to rest for nothing.
pub proof fn only_a_night_ends_the_day(speaker: Speaker, first: Minute, last: Minute) {
  require first <= last, speaker.clock.is_steady(first, last)
  require every minute in first..=last { speaker.awake.has(speaker.clock.local(minute)) }
  decreases last - first
  claim speaker.waking_day(first) == speaker.waking_day(last)

  if first < last { only_a_night_ends_the_day(speaker, first, last - 1) }
}
