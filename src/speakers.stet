// When a speaker may be on: their waking hours, their forbidden hours and their overnight rest.
import ./clocks { LocalMinute, Minute, MinuteOfDay, OffsetTable, Piece, Span, minutes_per_day }

// A part of every local day, which leaves out `to`. If `to` is earlier, it runs past midnight.
pub data Hours { from: MinuteOfDay, to: MinuteOfDay } where from != to

pub Hours is Shown {
  fn text(self) -> Text { "{clocks.time_text(@from)}-{clocks.time_text(@to)}" }
}

pub Hours is FromText {
  misfit = "must be a part of the day, such as 07:30-23:00"

  fn read(text: Str) -> Hours? {
    (first, some(last)) = text.cut('-') else return none
    from = try clocks.read_time(first)
    to = if last == "24:00" { 0 } else { try clocks.read_time(last) }
    if from == to { none } else { Hours { from, to } }
  }
}

pub fn Hours.has(self, local: LocalMinute) -> Bool {
  time = local.floor_mod(minutes_per_day)
  if @from < @to { @from <= time < @to } else { @from <= time or time < @to }
}

// Returns how long a steady clock takes to get from `local` into these hours.
fn Hours.minutes_until(self, local: LocalMinute) -> Int {
  if @has(local) { 0 } else { (@from - local).floor_mod(minutes_per_day) }
}

fn Hours.touches(self, piece: Piece) -> Bool { @minutes_until(piece.local) < piece.span.minutes() }

pub data Speaker {
  name: Text,
  clock: OffsetTable,
  awake: Hours,
  forbidden: List<Hours>,  // These are forbidden as well as the night.
  min_rest_minutes: Size,
}

// Numbers the speaker's days, each of which begins when they get up.
pub fn Speaker.waking_day(self, minute: Minute) -> Int {
  (@clock.local(minute) - @awake.from).floor_div(minutes_per_day)
}

pub spec fn Speaker.allows(self, minute: Minute) -> Bool {
  @awake.has(@clock.local(minute))
    and every hours in @forbidden { not hours.has(@clock.local(minute)) }
}

pub spec fn Speaker.allows_all(self, span: Span, day: Int) -> Bool {
  every minute in span.start..span.end { @allows(minute) and @waking_day(minute) == day }
}

// A session has to be in one waking day as well, in case a clock change skips a whole night.
pub spec fn Speaker.allows_session(self, span: Span) -> Bool {
  @allows_all(span, @waking_day(span.start))
}

fn Speaker.allows_piece(self, piece: Piece, day: Int) -> Bool {
  claim if @clock.is_one_hour(piece) { result == @allows_all(piece.span, day) }

  night = Hours { from: @awake.to, to: @awake.from }
  prove every hours in @forbidden {
    if @clock.is_one_hour(piece) and hours.touches(piece) {
      not @allows(piece.span.start + hours.minutes_until(piece.local))
    }
  }

  not night.touches(piece)
    and not @forbidden.any(hours => hours.touches(piece))
    and @waking_day(piece.span.start) == day
}

// Says whether the speaker's hours allow a session in this span.
pub fn Speaker.can_present(self, span: Span) -> Bool {
  claim result == @allows_session(span)

  day = @waking_day(span.start)
  @clock.cut(span).all(piece => @allows_piece(piece, day))
}

// No minute is in both spans, and any two in different waking days have the full rest between them.
pub spec fn Speaker.rests_between(self, first: Span, second: Span) -> Bool {
  every one in first.start..first.end {
    every other in second.start..second.end {
      one != other
        and (@waking_day(one) == @waking_day(other) or (other - one).abs() > @min_rest_minutes)
    }
  }
}

// Says whether a speaker who can present in each of two spans can present in both.
pub fn Speaker.can_present_both(self, first: Span, second: Span) -> Bool {
  claim if @allows_session(first) and @allows_session(second) {
    result == @rests_between(first, second)
  }

  gap = max(first.start, second.start) - min(first.end, second.end)
  gap >= @min_rest_minutes or (gap >= 0 and @waking_day(first.start) == @waking_day(second.start))
}

// Waking days miss no night: if a speaker's bedtime falls between two waking minutes on their
// clock, those are in different days, and so the rest applies.
pub proof fn a_night_ends_the_day(
  speaker: Speaker,
  evening: Minute,
  night: LocalMinute,
  morning: Minute,
) {
  require speaker.allows(evening), speaker.allows(morning), not speaker.awake.has(night)
  require speaker.clock.local(evening) < night < speaker.clock.local(morning)
  claim speaker.waking_day(evening) < speaker.waking_day(morning)
}
