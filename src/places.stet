// Where people attend from, and how uncomfortable a span of time is for one of them.
import ./clocks { LocalMinute, Minute, OffsetTable, Piece, Span, minutes_per_day }

pub type Weekday = mon | tue | wed | thu | fri | sat | sun

pub fn weekday(local: LocalMinute) -> Weekday {
  // 1970 began on a Thursday.
  Weekday.all[(local.floor_div(minutes_per_day) + Int(Weekday.thu)).floor_mod(7)]
}

// The first day of 1970 is a Thursday, and at each midnight the next day of the week begins.
pub proof fn days_follow_the_calendar(local: LocalMinute, next: LocalMinute) {
  require next == local + 1
  claim weekday(0) == :thu
  claim weekday(next)
    == if next.floor_mod(minutes_per_day) == 0 { day_after(weekday(local)) } else { weekday(local) }
}

spec fn day_after(day: Weekday) -> Weekday {
  match day {
    :mon => :tue
    :tue => :wed
    :wed => :thu
    :thu => :fri
    :fri => :sat
    :sat => :sun
    :sun => :mon
  }
}

// Discomfort is counted in whole points, so that every sum is exact.
pub type Points = Int where it >= 0

// What one minute costs one person, in each local hour from midnight.
pub data Discomfort { weekday: [Points; 24], weekend: [Points; 24] }

pub fn Discomfort.worst(self) -> Points {
  var worst = 0
  for hour in 0..24 { worst = max(worst, max(@weekday[hour], @weekend[hour])) }
  worst
}

pub data Place {
  name: Text,
  region: Size,  // A position in the conference's regions.
  clock: OffsetTable,
  weekend: List<Weekday>,
  discomfort: Discomfort,
}

// Returns what a minute costs while the local clock reads `local`.
pub fn Place.rate(self, local: LocalMinute) -> Points {
  // It's the entry for the hour that the clock shows, in the table for that kind of day.
  spec rates = if @weekend.has(weekday(local)) { @discomfort.weekend } else { @discomfort.weekday }
  claim every shown in 0..24 {
    if shown * 60 <= local.floor_mod(minutes_per_day) < (shown + 1) * 60 { result == rates[shown] }
  }

  hour = local.floor_div(60).floor_mod(24)
  if @weekend.has(weekday(local)) { @discomfort.weekend[hour] } else { @discomfort.weekday[hour] }
}

// Looks at the local clock in every minute, and adds up what those minutes cost.
pub spec fn Place.minute_by_minute(self, start: Minute, end: Minute) -> Int {
  decreases end - start

  if end <= start { return 0 }
  @minute_by_minute(start, end - 1) + @rate(@clock.local(end - 1))
}

// Returns what a span costs one person here.
pub fn Place.score(self, span: Span) -> Points {
  claim result == @minute_by_minute(span.start, span.end)

  // This runs for every place at every time of every session, so it makes no list of the pieces.
  var total = 0, start = span.start
  while start < span.end {
    piece = @clock.first_piece(Span { start, end: span.end })
    proof piece_has_one_rate(self, span.start, piece, piece.span.end)
    total += piece.span.minutes() * @rate(piece.local)
    start = piece.span.end
  }

  total
}

proof fn piece_has_one_rate(place: Place, start: Minute, piece: Piece, end: Minute) {
  require place.clock.is_one_hour(piece), start <= piece.span.start <= end <= piece.span.end
  decreases end - piece.span.start
  claim place.minute_by_minute(start, end)
    == place.minute_by_minute(start, piece.span.start)
      + (end - piece.span.start) * place.rate(piece.local)

  if end > piece.span.start { piece_has_one_rate(place, start, piece, end - 1) }
}

// No bad minute can be hidden by where a session begins or ends: a whole costs what its parts do.
pub proof fn parts_cost_as_much_as_the_whole(
  place: Place,
  start: Minute,
  middle: Minute,
  end: Minute,
) {
  require start <= middle <= end
  decreases end - middle
  claim place.minute_by_minute(start, end)
    == place.minute_by_minute(start, middle) + place.minute_by_minute(middle, end)

  if end > middle {
    parts_cost_as_much_as_the_whole(place, start, middle, end - 1)
  }
}
