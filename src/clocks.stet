// Time in whole minutes, the tables that turn it into local time, and cutting it into local hours.
import time

pub const minutes_per_day = 24 * 60

// Minutes since 1970 began in UTC. The range is the years 0 to 9999, which RFC 3339 can write.
pub type Minute = Int where -1_036_120_320 <= it <= 4_223_371_679

pub fn moment(minute: Minute) -> Moment { Moment.from_seconds(minute * 60) }

// How many minutes a local clock is ahead of UTC.
pub type Offset = Int where -minutes_per_day < it < minutes_per_day

// What a local clock reads, in minutes since it read the start of 1970.
pub type LocalMinute = Int where -1_036_121_760 < it < 4_223_373_119

pub type MinuteOfDay = Int where 0 <= it < minutes_per_day

// Reads a time from "00:00" to "23:59".
pub fn read_time(text: Str) -> MinuteOfDay? {
  if text.size != "HH:MM".size { return none }
  written = try time.TimeOfDay.parse(text)
  written.hour * 60 + written.minute
}

pub fn time_text(minute: MinuteOfDay) -> Text {
  "{(minute / 60).zero_pad(2)}:{(minute % 60).zero_pad(2)}"
}

// The minutes from `start` up to `end`, which is left out.
pub data Span { start: Minute, end: Minute } where start < end

pub fn Span.minutes(self) -> Int { @end - @start }

// From the minute `at`, the clock has this offset.
pub data Change { at: Minute, offset: Offset }

pub fn are_in_order(changes: [Change]) -> Bool {
  every later in 0..changes.size {
    every earlier in 0..later { changes[earlier].at < changes[later].at }
  }
}

pub data OffsetTable { initial: Offset, changes: List<Change> = [] } where are_in_order(changes)

// Counts the changes that have taken effect by this minute.
fn OffsetTable.changes_made(self, minute: Minute) -> Size {
  claim result <= @changes.size
  claim every index, change in @changes { (index < result) == (change.at <= minute) }

  @changes.partition_point(change => change.at <= minute)
}

pub fn OffsetTable.local(self, minute: Minute) -> LocalMinute {
  // The latest change that has taken effect gives the offset.
  claim result
    == minute + (@changes.last_where(change => change.at <= minute)?.offset else @initial)

  made = @changes_made(minute)
  minute + if made == 0 { @initial } else { @changes[made - 1].offset }
}

// Says whether the clock is left alone after `first`, up to and including `last`.
pub fn OffsetTable.is_steady(self, first: Minute, last: Minute) -> Bool {
  claim if result {
    every minute in first..=last { @local(minute) == @local(first) + (minute - first) }
  }

  @changes_made(first) == @changes_made(last)
}

// A part of a span, and what the local clock reads as it starts.
pub data Piece { span: Span, local: LocalMinute }

// The clock runs steadily through the piece, and stays in one hour.
internal spec fn OffsetTable.is_one_hour(self, piece: Piece) -> Bool {
  piece.local.floor_mod(60) + piece.span.minutes() <= 60
    and every minute in piece.span.start..piece.span.end {
      @local(minute) == piece.local + (minute - piece.span.start)
    }
}

// Returns the span as far as the next local hour or clock change.
internal fn OffsetTable.first_piece(self, span: Span) -> Piece {
  claim result.span.start == span.start and result.span.end <= span.end
  claim @is_one_hour(result)

  local = @local(span.start)
  next_hour = span.start + 60 - local.floor_mod(60)
  next_change = @changes.get(@changes_made(span.start))?.at else span.end
  Piece { span: Span { start: span.start, end: min(span.end, min(next_hour, next_change)) }, local }
}

// The pieces follow one another from `start` to `end`, with no gap and no overlap.
pub spec fn are_end_to_end(pieces: [Piece], start: Int, end: Int) -> Bool {
  end == reach(pieces, pieces.size, start)
    and every index, piece in pieces { piece.span.start == reach(pieces, index, start) }
}

// Where the first `count` pieces end.
pub spec fn reach(pieces: [Piece], count: Int, start: Int) -> Int {
  require 0 <= count <= pieces.size

  if count == 0 { start } else { pieces[count - 1].span.end }
}

// Cuts a span wherever a local hour begins or the clock is changed.
internal fn OffsetTable.cut(self, span: Span) -> List<Piece> {
  claim are_end_to_end(result, span.start, span.end)
  claim every minute in span.start..span.end {
    any piece in result { piece.span.start <= minute < piece.span.end }
  }

  claim every piece in result {
    @is_one_hour(piece) and span.start <= piece.span.start and piece.span.end <= span.end
  }

  var pieces = List<Piece>(), start = span.start
  while start < span.end {
    piece = @first_piece(Span { start, end: span.end })
    pieces.push(piece)
    start = piece.span.end
  }

  pieces
}
