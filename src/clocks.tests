// Returns each piece's local start and its length.
fn pieces_of(clock: OffsetTable, start: Minute, end: Minute) -> List<(Int, Int)> {
  clock.cut(Span { start, end }).map(piece => (Int(piece.local), piece.span.minutes()))
}

test "a span is cut at local hours, and not at UTC's" {
  kathmandu = OffsetTable { initial: 345 }
  expect pieces_of(kathmandu, 0, 90) == [(345, 15), (360, 60), (420, 15)]
}

test "hours before 1970 are cut in the same way" {
  expect pieces_of(OffsetTable { initial: -210 }, 0, 45) == [(-210, 30), (-180, 15)]
}

test "a clock that goes forward skips an hour" {
  clock = OffsetTable { initial: 60, changes: [Change { at: 60, offset: 120 }] }
  expect pieces_of(clock, 30, 90) == [(90, 30), (180, 30)]
}

test "a clock that goes back repeats an hour" {
  clock = OffsetTable { initial: 120, changes: [Change { at: 60, offset: 60 }] }
  expect pieces_of(clock, 0, 120) == [(120, 60), (120, 60)]
}

test "changes in the middle of an hour cut it too" {
  changes: List<Change> = [Change { at: 10, offset: 30 }, Change { at: 40, offset: 0 }]
  expect pieces_of(OffsetTable { initial: 0, changes }, 0, 50)
    == [(0, 10), (40, 20), (60, 10), (40, 10)]
}
