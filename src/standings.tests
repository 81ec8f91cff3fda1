import ./conference { Conference }
import ./samples { east_and_west, session, slot }

// Returns the choices that are kept, of attempts that each place one more session beside the first.
// The West's night ends at 06:00, which is choice 2.
fn kept_of(attempts: [(Size, Size)]) -> List<Size?> {
  var sessions = ["a", "b", "c"].map(title => session(title))
  for edit each in sessions { each.audience["East"] = 0 }
  conference = Conference.of(east_and_west(sessions, [slot("06T04:00", 4)]))
  var draft = Draft.new(conference)
  draft.place(0, 0)
  keep_best(edit draft, attempts, (edit trial, (added, choice)) => trial.place(added, choice))
  draft.chosen
}

test "each attempt starts from the same draft, and the best is kept" {
  expect kept_of([(2, 3), (1, 1)]) == [0, 1, none]
  expect kept_of([(1, 1), (1, 2), (2, 3)]) == [0, 2, none]
}

test "of attempts that are as good as each other, the first is kept" {
  expect kept_of([(1, 3), (1, 2)]) == [0, 3, none]
}

test "with no attempts, the draft stays as it was" { expect kept_of([]) == [0, none, none] }
