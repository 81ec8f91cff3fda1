import ./brief { Brief }
import ./program { Program }
import ./samples { east_and_west, session, slot }

fn program_for(given: Brief) -> Program {
  conference = Conference.of(given)
  Program.of(conference, arrange(conference).spans())
}

fn four_sessions() -> Brief {
  east_and_west(["a", "b", "c", "d"].map(title => session(title)), [slot("06T00:00", 24)])
}

test "the nights are shared" { expect program_for(four_sessions()).burdens == [120, 120] }

test "a region that has suffered before gets fewer of them" {
  var given = four_sessions()
  given.regions["East"].past_burden = 120
  expect program_for(given).burdens == [180, 60]
}

test "a small region gets no more of them than a large one" {
  var given = four_sessions()
  for edit each in given.sessions { each.audience["West"] = 100 }
  expect program_for(given).burdens == [100 * 120, 120]
}

test "a speaker's second session waits until they've rested" {
  given = east_and_west(
    [session("a", ["Ann"]), session("b", ["Ann"])],
    [slot("06T21:00", 1), slot("07T07:00", 5)],
  )
  expect program_for(given).sittings.map(sitting => sitting.span.start)
    == [samples.minute("2027-01-06T21:00"), samples.minute("2027-01-07T09:00")]
}

test "sessions share a time until the tracks are full" {
  given = Brief { ..four_sessions(), slots: [slot("06T12:00", 1)], tracks: 3 }
  expect program_for(given).sittings.map(sitting => sitting.track) == [0, 1, 2]
}
