import ./brief { Brief }
import ./fairness
import ./program { Program }
import ./samples { course, east_and_west, session, slot }
import ./standings { Snapshot }

fn program_for(given: Brief) -> Program {
  conference = Conference.of(given)
  Program.of(conference, arrange(conference, 100_000).draft.spans)
}

fn four_sessions() -> Brief {
  east_and_west(["a", "b", "c", "d"].map(title => session(title)), [slot("06T00:00", 24)])
}

test "the nights are shared" { expect program_for(four_sessions()).burdens == [120, 120] }

test "a region that has suffered before gets fewer of them" {
  var given = four_sessions()
  given.regions["East"].past_burden = 120
  expect program_for(given).burdens == [180, 60]
}

test "a small region gets no more of them than a large one" {
  var given = four_sessions()
  for edit each in given.sessions { each.audience["West"] = 100 }
  expect program_for(given).burdens == [100 * 120, 120]
}

test "a speaker's second session waits until they've rested" {
  given = east_and_west(
    [session("a", ["Ann"]), session("b", ["Ann"])],
    [slot("06T21:00", 1), slot("07T07:00", 5)],
  )
  expect program_for(given).sittings.map(sitting => sitting.span.start)
    == [samples.minute("2027-01-06T21:00"), samples.minute("2027-01-07T09:00")]
}

test "sessions share a time until the tracks are full" {
  given = Brief { ..four_sessions(), slots: [slot("06T12:00", 1)], tracks: 3 }
  expect program_for(given).sittings.map(sitting => sitting.track) == [0, 1, 2]
}

test "a session gives up its fairest time so that another can be held" {
  sessions = [session("a", ["Ann"]), session("b", hours: 2)]
  slots = [slot("06T06:00", 3)]
  expect program_for(east_and_west(sessions, slots)).sittings.map(sitting => sitting.session)
    == [1, 0]
}

test "the session that's listed first is kept, though it costs more and has more choices" {
  var sessions: List<brief.Session> = [session("a"), session("b"), session("c", ["Ann"])]
  sessions[0].audience["East"] = 1000
  kept = program_for(east_and_west(sessions, [slot("06T06:00", 2)])).sittings
  expect kept.map(sitting => sitting.session).sorted() == [0, 1]
}

test "a search that's cut short doesn't call its program the best" {
  conference = Conference.of(four_sessions())
  expect not arrange(conference, 10).is_best
  expect arrange(conference, 10_000_000).is_best
}

test "a large, overbooked conference keeps the sessions that are listed first" {
  // The later sessions have a speaker, and so fewer choices.
  sessions = List.filled_by(200, index => if index < 100 {
    session("{index}")
  } else {
    session("{index}", ["Ann"])
  })

  kept = program_for(east_and_west(sessions, [slot("06T00:00", 100)])).sittings
  expect kept.size == 100 and kept.all(sitting => sitting.session < 100)
}

test "a conference of seven sessions is searched in full" {
  sessions = List.filled_by(7, index => session("{index}"))
  expect arrange(Conference.of(east_and_west(sessions, [slot("06T03:00", 7)])), 1_000_000).is_best
}

test "effort makes a conference that's too large to search in full fairer" {
  var given = Brief.from_json(samples.meeting)
  given.sessions = List.filled_by(45, index => brief.Session {
    ..given.sessions[index % 3],
    title: "{index}",
    speakers: [],
  })

  conference = Conference.of(given)
  first = Snapshot.of(arrange(conference, 0).draft).standing
  improved = Snapshot.of(arrange(conference, 200_000).draft).standing
  expect first.count() == 45 and improved.count() == 45
  expect fairness.is_fairer(conference.regions, improved.burdens, first.burdens)
}

test "plenaries take turns, however many tracks there are" {
  var given = Brief { ..four_sessions(), tracks: Int.max_value() }
  for edit each in given.sessions { each.alone = true }
  expect Set.of(program_for(given).sittings.map(sitting => sitting.span.start)).size == 4
}

// Returns the titles that are left out with no effort at all.
fn left_out_at_first(given: Brief) -> List<Text> {
  conference = Conference.of(given)
  chosen = arrange(conference, 0).draft.chosen
  conference.every_session().filter(at => chosen[at] is none).map(at => given.sessions[at].title)
}

test "a course that fills the meeting is held, whichever way it's listed" {
  lectures = course("lecture", 60)
  sessions = if each(true, false) { lectures } else { lectures.reversed() }
  expect left_out_at_first(east_and_west(sessions, [slot("06T09:00", 60)])).is_empty()
}

test "an opening, a closing, keynotes and pairs that fill the meeting are all held" {
  sessions = List.filled_by(100, index => session("talk {index}"))
    + List
      .filled_by(100, index => course("pair {index}, part", 2).reversed())
      .flat_map(pair => pair)
    + List.filled_by(3, index => brief.Session { ..session("keynote {index}"), alone: true })
    + [
      brief.Session { ..session("closing"), position: :last },
      brief.Session { ..session("opening"), position: :first },
    ]
  expect left_out_at_first(Brief { ..east_and_west(sessions, [slot("06T09:00", 105)]), tracks: 3 })
    .is_empty()
}

test "an overbooked meeting holds a required course, and fills the rest with the first talks" {
  talks = List.filled_by(100, index => session("talk {index}"))
  lectures =
    course("lecture", 50).reversed().map(lecture => brief.Session { ..lecture, required: true })
  given = Brief { ..east_and_west(talks + lectures, [slot("06T09:00", 60)]), tracks: 2 }
  expect left_out_at_first(given) == talks[70..].map(talk => talk.title)
}

test "in an overbooked meeting, plenaries get only the hours that the talks don't need" {
  keynotes =
    List.filled_by(30, index => brief.Session { ..session("keynote {index}"), alone: true })
  talks = List.filled_by(150, index => session("talk {index}"))
  given = Brief { ..east_and_west(keynotes + talks, [slot("06T09:00", 60)]), tracks: 3 }
  expect left_out_at_first(given) == keynotes[10..].map(keynote => keynote.title)
}

test "a required course is arranged around an announced session, with no effort spent" {
  // Left to itself, the course would begin in the keynote's hour, or too late to finish.
  morning = slot("06T04:00", 4)
  var sessions = course("lecture", 3) + [brief.Session { ..session("keynote"), at: morning.start }]
  for edit each in sessions {
    each.required = true
    each.audience["East"] = 0
  }

  conference = Conference.of(east_and_west(sessions, [morning]))
  expect arrange(conference, 0).draft.chosen == [1, 2, 3, 0]
}

test "a large meeting holds the most announced sessions, and then those that are listed first" {
  // Every two hours, two keynotes are announced against a pair of talks, or against each other.
  days = slot("06T00:00", 60)
  var sessions = List<brief.Session>(), expected = List<Text>()
  for n in 0..30 {
    at = days.start + 2h * n
    sessions += ["keynote", "rival"].map(name => brief.Session {
      ..session("{name} {n}", hours: 2),
      at,
    })

    if n % 2 == 0 {
      sessions += [0, 1].map(late => brief.Session {
        ..session("talk {n}.{late}"),
        at: at + 1h * late,
      })

      expected.push("keynote {n}")
    }

    expected.push("rival {n}")
  }

  expect left_out_at_first(east_and_west(sessions, [days])) == expected
}

test "in a large meeting, an announced plenary or speaker gives way to two announced sessions" {
  days = slot("06T08:00", 60)
  (first, second) = (session("a", ["Ann"], hours: 2), session("b", ["Bob"], hours: 2))
  blocker =
    each(brief.Session { ..session("blocker"), alone: true }, session("blocker", ["Ann", "Bob"]))
  announced = [blocker, brief.Session { ..blocker, title: "rival" }, first, second].map(
    each => brief.Session { ..each, at: days.start }
  )
  talks = List.filled_by(50, index => session("talk {index}"))
  expect left_out_at_first(Brief { ..east_and_west(announced + talks, [days]), tracks: 2 })
    == ["blocker", "rival"]
}
