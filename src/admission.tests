import ./brief { Brief }
import ./conference { Conference }
import ./samples { east_and_west, session, slot }

// Puts the first four sessions in the four hours, and returns each session's hour afterward.
fn hours_after_admitting(last: brief.Session, required_talk: Size? = none) -> List<Size?> {
  var given =
    east_and_west(["a", "b", "c", "d"].map(title => session(title)) + [last], [slot("06T08:00", 4)])
  if required_talk is some(at) { given.sessions[at].required = true }
  conference = Conference.of(given)
  var draft = Draft.new(conference)
  for talk in 0..4 { draft.place(talk, talk) }
  expect admit(edit draft, :required) == (draft.chosen[4] is not none)
  draft.chosen
}

const assembly = brief.Session { ..session("assembly", hours: 3), required: true }

test "only the optional sessions that are in the way are dropped" {
  expect hours_after_admitting(assembly) == [none, none, none, 3, 0]
  expect hours_after_admitting(assembly, required_talk: 0) == [0, none, none, none, 1]
}

test "nothing is dropped if a required session is in the way" {
  expect hours_after_admitting(assembly, required_talk: 1) == [0, 1, 2, 3, none]
}

test "required sessions are dropped for an announced one, and only in its own turn" {
  morning = slot("06T08:00", 3)
  talks = ["a", "b", "c"].map(title => brief.Session { ..session(title), required: true })
  keynote = brief.Session { ..session("keynote", hours: 2), at: morning.start }
  conference = Conference.of(east_and_west(talks + [keynote], [morning]))
  var draft = Draft.new(conference)
  for talk in 0..3 { draft.place(talk, talk) }
  expect not admit(edit draft, :required)
  expect admit(edit draft, :announced) and draft.chosen == [none, none, 2, 0]
}

test "a closing is put where the fewest sessions would come after it" {
  closing = brief.Session { ..session("closing"), position: :last, required: true }
  expect hours_after_admitting(closing) == [0, 1, 2, none, 3]
}
