// Runs the command on meetings with a running order, plenaries, required sessions and announced
// times.
import server/scenarios { run_command }
import ./brief { Brief }
import ./conference { Conference }
import ./program { Breach, Program }
import ./samples { span_at }
import ./tool {
  Told, at, closing, expect_refusal, expect_told, hours, hurts, json_plan, one_day, opening,
  outcome, part_1, part_2, talk, with_tool,
}

fn talks(count: Size) -> List<Text> { List.filled_by(count, index => talk("T{index + 1}")) }

test "a plenary gives way to the talks that would fill its tracks" with scenarios {
  input = one_day([talk("Keynote", `"alone": true`)] + talks(4), hours(2), tracks: 2)
  with_tool(() => {
    expect outcome(input)
      == ["09:00 T1", "09:00 T2", "10:00 T3", "10:00 T4", "Keynote: no_free_track"]
  })
}

test "a plenary that's required has an hour to itself" with scenarios {
  input =
    one_day([talk("Keynote", `"alone": true, "required": true`)] + talks(4), hours(2), tracks: 2)
  with_tool(() => {
    expect outcome(input)
      == ["09:00 Keynote", "10:00 T1", "10:00 T2", "T3: no_free_track", "T4: no_free_track"]
  })
}

test "a plenary needs every track, and leaves none" with scenarios {
  (keynote, other) = (talk("Keynote", `"alone": true`), talk("Talk"))
  with_tool(() => {
    expect outcome(one_day([keynote, other], hours(1), tracks: 3))
      == ["09:00 Keynote", "Talk: no_free_track"]
    expect outcome(one_day([other, keynote], hours(1), tracks: 3))
      == ["09:00 Talk", "Keynote: no_free_track"]
  })
}

test "an unknown or repeated title in `after` is refused" with scenarios {
  (after, problem) = each(
    (`["Part One"]`, `there's no session called "Part One"`),
    (`["Part 1", "Opening", "Part 1"]`, "a title is listed twice in `after`: \"Part 1\""),
  )
  input =
    one_day([closing, talk("Part 2", "\"after\": {after}"), part_1, opening], hours(4), tracks: 2)
  with_tool(() => expect_refusal(input, "session \"Part 2\": {problem}"))
}

test "any other position is refused, with the session's title" with scenarios {
  position = each(`"middle"`, `"First"`, `""`, "1", "true", `["first"]`, `{"first": []}`)
  input = one_day([closing, talk("Part \"2\"", "\"position\": {position}")], hours(4), tracks: 2)
  with_tool(
    () => expect_refusal(
      input,
      `"sessions[1].position": must be first or last (session "Part "2"")`,
    )
  )
}

test "a circle is refused, and only sessions that are on it are named" with scenarios {
  after = `"after": ["Part 1"]`
  (sessions, later, earlier) = each(
    ([closing, part_2, talk("Part 1", after), opening], "Part 1", "Part 1"),
    (
      [
        talk("Closing", `"position": "last", "after": ["Part 2"]`),
        part_2,
        talk("Part 1", `"after": ["Part 2"]`),
        opening,
      ],
      "Part 1",
      "Part 2",
    ),
    (
      [closing, part_2, part_1, talk("Opening", `"position": "first", ` + after)],
      "Opening",
      "Part 1",
    ),
    ([closing, part_2, talk("Part 1", `"after": ["Closing"]`), opening], "Part 1", "Closing"),
  )
  input = one_day(sessions, hours(4), tracks: 2)
  with_tool(
    () => expect_refusal(
      input,
      "session \"{later}\": being after \"{earlier}\" makes the running order go in a circle",
    )
  )
}

test "the program keeps the running order, however the sessions are listed" with scenarios {
  with_tool(() => {
    expect outcome(one_day([closing, part_2, part_1, opening], hours(4), tracks: 2))
      == ["09:00 Opening", "10:00 Part 1", "11:00 Part 2", "12:00 Closing"]
  })
}

test "order passes through a session that's left out, though that costs more" with scenarios {
  sessions = [
    talk("C", `"after": ["B"]`, audience: [("World", 1)]),
    talk("B", `"after": ["A"]`, minutes: 180),
    talk("A"),
  ]
  input = one_day(sessions, hours(2), regions: [hurts("World", 10, 5)])
  with_tool(() => {
    expect outcome(input) == ["09:00 A", "10:00 C", "B: too_long"]
    expect json_plan(input).at("burdens").json() == `{"World":300}`
  })
}

test "a session with no free time after its leader says so" with scenarios {
  input = one_day([talk("Part 1", by: ["Ravi"]), part_2], hours(3))
  with_tool(() => {
    expect outcome(input) == ["11:00 Part 1", "Part 2: running_order"]
    expect_told(input, Told {
      title: "Part 2",
      reason: "running_order",
      bounds: `"after":"Part 1","before":null`,
      why: "no free slot comes after Part 1",
    })
  })
}

test "a session with no free time before its follower says so" with scenarios {
  input = one_day([part_2, talk("Part 1", by: each(["Ravi"], ["Ravi", "Ana"]))], hours(3))
  with_tool(() => {
    expect outcome(input) == ["09:00 Part 2", "Part 1: running_order"]
    expect_told(input, Told {
      title: "Part 1",
      reason: "running_order",
      bounds: `"after":null,"before":"Part 2"`,
      why: "no free slot comes before Part 2",
    })
  })
}

test "a session with no free time between the opening and the closing says so" with scenarios {
  sessions = [
    talk("Opening", `"position": "first"`, ["Tom"]),
    talk("Closing", `"position": "last"`, ["Ravi"]),
    talk("Talk"),
  ]
  input = one_day(sessions, hours(3))
  with_tool(() => {
    expect outcome(input) == ["10:00 Opening", "11:00 Closing", "Talk: running_order"]
    expect_told(input, Told {
      title: "Talk",
      reason: "running_order",
      bounds: `"after":"Opening","before":"Closing"`,
      why: "no free slot comes after Opening and before Closing",
    })
  })
}

test "of two that bound a session alike, the one that's listed first is named" with scenarios {
  sessions = [
    talk("A"),
    talk("B"),
    talk("Y", `"position": "last"`),
    talk("Z", `"position": "last"`),
    talk("Talk", `"after": ["B", "A"]`),
  ]
  input = one_day(sessions, hours(2), tracks: 3)
  with_tool(() => {
    expect_told(input, Told {
      title: "Talk",
      reason: "running_order",
      bounds: `"after":"A","before":"Y"`,
      why: "no free slot comes after A and before Y",
    })
  })
}

test "speakers are blamed only for the free times that keep the order" with scenarios {
  input = one_day(
    [talk("Part 1", by: ["Tom"]), talk("Part 2", `"after": ["Part 1"]`, ["Ana", "Ben"])],
    hours(3),
  )
  with_tool(() => {
    expect outcome(input) == ["10:00 Part 1", "Part 2: speakers_busy"]
    expect_told(input, Told {
      title: "Part 2",
      reason: "speakers_busy",
      blocked_by: [["Ben"]],
      cleared_without: ["Ben"],
      why: "hours, rest and other sessions leave no free slot for Ben",
      advice: "This clears if Ben steps down.",
    })
  })
}

const required = `"required": true`
const assembly = talk("Assembly", required, minutes: 180)

test "a required session outranks any number of optional ones, and required ones listed later"
    with scenarios {
  sessions = each(talks(3) + [assembly], [assembly, talk("T1"), talk("T2", required), talk("T3")])
  with_tool(() => {
    expect outcome(one_day(sessions, hours(3)))
      == ["09:00 Assembly", "T1: no_free_track", "T2: no_free_track", "T3: no_free_track"]
  })
}

test "two required sessions outrank one, which is reported like any other" with scenarios {
  input = one_day([assembly, talk("T1"), talk("T2", required), talk("T3", required)], hours(3))
  with_tool(() => {
    expect outcome(input) == ["09:00 T1", "10:00 T2", "11:00 T3", "Assembly: no_free_track"]
  })
}

test "a speaker's hours come before a required session" with scenarios {
  input = one_day([talk("Talk"), talk("Assembly", required, ["Ravi"])], hours(2))
  with_tool(() => {
    expect outcome(input) == ["09:00 Talk", "Assembly: speaker_hours"]
  })
}

const example: [u8] = embed "../examples/running_order.json"

test "the example has each of the fields at work" with scenarios {
  with_tool(() => {
    expect outcome(example.utf8_lossy()) == [
      "12:00 Opening",
      "13:00 Tides, part 1",
      "13:00 Posters",
      "14:00 Tides, part 2",
      "15:00 Keynote",
      "16:00 Closing",
      "Night sky: running_order",
    ]
  })
}

test "an `at` that isn't a date and time is refused, with the session's title" with scenarios {
  written = each(`"Monday"`, "10", `""`, `"2027-06-07"`, `"2027-06-07T10:00:00"`, "true", "[]")
  input = one_day([talk("Talk"), talk("Keynote", "\"at\": {written}")], hours(4), tracks: 2)
  with_tool(
    () => expect_refusal(
      input,
      `"sessions[1].at": must be a date and time, such as 2026-01-02T03:04:05Z (session "Keynote")`,
    )
  )
}

test "an `at` that isn't a whole minute is refused, with the session's title" with scenarios {
  time = each("10:00:30", "10:00:00.001")
  input =
    one_day([talk("Talk"), talk("Keynote", "\"at\": \"2027-06-07T{time}Z\"")], hours(4), tracks: 2)
  with_tool(() => expect_refusal(input, `session "Keynote": a time has to be a whole minute`))
}

fn burdens(input: Str) -> Text { json_plan(input).at("burdens").json() }

fn keynote_with(fields: Str) -> Text {
  one_day([talk("Keynote", fields, ["Ana"], audience: [("World", 1)])], hours(3), regions: [
    hurts("World", 10, 5),
  ])
}

test "a session starts at its announced time, though another is fairer and earlier" with scenarios {
  input = keynote_with(each(at("10:00"), `"at": "2027-06-07T12:00:00+02:00"`))
  with_tool(() => {
    expect outcome(input) == ["10:00 Keynote"]
    expect burdens(input) == `{"World":300}`
  })
}

test "a program made by hand may have an announced session at no other time" {
  conference = Conference.of(Brief.from_json(keynote_with(at("10:00"))))
  expect Program.of(conference, [span_at("2027-06-07T10:00", 60)]).burdens == [300]
  expect Program.of(conference, [none]).burdens == [0]

  moved = span_at(each("2027-06-07T09:00", "2027-06-07T11:00"), 60)
  expect Program.of(conference, [moved]) fails Breach.not_as_announced(0)
}

test "an `at` of null is the same as none" with scenarios {
  input = keynote_with(`"at": null`)
  with_tool(() => {
    expect outcome(input) == ["09:00 Keynote"]
    expect burdens(input) == `{"World":0}`
  })
}

test "an announced session is shown like any other" with scenarios {
  options = each("-", "--json -")
  with_tool(() => {
    expect run_command(options, input: keynote_with(at("09:00")))
      == run_command(options, input: keynote_with(""))
  })
}

test "a required session is arranged around an announced one" with scenarios {
  input = one_day([talk("Talk", required), talk("Keynote", at("09:00"))], hours(2))
  with_tool(() => { expect outcome(input) == ["09:00 Keynote", "10:00 Talk"] })
}

test "an announced session counts as required, whatever it says" with scenarios {
  announced = talk("Assembly", at("09:00") + `, "required": false`, minutes: 120)
  with_tool(() => {
    expect outcome(one_day(talks(2) + [announced], hours(2)))
      == ["09:00 Assembly", "T1: no_free_track", "T2: no_free_track"]
  })
}

test "of two that are announced for one time, the one that's listed first is held" with scenarios {
  (keynote, other) = (talk("Keynote", at("09:00")), talk("Talk", at("09:00")))
  with_tool(() => {
    expect outcome(one_day([keynote, other], hours(1))) == ["09:00 Keynote", "Talk: no_free_track"]
    expect outcome(one_day([other, keynote], hours(1))) == ["09:00 Talk", "Keynote: no_free_track"]
  })
}

test "an announced session outranks a required one, wherever it's listed" with scenarios {
  (keynote, other) = (talk("Keynote", at("09:00")), talk("Talk", required))
  input = one_day(each([keynote, other], [other, keynote]), hours(1))
  with_tool(() => {
    expect outcome(input) == ["09:00 Keynote", "Talk: no_free_track"]
  })
}

const long_keynote = talk("Keynote", at("09:00"), minutes: 120)

test "an announced session outranks two required ones" with scenarios {
  input = one_day([talk("A", required), talk("B", required), long_keynote], hours(2))
  with_tool(() => {
    expect outcome(input) == ["09:00 Keynote", "A: no_free_track", "B: no_free_track"]
  })
}

test "two announced sessions outrank one, even if it's listed first" with scenarios {
  (a, b) = (talk("A", at("09:00")), talk("B", at("10:00")))
  input = one_day(each([a, b, long_keynote], [long_keynote, a, b]), hours(2))
  with_tool(() => {
    expect outcome(input) == ["09:00 A", "10:00 B", "Keynote: no_free_track"]
  })
}

test "a required session is left out if it can't end before its announced follower" with scenarios {
  sessions = [
    talk("Part 1", required, minutes: 120),
    talk("Part 2", at("10:00") + `, "after": ["Part 1"]`),
  ]
  input = one_day(sessions, hours(3), tracks: 2)
  with_tool(() => {
    expect outcome(input) == ["10:00 Part 2", "Part 1: running_order"]
    expect_told(input, Told {
      title: "Part 1",
      reason: "running_order",
      bounds: `"after":null,"before":"Part 2"`,
      why: "no free slot comes before Part 2",
    })
  })
}

test "an announced time doesn't fix the track" with scenarios {
  sessions = [talk("A", at("10:00")), talk("B", at("09:00"), minutes: 120)]
  with_tool(() => {
    plan = json_plan(one_day(sessions, hours(2), tracks: 2))
    expect plan.at("program").item(1).at("title").text() == "A"
    expect plan.at("program").item(1).at("track").int() == 2
  })
}

// The hour from 09:00 hurts in the East, and the hour from 10:00 in the West.
fn two_regions(keynote_at: Str) -> Text {
  audience: List<(Text, Int)> = [("East", 1), ("West", 1)]
  sessions = [talk("Talk", audience: audience), talk("Keynote", at(keynote_at), audience: audience)]
  one_day(sessions, hours(2), tracks: 2, regions: [hurts("East", 9, 5), hurts("West", 10, 5)])
}

test "an announced session's scores count when the others' times are chosen" with scenarios {
  with_tool(() => {
    expect outcome(two_regions("09:00")) == ["09:00 Keynote", "10:00 Talk"]
    expect outcome(two_regions("10:00")) == ["09:00 Talk", "10:00 Keynote"]
    for time in ["09:00", "10:00"] {
      expect burdens(two_regions(time)) == `{"East":300,"West":300}`
    }
  })
}

test "a session that's after an announced one waits for it" with scenarios {
  input = one_day([talk("Part 1", at("11:00")), part_2], hours(4), tracks: 2)
  with_tool(() => { expect outcome(input) == ["11:00 Part 1", "12:00 Part 2"] })
}

test "a session is left out if no slot offers its announced time" with scenarios {
  fields = each(
    at("08:00"),
    at("09:30"),
    at("11:00"),
    at("12:00"),
    `"at": "0000-01-01T00:00:00Z"`,
    `"at": "9999-12-31T23:59:00Z"`,
  )
  input = one_day([talk("Keynote", fields, ["Ana", "Ravi"], minutes: 120), talk("Talk")], hours(3))
  with_tool(() => {
    expect outcome(input) == ["09:00 Talk", "Keynote: not_offered"]
    expect_told(input, Told {
      title: "Keynote",
      reason: "not_offered",
      why: "no slot offers its announced time",
    })
  })
}

test "a speaker's hours come before an announced time, and the session isn't moved" with scenarios {
  input = one_day([talk("Keynote", at("09:00"), ["Ana", "Ravi"]), talk("Talk")], hours(4))
  with_tool(() => {
    expect outcome(input) == ["09:00 Talk", "Keynote: speaker_hours"]
    expect_told(input, Told {
      title: "Keynote",
      reason: "speaker_hours",
      blocked_by: [["Ravi"]],
      cleared_without: ["Ravi"],
      why: "its announced time is outside the allowed hours for Ravi",
      advice: "This clears if Ravi steps down.",
    })
  })
}

test "nothing is announced into a plenary, though there's a track and a later hour" with scenarios {
  sessions = [talk("Keynote", at("09:00") + `, "alone": true`), talk("Talk", at("09:00"))]
  with_tool(() => {
    expect_told(one_day(sessions, hours(3), tracks: 2), Told {
      title: "Talk",
      reason: "no_free_track",
      why: "other sessions leave no room at its announced time",
    })
  })
}

test "the running order comes before an announced time" with scenarios {
  sessions = [talk("Part 1", at("10:00")), talk("Part 2", at("09:00") + `, "after": ["Part 1"]`)]
  with_tool(() => {
    expect_told(one_day(sessions, hours(3)), Told {
      title: "Part 2",
      reason: "running_order",
      bounds: `"after":"Part 1","before":null`,
      why: "its announced time doesn't come after Part 1",
    })
  })
}

test "a speaker isn't in two sessions that were announced for one time" with scenarios {
  sessions = [talk("Keynote", at("09:00"), ["Ana"]), talk("Panel", at("09:00"), ["Ben", "Ana"])]
  with_tool(() => {
    expect_told(one_day(sessions, hours(3), tracks: 2), Told {
      title: "Panel",
      reason: "speakers_busy",
      blocked_by: [["Ana"]],
      cleared_without: ["Ana"],
      why: "rest and other sessions rule out its announced time for Ana",
      advice: "This clears if Ana steps down.",
    })
  })
}

test "a speaker's rest comes before an announced time" with scenarios {
  sessions = [
    talk("Evening", at("19:00"), ["Ana"]),
    talk("Morning", `"at": "2027-06-08T06:00:00Z"`, ["Ana"]),
  ]
  input = one_day(sessions, hours(30)).replace(`"min_rest_minutes": 0`, `"min_rest_minutes": 660`)
  with_tool(() => {
    expect outcome(input) == ["19:00 Evening", "Morning: speakers_busy"]
  })
}
