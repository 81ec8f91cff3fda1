// Which sessions the command holds, and when.
import server/scenarios { run_command }
import ./tool {
  at, closing, hours, hours_from, hurts, json_plan, one_day, opening, outcome, part_1, part_2,
  required, talk, with_tool,
}

const example: [u8] = embed "../examples/running_order.json"

const assembly = talk("Assembly", required, minutes: 180)
const long_keynote = talk("Keynote", at("09:00"), minutes: 120)

fn talks(count: Size) -> List<Text> { List.filled_by(count, index => talk("T{index + 1}")) }

fn keynote_with(fields: Str) -> Text {
  keynote = talk("Keynote", fields, ["Ana"], audience: [("World", 1)])
  one_day([keynote], hours(3), regions: [hurts("World", 10, 5)])
}

// The hour from 09:00 hurts in the East, and the hour from 10:00 in the West.
fn two_regions(keynote_at: Str) -> Text {
  audience: List<(Text, Int)> = [("East", 1), ("West", 1)]
  sessions = [talk("Talk", audience: audience), talk("Keynote", at(keynote_at), audience: audience)]
  one_day(sessions, hours(2), tracks: 2, regions: [hurts("East", 9, 5), hurts("West", 10, 5)])
}

fn burdens(input: Str) -> Text { json_plan(input).at("burdens").json() }

// Fairness

test "a session that can't be held counts toward its region's size" with scenarios {
  regions = [hurts("East", 9, 10), hurts("West", 10, 2)]
  small = talk("Talk", audience: [("East", 10), ("West", 10)])
  giant = talk("Giant", minutes: 180, audience: [("East", 100)])
  with_tool(() => {
    alone = one_day([small], hours(2), regions: regions)
    expect outcome(alone) == ["10:00 Talk"]
    expect burdens(alone) == `{"East":0,"West":1200}`

    both = one_day([small, giant], hours(2), regions: regions)
    expect outcome(both) == ["09:00 Talk", "Giant: too_long"]
    expect burdens(both) == `{"East":6000,"West":0}`
  })
}

// Plenaries

test "a plenary gives way to the talks that would fill its tracks" with scenarios {
  input = one_day([talk("Keynote", `"alone": true`)] + talks(4), hours(2), tracks: 2)
  with_tool(() => {
    expect outcome(input)
      == ["09:00 T1", "09:00 T2", "10:00 T3", "10:00 T4", "Keynote: no_free_track"]
  })
}

test "a plenary that's required has an hour to itself" with scenarios {
  input =
    one_day([talk("Keynote", `"alone": true, "required": true`)] + talks(4), hours(2), tracks: 2)
  with_tool(() => {
    expect outcome(input)
      == ["09:00 Keynote", "10:00 T1", "10:00 T2", "T3: no_free_track", "T4: no_free_track"]
  })
}

test "a plenary needs every track, and leaves none" with scenarios {
  (keynote, other) = (talk("Keynote", `"alone": true`), talk("Talk"))
  with_tool(() => {
    expect outcome(one_day([keynote, other], hours(1), tracks: 3))
      == ["09:00 Keynote", "Talk: no_free_track"]
    expect outcome(one_day([other, keynote], hours(1), tracks: 3))
      == ["09:00 Talk", "Keynote: no_free_track"]
  })
}

// The running order

test "the program keeps the running order, however the sessions are listed" with scenarios {
  with_tool(() => {
    expect outcome(one_day([closing, part_2, part_1, opening], hours(4), tracks: 2))
      == ["09:00 Opening", "10:00 Part 1", "11:00 Part 2", "12:00 Closing"]
  })
}

test "order passes through a session that's left out, though that costs more" with scenarios {
  sessions = [
    talk("C", `"after": ["B"]`, audience: [("World", 1)]),
    talk("B", `"after": ["A"]`, minutes: 180),
    talk("A"),
  ]
  input = one_day(sessions, hours(2), regions: [hurts("World", 10, 5)])
  with_tool(() => {
    expect outcome(input) == ["09:00 A", "10:00 C", "B: too_long"]
    expect burdens(input) == `{"World":300}`
  })
}

test "the example has each of the fields at work" with scenarios {
  with_tool(() => {
    expect outcome(example.utf8_lossy()) == [
      "12:00 Opening",
      "13:00 Tides, part 1",
      "13:00 Posters",
      "14:00 Tides, part 2",
      "15:00 Keynote",
      "16:00 Closing",
      "Night sky: running_order",
    ]
  })
}

// Announced times

test "a session starts at its announced time, though another is fairer and earlier" with scenarios {
  input = keynote_with(each(at("10:00"), `"at": "2027-06-07T12:00:00+02:00"`))
  with_tool(() => {
    expect outcome(input) == ["10:00 Keynote"]
    expect burdens(input) == `{"World":300}`
  })
}

test "an `at` of null is the same as none" with scenarios {
  input = keynote_with(`"at": null`)
  with_tool(() => {
    expect outcome(input) == ["09:00 Keynote"]
    expect burdens(input) == `{"World":0}`
  })
}

test "an `at` is read to the microsecond, and finer digits are ignored" with scenarios {
  input = one_day([talk("Talk", `"at": "2027-06-07T10:00:00.0000009Z"`)], hours(2))
  with_tool(() => { expect outcome(input) == ["10:00 Talk"] })
}

test "a time between a slot's steps is held only if another slot offers it" with scenarios {
  posters = talk("Posters", at("09:30"))
  with_tool(() => {
    expect outcome(one_day([posters], hours(3))) == ["Posters: not_offered"]
    expect outcome(one_day([posters], hours(3) + hours_from(["09:30"]))) == ["09:30 Posters"]
  })
}

test "an announced session is shown like any other" with scenarios {
  options = each("-", "--json -")
  with_tool(() => {
    expect run_command(options, input: keynote_with(at("09:00")))
      == run_command(options, input: keynote_with(""))
  })
}

test "an announced time doesn't fix the track" with scenarios {
  sessions = [talk("A", at("10:00")), talk("B", at("09:00"), minutes: 120)]
  with_tool(() => {
    plan = json_plan(one_day(sessions, hours(2), tracks: 2))
    expect plan.at("program").item(1).at("title").text() == "A"
    expect plan.at("program").item(1).at("track").int() == 2
  })
}

test "an announced session's scores count when the others' times are chosen" with scenarios {
  with_tool(() => {
    expect outcome(two_regions("09:00")) == ["09:00 Keynote", "10:00 Talk"]
    expect outcome(two_regions("10:00")) == ["09:00 Talk", "10:00 Keynote"]
    for time in ["09:00", "10:00"] {
      expect burdens(two_regions(time)) == `{"East":300,"West":300}`
    }
  })
}

test "a required session is arranged around an announced one" with scenarios {
  input = one_day([talk("Talk", required), talk("Keynote", at("09:00"))], hours(2))
  with_tool(() => { expect outcome(input) == ["09:00 Keynote", "10:00 Talk"] })
}

test "a session that's after an announced one waits for it" with scenarios {
  input = one_day([talk("Part 1", at("11:00")), part_2], hours(4), tracks: 2)
  with_tool(() => { expect outcome(input) == ["11:00 Part 1", "12:00 Part 2"] })
}

// Which sessions outrank which

test "a required session outranks any number of optional ones, and required ones listed later"
    with scenarios {
  sessions = each(talks(3) + [assembly], [assembly, talk("T1"), talk("T2", required), talk("T3")])
  with_tool(() => {
    expect outcome(one_day(sessions, hours(3)))
      == ["09:00 Assembly", "T1: no_free_track", "T2: no_free_track", "T3: no_free_track"]
  })
}

test "two required sessions outrank one, which is reported like any other" with scenarios {
  input = one_day([assembly, talk("T1"), talk("T2", required), talk("T3", required)], hours(3))
  with_tool(() => {
    expect outcome(input) == ["09:00 T1", "10:00 T2", "11:00 T3", "Assembly: no_free_track"]
  })
}

test "a required session doesn't make its leader required" with scenarios {
  sessions = [talk("Talk", by: ["Tom"]), part_1, talk("Part 2", required + `, "after": ["Part 1"]`)]
  with_tool(() => {
    expect outcome(one_day(sessions, hours(2)))
      == ["09:00 Part 2", "10:00 Talk", "Part 1: no_free_track"]
  })
}

test "being first doesn't make a session required, and a null position is none" with scenarios {
  other = talk("Talk", `"position": null`)
  required_opening = talk("Opening", required + `, "position": "first"`)
  with_tool(() => {
    expect outcome(one_day([other, opening], hours(1))) == ["09:00 Talk", "Opening: no_free_track"]
    expect outcome(one_day([other, required_opening], hours(1)))
      == ["09:00 Opening", "Talk: no_free_track"]
  })
}

test "a speaker's hours come before a required session" with scenarios {
  input = one_day([talk("Talk"), talk("Assembly", required, ["Ravi"])], hours(2))
  with_tool(() => {
    expect outcome(input) == ["09:00 Talk", "Assembly: speaker_hours"]
  })
}

test "an announced session counts as required, whatever it says" with scenarios {
  announced = talk("Assembly", at("09:00") + `, "required": false`, minutes: 120)
  with_tool(() => {
    expect outcome(one_day(talks(2) + [announced], hours(2)))
      == ["09:00 Assembly", "T1: no_free_track", "T2: no_free_track"]
  })
}

test "of two that are announced for one time, the one that's listed first is held" with scenarios {
  (keynote, other) = (talk("Keynote", at("09:00")), talk("Talk", at("09:00")))
  with_tool(() => {
    expect outcome(one_day([keynote, other], hours(1))) == ["09:00 Keynote", "Talk: no_free_track"]
    expect outcome(one_day([other, keynote], hours(1))) == ["09:00 Talk", "Keynote: no_free_track"]
  })
}

test "an announced session outranks a required one, wherever it's listed" with scenarios {
  (keynote, other) = (talk("Keynote", at("09:00")), talk("Talk", required))
  input = one_day(each([keynote, other], [other, keynote]), hours(1))
  with_tool(() => {
    expect outcome(input) == ["09:00 Keynote", "Talk: no_free_track"]
  })
}

test "an announced session outranks two required ones" with scenarios {
  input = one_day([talk("A", required), talk("B", required), long_keynote], hours(2))
  with_tool(() => {
    expect outcome(input) == ["09:00 Keynote", "A: no_free_track", "B: no_free_track"]
  })
}

test "two announced sessions outrank one, even if it's listed first" with scenarios {
  (a, b) = (talk("A", at("09:00")), talk("B", at("10:00")))
  input = one_day(each([a, b, long_keynote], [long_keynote, a, b]), hours(2))
  with_tool(() => {
    expect outcome(input) == ["09:00 A", "10:00 B", "Keynote: no_free_track"]
  })
}
