// What the command says of a session that's left out.
import server/scenarios
import ./samples { meeting }
import ./tool {
  Told, at, expect_told, hours, hours_from, one_day, outcome, part_2, required, talk, with_tool,
}

// Each session's title is its speakers' names.
fn panels(titles: [Str], starts: [Str] = ["09:00", "15:00"], tracks: Int = 1) -> Text {
  sessions = titles.map(title => talk(title, by: title.words().map(name => "{name}")))
  one_day(sessions, hours_from(starts), tracks)
}

// Whose stepping down would help

test "of a speaker who clashes with two others, it's said that only their stepping down helps"
    with scenarios {
  input = if each(true, false) {
    panels(["Ben Ravi Uma"])
  } else {
    panels(["Ben Ravi Uma", "Ben", "Ravi"])
  }

  with_tool(() => {
    expect_told(input, Told {
      title: "Ben Ravi Uma",
      reason: "speaker_hours",
      blocked_by: [["Ben", "Ravi"]],
      cleared_without: ["Ben"],
      why: "no slot is within the allowed hours for Ben and Ravi together",
      advice: "This clears if Ben steps down.",
    })
  })
}

test "the example's panel clears without either of two speakers" with scenarios {
  with_tool(() => {
    expect_told(meeting.utf8_lossy(), Told {
      title: "Open data panel",
      reason: "speaker_hours",
      blocked_by: [["Ben", "Ravi"]],
      cleared_without: ["Ben", "Ravi"],
      why: "no slot is within the allowed hours for Ben and Ravi together",
      advice: "This clears if Ben or Ravi steps down.",
    })
  })
}

test "any number may be listed, in the order of the session's speakers" with scenarios {
  // Each of the three misses just one of the slots.
  input = panels(["Uma Ana Ravi"], ["14:00", "15:00", "16:00"])
    .replace(`"Ana": {`, `"Ana": { "forbidden": ["14:00-15:00"],`)
    .replace(`"Ravi": {`, `"Ravi": { "forbidden": ["15:00-16:00"],`)
    .replace(`"Uma": {`, `"Uma": { "forbidden": ["16:00-17:00"],`)
  with_tool(() => {
    expect_told(input, Told {
      title: "Uma Ana Ravi",
      reason: "speaker_hours",
      blocked_by: [["Uma", "Ana", "Ravi"]],
      cleared_without: ["Uma", "Ana", "Ravi"],
      why: "no slot is within the allowed hours for Uma, Ana and Ravi together",
      advice: "This clears if Uma or Ana or Ravi steps down.",
    })
  })
}

test "nobody is listed if more than one would have to step down" with scenarios {
  advice = "More than one speaker would have to step down."
  with_tool(() => {
    expect_told(panels(["Ben Bea Ravi Uma"]), Told {
      title: "Ben Bea Ravi Uma",
      reason: "speaker_hours",
      blocked_by: [["Ben", "Ravi"], ["Bea", "Uma"]],
      why: "no slot is within the allowed hours for Ben and Ravi together, or for Bea and Uma together",
      advice,
    })

    expect_told(panels(["Ben", "Ana Ben Bea"]), Told {
      title: "Ana Ben Bea",
      reason: "speakers_busy",
      blocked_by: [["Ben"], ["Bea"]],
      why: "hours, rest and other sessions leave no free slot for Ben, or for Bea",
      advice,
    })
  })
}

test "a speaker is listed if the session would fit this program without them" with scenarios {
  with_tool(() => {
    expect_told(panels(["Ben", "Ana Ben"]), Told {
      title: "Ana Ben",
      reason: "speakers_busy",
      blocked_by: [["Ben"]],
      cleared_without: ["Ben"],
      why: "hours, rest and other sessions leave no free slot for Ben",
      advice: "This clears if Ben steps down.",
    })

    expect_told(panels(["Ravi", "Uma Ravi"], ["15:00"], tracks: 2), Told {
      title: "Uma Ravi",
      reason: "speakers_busy",
      blocked_by: [["Ravi"]],
      cleared_without: ["Ravi"],
      why: "hours, rest and other sessions leave no free slot for Ravi",
      advice: "This clears if Ravi steps down.",
    })
  })
}

test "there's no advice for a talk by one speaker, or when it isn't down to the speakers"
    with scenarios {
  with_tool(() => {
    expect_told(panels(["Ravi"], ["09:00"]), Told {
      title: "Ravi",
      reason: "speaker_hours",
      blocked_by: [["Ravi"]],
      cleared_without: ["Ravi"],
      why: "no slot is within the allowed hours for Ravi",
    })

    expect_told(panels(["Ravi Uma", "Ravi"], ["15:00"], tracks: 2), Told {
      title: "Ravi",
      reason: "speakers_busy",
      blocked_by: [["Ravi"]],
      cleared_without: ["Ravi"],
      why: "hours, rest and other sessions leave no free slot for Ravi",
    })

    for title in ["Ana", "Ana Uma"] {
      expect_told(panels(["Ben", "Ravi", title]), Told {
        title,
        reason: "no_free_track",
        why: "every track is taken whenever it could run",
      })

      expect_told(panels([title], []), Told {
        title,
        reason: "too_long",
        why: "no slot is long enough",
      })
    }
  })
}

// The running order

test "a session with no free time after its leader says so" with scenarios {
  input = one_day([talk("Part 1", by: ["Ravi"]), part_2], hours(3))
  with_tool(() => {
    expect outcome(input) == ["11:00 Part 1", "Part 2: running_order"]
    expect_told(input, Told {
      title: "Part 2",
      reason: "running_order",
      bounds: `"after":"Part 1","before":null`,
      why: "no free slot comes after Part 1",
    })
  })
}

test "a session with no free time before its follower says so" with scenarios {
  input = one_day([part_2, talk("Part 1", by: each(["Ravi"], ["Ravi", "Ana"]))], hours(3))
  with_tool(() => {
    expect outcome(input) == ["09:00 Part 2", "Part 1: running_order"]
    expect_told(input, Told {
      title: "Part 1",
      reason: "running_order",
      bounds: `"after":null,"before":"Part 2"`,
      why: "no free slot comes before Part 2",
    })
  })
}

test "a session with no free time between the opening and the closing says so" with scenarios {
  sessions = [
    talk("Opening", `"position": "first"`, ["Tom"]),
    talk("Closing", `"position": "last"`, ["Ravi"]),
    talk("Talk"),
  ]
  input = one_day(sessions, hours(3))
  with_tool(() => {
    expect outcome(input) == ["10:00 Opening", "11:00 Closing", "Talk: running_order"]
    expect_told(input, Told {
      title: "Talk",
      reason: "running_order",
      bounds: `"after":"Opening","before":"Closing"`,
      why: "no free slot comes after Opening and before Closing",
    })
  })
}

test "of two that bound a session alike, the one that's listed first is named" with scenarios {
  sessions = [
    talk("A"),
    talk("B"),
    talk("Y", `"position": "last"`),
    talk("Z", `"position": "last"`),
    talk("Talk", `"after": ["B", "A"]`),
  ]
  input = one_day(sessions, hours(2), tracks: 3)
  with_tool(() => {
    expect_told(input, Told {
      title: "Talk",
      reason: "running_order",
      bounds: `"after":"A","before":"Y"`,
      why: "no free slot comes after A and before Y",
    })
  })
}

test "speakers are blamed only for the free times that keep the order" with scenarios {
  input = one_day(
    [talk("Part 1", by: ["Tom"]), talk("Part 2", `"after": ["Part 1"]`, ["Ana", "Ben"])],
    hours(3),
  )
  with_tool(() => {
    expect outcome(input) == ["10:00 Part 1", "Part 2: speakers_busy"]
    expect_told(input, Told {
      title: "Part 2",
      reason: "speakers_busy",
      blocked_by: [["Ben"]],
      cleared_without: ["Ben"],
      why: "hours, rest and other sessions leave no free slot for Ben",
      advice: "This clears if Ben steps down.",
    })
  })
}

test "a required session is left out if it can't end before its announced follower" with scenarios {
  sessions = [
    talk("Part 1", required, minutes: 120),
    talk("Part 2", at("10:00") + `, "after": ["Part 1"]`),
  ]
  input = one_day(sessions, hours(3), tracks: 2)
  with_tool(() => {
    expect outcome(input) == ["10:00 Part 2", "Part 1: running_order"]
    expect_told(input, Told {
      title: "Part 1",
      reason: "running_order",
      bounds: `"after":null,"before":"Part 2"`,
      why: "no free slot comes before Part 2",
    })
  })
}

// Announced times

test "a session is left out if no slot offers its announced time" with scenarios {
  fields = each(
    at("08:00"),
    at("09:30"),
    at("11:00"),
    at("12:00"),
    `"at": "0000-01-01T00:00:00Z"`,
    `"at": "9999-12-31T23:59:00Z"`,
  )
  input = one_day([talk("Keynote", fields, ["Ana", "Ravi"], minutes: 120), talk("Talk")], hours(3))
  with_tool(() => {
    expect outcome(input) == ["09:00 Talk", "Keynote: not_offered"]
    expect_told(input, Told {
      title: "Keynote",
      reason: "not_offered",
      why: "no slot offers its announced time",
    })
  })
}

test "a speaker's hours come before an announced time, and the session isn't moved" with scenarios {
  input = one_day([talk("Keynote", at("09:00"), ["Ana", "Ravi"]), talk("Talk")], hours(4))
  with_tool(() => {
    expect outcome(input) == ["09:00 Talk", "Keynote: speaker_hours"]
    expect_told(input, Told {
      title: "Keynote",
      reason: "speaker_hours",
      blocked_by: [["Ravi"]],
      cleared_without: ["Ravi"],
      why: "its announced time is outside the allowed hours for Ravi",
      advice: "This clears if Ravi steps down.",
    })
  })
}

test "nothing is announced into a plenary, though there's a track and a later hour" with scenarios {
  sessions = [talk("Keynote", at("09:00") + `, "alone": true`), talk("Talk", at("09:00"))]
  with_tool(() => {
    expect_told(one_day(sessions, hours(3), tracks: 2), Told {
      title: "Talk",
      reason: "no_free_track",
      why: "other sessions leave no room at its announced time",
    })
  })
}

test "the running order comes before an announced time" with scenarios {
  sessions = [talk("Part 1", at("10:00")), talk("Part 2", at("09:00") + `, "after": ["Part 1"]`)]
  with_tool(() => {
    expect_told(one_day(sessions, hours(3)), Told {
      title: "Part 2",
      reason: "running_order",
      bounds: `"after":"Part 1","before":null`,
      why: "its announced time doesn't come after Part 1",
    })
  })
}

test "a session that's announced for before the opening names both its bounds" with scenarios {
  sessions = [
    talk("Opening", at("10:00") + `, "position": "first"`),
    talk("Closing", at("12:00") + `, "position": "last"`),
    talk("Talk", at("09:00")),
  ]
  input = one_day(sessions, hours(4))
  with_tool(() => {
    expect outcome(input) == ["10:00 Opening", "12:00 Closing", "Talk: running_order"]
    expect_told(input, Told {
      title: "Talk",
      reason: "running_order",
      bounds: `"after":"Opening","before":"Closing"`,
      why: "its announced time doesn't come after Opening and before Closing",
    })
  })
}

test "a speaker isn't in two sessions that were announced for one time" with scenarios {
  sessions = [talk("Keynote", at("09:00"), ["Ana"]), talk("Panel", at("09:00"), ["Ben", "Ana"])]
  with_tool(() => {
    expect_told(one_day(sessions, hours(3), tracks: 2), Told {
      title: "Panel",
      reason: "speakers_busy",
      blocked_by: [["Ana"]],
      cleared_without: ["Ana"],
      why: "rest and other sessions rule out its announced time for Ana",
      advice: "This clears if Ana steps down.",
    })
  })
}

test "a speaker's rest comes before an announced time" with scenarios {
  sessions = [
    talk("Evening", at("19:00"), ["Ana"]),
    talk("Morning", `"at": "2027-06-08T06:00:00Z"`, ["Ana"]),
  ]
  input = one_day(sessions, hours(30)).replace(`"min_rest_minutes": 0`, `"min_rest_minutes": 660`)
  with_tool(() => {
    expect outcome(input) == ["19:00 Evening", "Morning: speakers_busy"]
  })
}
