// The command's output, options and exit codes. Its other tests are in placing.tests, reasons.tests
// and refusals.tests.
import json
import server/scenarios { CommandResult, run_command }
import ./samples { meeting }
import ./tool { with_tool }

// The only slot begins at 21:40 in Delhi, which is 20 minutes before the hours start to hurt.
const evening = `
  {
    "discomfort": {
      "weekday": [0, 0, 0, 0, 0, 0, 0, 0, 0, 0, 0, 0, 0, 0, 0, 0, 0, 0, 0, 0, 0, 0, 4, 6],
      "weekend": [9, 9, 9, 9, 9, 9, 9, 9, 9, 9, 9, 9, 9, 9, 9, 9, 9, 9, 9, 9, 9, 9, 9, 9]
    },
    "regions": { "Asia": { "past_burden": 5 } },
    "places": { "Delhi": { "region": "Asia", "offset": "+05:30", "weekend": ["sun"] } },
    "speakers": {
      "Ravi": { "place": "Delhi", "awake": "07:00-23:00", "min_rest_minutes": 600 },
      "Uma": { "place": "Delhi", "awake": "06:00-22:00", "min_rest_minutes": 600 }
    },
    "sessions": [
      { "title": "Talk", "minutes": 45, "speakers": ["Ravi"], "audience": { "Delhi": 10 } },
      { "title": "Panel", "minutes": 45, "speakers": ["Ravi", "Uma"], "audience": {} }
    ],
    "slots": [{ "start": "2027-01-06T16:10:00Z", "minutes": 60 }]
  }
  `

// Two tracks for an hour and a half, with a session that's left out for each of the reasons.
const crowded = `
  {
    "discomfort": {
      "weekday": [0, 0, 0, 0, 0, 0, 0, 0, 0, 0, 0, 0, 1, 2, 0, 0, 0, 0, 0, 0, 3, 4, 0, 0],
      "weekend": [9, 9, 9, 9, 9, 9, 9, 9, 9, 9, 9, 9, 9, 9, 9, 9, 9, 9, 9, 9, 9, 9, 9, 9]
    },
    "regions": { "West": { "members": 8 }, "East": { "past_burden": 7 } },
    "places": {
      "Accra": { "region": "West", "offset": "+00:00", "weekend": [] },
      "Perth": { "region": "East", "offset": "+08:00", "weekend": [] }
    },
    "speakers": {
      "Ama": { "place": "Accra", "awake": "07:00-23:00", "min_rest_minutes": 600 },
      "Bo": { "place": "Accra", "awake": "14:00-23:00", "min_rest_minutes": 600 },
      "Cy": { "place": "Perth", "awake": "07:00-21:00", "min_rest_minutes": 600 },
      "Di": { "place": "Perth", "awake": "21:00-07:00", "min_rest_minutes": 600 },
      "Ed": { "place": "Perth", "awake": "07:00-23:00", "min_rest_minutes": 600 }
    },
    "sessions": [
      { "title": "Keynote", "minutes": 60, "speakers": ["Ed", "Ama"], "audience": { "Accra": 2 } },
      { "title": "Demo", "minutes": 60, "speakers": ["Cy"], "audience": { "Accra": 1, "Perth": 5 } },
      { "title": "Marathon", "minutes": 91, "speakers": ["Bo"], "audience": {} },
      { "title": "Panel", "minutes": 30, "speakers": ["Bo", "Cy", "Di", "Ed"], "audience": {} },
      { "title": "Posters", "minutes": 60, "speakers": [], "audience": {} },
      { "title": "Closing", "minutes": 30, "speakers": ["Ama"], "audience": { "Accra": 2 } },
      { "title": "Encore", "minutes": 30, "speakers": ["Di", "Ama"], "audience": {} }
    ],
    "slots": [{ "start": "2027-01-06T12:00:00Z", "minutes": 90, "every": 60 }],
    "tracks": 2
  }
  `

test "a plan is printed for people, and a session that's left out makes the exit code 1"
    with scenarios {
  stdout = """
    Start (UTC)       Minutes  Track  Session  Speakers' local times
    2027-01-06 16:10       45      1  Talk     Ravi (wed 21:40)

    Scores             Asia
      Talk            1,000
    Burden            1,000
    With past burden  1,005
    Per member        100.5

    Not placed
      Panel: no slot is within the allowed hours for Uma
        This clears if Uma steps down.

    No program is better.

    """
  with_tool(() => {
    expect run_command("-", input: evening) == CommandResult { exit_code: 1, stdout }
  })
}

test "a plan is printed as JSON" with scenarios {
  expected = `{"program":[{"title":"Talk","start":"2027-01-06T16:10:00.000Z",`
    + `"end":"2027-01-06T16:55:00.000Z","track":1,"speakers":["Ravi"],"scores":{"Asia":1000}}],`
    + `"burdens":{"Asia":1000},`
    + `"unplaced":[{"title":"Panel","reason":"speaker_hours","blocked_by":[["Uma"]],`
    + `"cleared_without":["Uma"]}],`
    + `"is_best":true}`
  with_tool(() => {
    expect run_command("--json -", input: evening)
      == CommandResult { exit_code: 1, stdout: json.pretty(expected) + "\n" }
  })
}

test "the text gives each session's track, and each reason for leaving one out" with scenarios {
  stdout = """
    Start (UTC)       Minutes  Track  Session  Speakers' local times
    2027-01-06 12:00       60      1  Keynote  Ed (wed 20:00), Ama (wed 12:00)
    2027-01-06 12:00       60      2  Demo     Cy (wed 20:00)
    2027-01-06 13:00       30      1  Closing  Ama (wed 13:00)

    Scores            West   East
      Keynote          120      0
      Demo              60    900
      Closing          120      0
    Burden             300    900
    With past burden   300    907
    Per member        37.5  181.4

    Not placed
      Marathon: no slot is long enough
      Panel: no slot is within the allowed hours for Bo, or for Cy and Di together
        More than one speaker would have to step down.
      Posters: every track is taken whenever it could run
      Encore: hours, rest and other sessions leave no free slot for Ama
        This clears if Ama steps down.

    No program is better.

    """
  with_tool(() => {
    expect run_command("-", input: crowded) == CommandResult { exit_code: 1, stdout }
  })
}

test "the JSON gives each session's track, and each reason for leaving one out" with scenarios {
  expected = `{"program":[{"title":"Keynote","start":"2027-01-06T12:00:00.000Z",`
    + `"end":"2027-01-06T13:00:00.000Z","track":1,"speakers":["Ed","Ama"],`
    + `"scores":{"West":120,"East":0}},`
    + `{"title":"Demo","start":"2027-01-06T12:00:00.000Z",`
    + `"end":"2027-01-06T13:00:00.000Z","track":2,"speakers":["Cy"],`
    + `"scores":{"West":60,"East":900}},`
    + `{"title":"Closing","start":"2027-01-06T13:00:00.000Z",`
    + `"end":"2027-01-06T13:30:00.000Z","track":1,"speakers":["Ama"],`
    + `"scores":{"West":120,"East":0}}],`
    + `"burdens":{"West":300,"East":900},`
    + `"unplaced":[{"title":"Marathon","reason":"too_long","blocked_by":[],"cleared_without":[]},`
    + `{"title":"Panel","reason":"speaker_hours","blocked_by":[["Bo"],["Cy","Di"]],`
    + `"cleared_without":[]},`
    + `{"title":"Posters","reason":"no_free_track","blocked_by":[],"cleared_without":[]},`
    + `{"title":"Encore","reason":"speakers_busy","blocked_by":[["Ama"]],"cleared_without":["Ama"]}],`
    + `"is_best":true}`
  with_tool(() => {
    expect run_command("--json -", input: crowded)
      == CommandResult { exit_code: 1, stdout: json.pretty(expected) + "\n" }
  })
}

test "a name can't send control codes to the terminal" with scenarios {
  input = evening.replace(each("Talk", "Panel", "Ravi", "Uma", "Asia"), `\u001b[2J`)
  with_tool(() => {
    printed = run_command("-", input: input).stdout
    expect printed.contains("[2J") and not printed.has(27)
  })
}

test "a search with too little effort to finish doesn't call its program the best" with scenarios {
  with_tool(() => {
    finished = run_command("-", input: crowded).stdout
    expect run_command("--effort 0 -", input: crowded).stdout == finished.replace(
      "No program is better.",
      "This is the best program that was found. A higher --effort may find a fuller or fairer one.",
    )
    expect run_command("--json --effort 0 -", input: crowded).stdout
      == run_command("--json -", input: crowded).stdout
        .replace(`"is_best": true`, `"is_best": false`)
  })
}

test "the command prints the library's plan for the effort that it's given" with scenarios {
  effort = each(0, 50_000)
  expected = report.as_json(fair_hours.plan(Brief.from_json(meeting), effort))
  with_tool(() => {
    expect run_command("--json --effort {effort} -", input: meeting.utf8_lossy()).stdout == expected
  })
}

test "a brief is read from the file that's named" with scenarios {
  (options, input) =
    (each("", "--json ", "--effort 0 ", "--json --effort 0 "), each(evening, crowded))
  with_tool(() => {
    scenarios.write_file("brief.json", input)
    expect run_command("{options}brief.json") == run_command("{options}-", input: input)
  })
}

test "a whole program exits with 0" with scenarios {
  input =
    evening.replace(`"slots": [`, `"slots": [{ "start": "2027-01-06T08:00:00Z", "minutes": 45 },`)
  with_tool(() => { expect run_command("-", input: input).exit_code == 0 })
}

test "a brief that's missing, malformed or mistaken exits with 2" with scenarios {
  with_tool(() => {
    expect run_command("x")
      == CommandResult { exit_code: 2, stderr: "fair-hours: \"x\": no such file or folder\n" }
    expect run_command("-", input: "[").exit_code == 2
    expect run_command("-", input: evening.replace(`["Ravi"]`, `["Raj"]`)) == CommandResult {
      exit_code: 2,
      stderr: "fair-hours: session \"Talk\": there's no speaker called \"Raj\"\n",
    }
  })
}
