// These tests run the real main on a simulated machine.
import json
import server/scenarios { CommandResult, run_command }

// The only slot begins at 21:40 in Delhi, which is 20 minutes before the hours start to hurt.
const evening = `
  {
    "discomfort": {
      "weekday": [0, 0, 0, 0, 0, 0, 0, 0, 0, 0, 0, 0, 0, 0, 0, 0, 0, 0, 0, 0, 0, 0, 4, 6],
      "weekend": [9, 9, 9, 9, 9, 9, 9, 9, 9, 9, 9, 9, 9, 9, 9, 9, 9, 9, 9, 9, 9, 9, 9, 9]
    },
    "regions": { "Asia": { "past_burden": 5 } },
    "places": { "Delhi": { "region": "Asia", "offset": "+05:30", "weekend": ["sun"] } },
    "speakers": {
      "Ravi": { "place": "Delhi", "awake": "07:00-23:00", "min_rest_minutes": 600 },
      "Uma": { "place": "Delhi", "awake": "06:00-22:00", "min_rest_minutes": 600 }
    },
    "sessions": [
      { "title": "Talk", "minutes": 45, "speakers": ["Ravi"], "audience": { "Delhi": 10 } },
      { "title": "Panel", "minutes": 45, "speakers": ["Ravi", "Uma"], "audience": {} }
    ],
    "slots": [{ "start": "2027-01-06T16:10:00Z", "minutes": 60 }]
  }
  `

fn with_tool(scene: fn()) {
  scenarios.run(main, autostart: false, files: [("evening.json", evening)], scene)
}

test "a plan is printed for people, and a session that's left out makes the exit code 1"
    with scenarios {
  stdout = """
    Start (UTC)       Minutes  Track  Session  Speakers' local times
    2027-01-06 16:10       45      1  Talk     Ravi (wed 21:40)

    Scores             Asia
      Talk            1,000
    Burden            1,000
    With past burden  1,005
    Per member        100.5

    Not placed
      Panel: no slot is within the allowed hours for Uma

    No program is better.

    """
  with_tool(() => {
    expect run_command("evening.json") == CommandResult { exit_code: 1, stdout }
  })
}

test "a plan is printed as JSON" with scenarios {
  expected = `{"program":[{"title":"Talk","start":"2027-01-06T16:10:00.000Z",`
    + `"end":"2027-01-06T16:55:00.000Z","track":1,"speakers":["Ravi"],"scores":{"Asia":1000}}],`
    + `"burdens":{"Asia":1000},`
    + `"unplaced":[{"title":"Panel","reason":"speaker_hours","blocked_by":[["Uma"]]}],`
    + `"is_best":true}`
  with_tool(() => {
    expect run_command("--json evening.json")
      == CommandResult { exit_code: 1, stdout: json.pretty(expected) + "\n" }
  })
}

test "a whole program exits with 0" with scenarios {
  input =
    evening.replace(`"slots": [`, `"slots": [{ "start": "2027-01-06T08:00:00Z", "minutes": 45 },`)
  with_tool(() => { expect run_command("-", input: input).exit_code == 0 })
}

test "a name can't send control codes to the terminal" with scenarios {
  input = evening.replace(each("Talk", "Panel", "Ravi", "Uma", "Asia"), `\u001b[2J`)
  with_tool(() => {
    printed = run_command("-", input: input).stdout
    expect printed.contains("[2J") and not printed.has(27)
  })
}

test "a brief that's missing, malformed or mistaken exits with 2" with scenarios {
  with_tool(() => {
    expect run_command("x")
      == CommandResult { exit_code: 2, stderr: "fair-hours: \"x\": no such file or folder\n" }
    expect run_command("-", input: "[").exit_code == 2
    expect run_command("-", input: evening.replace(`["Ravi"]`, `["Raj"]`)) == CommandResult {
      exit_code: 2,
      stderr: "fair-hours: session \"Talk\": there's no speaker called \"Raj\"\n",
    }
  })
}
