// Helpers for the tests of the command, which run the real main on a simulated machine.
import json { Json }
import server/scenarios { CommandResult, run_command }
import ./main as command

pub fn with_tool(scene: fn()) { scenarios.run(command.main, autostart: false, scene) }

// A region, and its one place of the same name, which is at +00:00 and has no weekend.
pub data Region { name: Text, discomfort: [Int; 24] = [0; 24] }

// Returns a region in which only the hour from `hour` has any discomfort.
pub fn hurts(name: Str, hour: Int, points: Int) -> Region {
  var region = Region { name }
  region.discomfort[hour] = points
  region
}

// Returns a brief for 2027-06-07. The speakers live in the first region, whose table is the
// brief's. Ana is up all day, Bea and Ben until 10:00, Tom for the next hour, and Ravi and Uma from
// 11:00.
pub fn one_day(
  sessions: [Text],
  slots: [Text],
  tracks: Int = 1,
  regions: [Region] = [Region { name: "World" }],
) -> Text {
  home = regions[0]
  places = regions.map(region => {
    own = if region == home { "" } else { ", \"discomfort\": {discomfort(region)}" }
    """
      "{region.name}": \{ "region": "{region.name}", "offset": "+00:00", "weekend": []{own} }
      """
  })

  """
    \{
      "discomfort": {discomfort(home)},
      "regions": \{ {regions.map(region => "\"{region.name}\": \{}").join(", ")} },
      "places": \{ {places.join(", ")} },
      "speakers": \{
        "Ana": \{ "place": "{home.name}", "awake": "06:00-20:00", "min_rest_minutes": 0 },
        "Bea": \{ "place": "{home.name}", "awake": "06:00-10:00", "min_rest_minutes": 0 },
        "Ben": \{ "place": "{home.name}", "awake": "06:00-10:00", "min_rest_minutes": 0 },
        "Tom": \{ "place": "{home.name}", "awake": "10:00-11:00", "min_rest_minutes": 0 },
        "Ravi": \{ "place": "{home.name}", "awake": "11:00-20:00", "min_rest_minutes": 0 },
        "Uma": \{ "place": "{home.name}", "awake": "11:00-20:00", "min_rest_minutes": 0 }
      },
      "sessions": [{sessions.join(", ")}],
      "slots": [{slots.join(", ")}],
      "tracks": {tracks}
    }
    """
}

fn discomfort(region: Region) -> Text {
  day = json.encode(region.discomfort)
  "\{ \"weekday\": {day}, \"weekend\": {day} }"
}

// Returns one slot from 09:00, with a start every hour.
pub fn hours(count: Int) -> List<Text> {
  ["\{ \"start\": \"2027-06-07T09:00:00Z\", \"minutes\": {count * 60}, \"every\": 60 }"]
}

// Returns a slot of an hour for each of these times.
pub fn hours_from(times: [Str]) -> List<Text> {
  times.map(time => "\{ \"start\": \"2027-06-07T{time}:00Z\", \"minutes\": 60 }")
}

// `fields` is JSON for any more of the session's fields.
pub fn talk(
  title: Str,
  fields: Str = "",
  by: [Text] = [],
  minutes: Int = 60,
  audience: [(Text, Int)] = [],
) -> Text {
  more = if fields.is_empty() { "" } else { "{fields}, " }
  """
    \{ {more}"title": {json.quote(title)}, "minutes": {minutes},
      "speakers": {json.encode(by)}, "audience": {json.encode(Map.of_pairs(audience))} }
    """
}

// Returns the field that announces a session for this time, in UTC.
pub fn at(time: Str) -> Text { "\"at\": \"2027-06-07T{time}:00Z\"" }

pub const required = `"required": true`

pub const opening = talk("Opening", `"position": "first"`)
pub const closing = talk("Closing", `"position": "last"`)
pub const part_1 = talk("Part 1")
pub const part_2 = talk("Part 2", `"after": ["Part 1"]`)

pub fn json_plan(input: Str) -> json.Doc {
  json.parse(run_command("--json -", input: input).stdout)
}

data Held { title: Text, start: Text }
data NotHeld { title: Text, reason: Text }
data Printed { program: List<Held>, unplaced: List<NotHeld> }

Printed is Json

// Returns a line for each session, such as "09:00 Opening" or "Talk: too_long", and checks that the
// exit code agrees.
pub fn outcome(input: Str) -> List<Text> {
  run = run_command("--json -", input: input)
  Printed { program, unplaced } = json.decode<Printed>(run.stdout)
  expect run.exit_code == if unplaced.is_empty() { 0 } else { 1 }
  program.map(held => "{held.start[11..16]} {held.title}")
    + unplaced.map(left_out => "{left_out.title}: {left_out.reason}")
}

// All that the command says of a session that's left out.
pub data Told {
  title: Text,
  reason: Text,
  blocked_by: List<List<Text>> = [],
  cleared_without: List<Text> = [],
  bounds: Text? = none,  // The JSON of `after` and `before`.
  why: Text,             // The rest of its line in the text.
  advice: Text? = none,  // The line under that.
}

// Checks both kinds of output, for a brief that leaves out one session.
pub fn expect_told(input: Str, told: Told) {
  var fields: List<Text> = [
    "\"title\":{json.quote(told.title)}",
    "\"reason\":{json.quote(told.reason)}",
    "\"blocked_by\":{json.encode(told.blocked_by)}",
    "\"cleared_without\":{json.encode(told.cleared_without)}",
  ]
  if told.bounds is some(bounds) { fields.push(bounds) }
  expect json_plan(input).at("unplaced").json() == "[\{{fields.join(",")}}]"

  advice: List<Text> = if told.advice is some(line) { ["    {line}"] } else { [] }
  lines = ["Not placed", "  {told.title}: {told.why}"] + advice
  printed = run_command("-", input: input)
  expect printed.exit_code == 1
  expect printed.stdout.contains("\n{lines.join("\n")}\n\n")
  expect printed.stdout.lines().count(line => line.starts_with("    ")) == advice.size
}

pub fn expect_refusal(input: Str, message: Str) {
  expect run_command("-", input: input)
    == CommandResult { exit_code: 2, stderr: "fair-hours: {message}\n" }
}
