// What the command and the library say of a brief that they refuse.
import json
import server/scenarios { CommandResult, run_command }
import ./brief { Brief }
import ./samples { meeting_with }
import ./tool { closing, expect_refusal, hours, one_day, opening, part_1, part_2, talk, with_tool }

// Replacing `before` with `after` in the example is a mistake about `owner`, who may be given any
// name at all. Its refusal has these `words`.
data Slip { owner: Text, before: Text, after: Text, words: Text }

fn slip(owner: Str, before: Str, after: Str, words: Str) -> Slip {
  Slip { owner, before, after, words }
}

// The JSON reader finds these, and their words are the whole path.
const misreadings: List<Slip> = [
  slip("Mia", `"09:00-01:00"`, `"9:00-01:00"`, "speakers.Mia.awake"),
  slip("Mia", `, "min_rest_minutes": 600`, "", "speakers.Mia.min_rest_minutes"),
  slip("Mia", `"Mia": {`, `"Mia": null, "Max": {`, "speakers.Mia"),
  slip("Mia", `"Ben": {`, `"Mia": {`, "speakers.Mia"),
  slip("Mia", `"Sydney", `, `"Sydney", "place": "Delhi", `, "speakers.Mia.place"),
  slip("Mia", `"Sydney", `, `"\ud800", `, "speakers.Mia.place"),
  slip("Ravi", `"forbidden"`, `"forbiden"`, "speakers.Ravi.forbiden"),
  slip("Ravi", `"07:00-09:00"`, `"07:00-09:00", []`, "speakers.Ravi.forbidden[1]"),
  slip("Cairo", `"fri"`, `"Fri"`, "places.Cairo.weekend[0]"),
  slip("Cairo", `"Delhi": {`, `"Cairo": {`, "places.Cairo"),
  slip("Berlin", `, "offset": "+02:00" }`, "}", "places.Berlin.changes[0].offset"),
  slip(
    "Berlin",
    `"changes"`,
    `"discomfort": { "weekday": [1] }, "changes"`,
    "places.Berlin.discomfort.weekday",
  ),
  slip("Sydney", `"Sydney": 80`, `"Sydney": -80`, "sessions[1].audience.Sydney"),
  slip("Sydney", `"Sydney": 30`, `"Sydney": 30, "Sydney": 3`, "sessions[2].audience.Sydney"),
  slip("Americas", "900", "0", "regions.Americas.members"),
  slip("Americas", `"Asia and Pacific": {`, `"Americas": {`, "regions.Americas"),
]

// These are found once the brief is read.
const mistakes: List<Slip> = [
  slip("Mia", `"place": "Sydney"`, `"place": "Perth"`, `speaker "Mia"`),
  slip("Mia", `["Ravi"]`, `["Mia", "Ravi", "Mia"]`, `"Mia"`),
  slip("Max", `["Ravi"]`, `["Max"]`, `speaker called "Max"`),
  slip("Berlin", "01:00:00Z", "01:00:30Z", `place "Berlin"`),
  slip("Giza", `"Cairo": 20`, `"Giza": 20`, `place called "Giza"`),
  slip("Americas", `"members": 900`, "\"past_burden\": {Int.max_value()}", `region "Americas"`),
]

// Many programs write JSON with an escape for each character that isn't ASCII.
data Name { part: Text, repeats: u8, is_escaped: Bool }

// The first letter keeps it apart from the example's other names.
fn Name.text(self) -> Text { "É" + @part.repeat(@repeats) }

fn Name.quoted(self) -> Text {
  quoted = json.quote(@text())
  if not @is_escaped { return quoted }
  quoted.char_list()
    .map(c => if 127 < Int(c) <= 0xffff { `\u` + Int(c).hex(4) } else { "{c}" })
    .join("")
}

// Each byte of a control character is shown as an escape.
fn Name.shown(self) -> Text {
  @text()
    .char_list()
    .map(c => if c.is_unsafe_to_print() {
      "{c}".bytes.map(byte => `\x` + Int(byte).hex(2)).join("")
    } else {
      "{c}"
    })
    .join("")
}

fn Slip.source(self, name: Name) -> Text {
  meeting_with(@before, @after).utf8_lossy().replace(json.quote(@owner), name.quoted())
}

// Speakers, places and regions

test "a refusal says whose entry is wrong" with scenarios {
  (before, after, message) = each(
    (
      `"09:00-01:00"`,
      `"9:00-01:00"`,
      `"speakers.Mia.awake": must be a part of the day, such as 07:30-23:00 (line 28)`,
    ),
    (
      `"07:00-23:00", "min_rest_minutes": 660`,
      `"07:00-23:00"`,
      `"speakers.Greta.min_rest_minutes": is needed (line 27)`,
    ),
    (
      `"fri"`,
      `"Fri"`,
      `"places.Cairo.weekend[0]": must be mon, tue, wed, thu, fri, sat or sun (line 20)`,
    ),
    ("900", "0", `"regions.Americas.members": must be at least 1 (line 7)`),
    (
      `"Sydney": 80`,
      `"Sydney": -80`,
      `"sessions[1].audience.Sydney": must be at least 0, and not too large (line 43)`,
    ),
    (`"Mia": `, `"Ben": `, `"speakers.Ben": appears twice (line 28)`),
    (
      `"forbidden"`,
      `"forbiden"`,
      `"speakers.Ravi.forbiden": line 32: forbiden isn't allowed here. Did you mean forbidden?`,
    ),
    (
      `["Mia", "Ana"]`,
      `["Mia", "Ana", "Ana"]`,
      `session "Coral reefs": a speaker is listed twice: "Ana"`,
    ),
  )
  with_tool(() => {
    expect_refusal(meeting_with(before, after).utf8_lossy(), message)
  })
}

test "a refusal escapes the control characters in a name" with scenarios {
  input = meeting_with(`"Mia": {`, `"U\tm\na\u001b": 0, "Mia": {`).utf8_lossy()
  with_tool(() => {
    expect_refusal(input, `"speakers.U\x09m\x0aa\x1b": must be an object (line 28)`)
  })
}

test "a caller of the library gets the name, exactly" (name: Name) {
  for slip in misreadings {
    _ = Brief.from_json(slip.source(name)) catch e {
      expect e.path == slip.words.replace(slip.owner, name.text())
      expect "{e}".contains(slip.words.cut_text(slip.owner).0 + "É")
      continue
    }

    panic("the brief is refused")
  }
}

test "the command's refusal has the whole name, on one line" (name: Name, choice: u8)
    with scenarios {
  slips = misreadings + mistakes
  slip = slips[choice % slips.size]
  with_tool(() => {
    CommandResult { exit_code, stdout, stderr } = run_command("-", input: slip.source(name))
    expect exit_code == 2 and stdout == ""
    expect stderr.contains(slip.words.replace(slip.owner, name.shown()))
    expect stderr.ends_with("\n") and stderr.char_list().count(c => c.is_unsafe_to_print()) == 1
  })
}

// The running order

test "an unknown or repeated title in `after` is refused" with scenarios {
  (after, problem) = each(
    (`["Part One"]`, `there's no session called "Part One"`),
    (`["Part 1", "Opening", "Part 1"]`, "a title is listed twice in `after`: \"Part 1\""),
  )
  input =
    one_day([closing, talk("Part 2", "\"after\": {after}"), part_1, opening], hours(4), tracks: 2)
  with_tool(() => expect_refusal(input, "session \"Part 2\": {problem}"))
}

test "any other position is refused, with the session's title" with scenarios {
  position = each(`"middle"`, `"First"`, `""`, "1", "true", `["first"]`, `{"first": []}`)
  input = one_day([closing, talk("Part \"2\"", "\"position\": {position}")], hours(4), tracks: 2)
  message = `"sessions[1].position": must be first or last (session "Part "2"")`
  with_tool(() => expect_refusal(input, message))
}

test "a circle is refused, and only sessions that are on it are named" with scenarios {
  after = `"after": ["Part 1"]`
  (sessions, later, earlier) = each(
    ([closing, part_2, talk("Part 1", after), opening], "Part 1", "Part 1"),
    (
      [
        talk("Closing", `"position": "last", "after": ["Part 2"]`),
        part_2,
        talk("Part 1", `"after": ["Part 2"]`),
        opening,
      ],
      "Part 1",
      "Part 2",
    ),
    (
      [closing, part_2, part_1, talk("Opening", `"position": "first", ` + after)],
      "Opening",
      "Part 1",
    ),
    ([closing, part_2, talk("Part 1", `"after": ["Closing"]`), opening], "Part 1", "Closing"),
  )
  input = one_day(sessions, hours(4), tracks: 2)
  message = "session \"{later}\": being after \"{earlier}\" makes the running order go in a circle"
  with_tool(() => expect_refusal(input, message))
}

test "a circle is refused, though a session on it could never be held" with scenarios {
  sessions = [talk("A", `"after": ["B"]`, minutes: 180), talk("B", `"after": ["A"]`)]
  message = `session "B": being after "A" makes the running order go in a circle`
  with_tool(() => expect_refusal(one_day(sessions, hours(2)), message))
}

// Announced times

test "an `at` that isn't a date and time is refused, with the session's title" with scenarios {
  written = each(`"Monday"`, "10", `""`, `"2027-06-07"`, `"2027-06-07T10:00:00"`, "true", "[]")
  input = one_day([talk("Talk"), talk("Keynote", "\"at\": {written}")], hours(4), tracks: 2)
  message =
    `"sessions[1].at": must be a date and time, such as 2026-01-02T03:04:05Z (session "Keynote")`
  with_tool(() => expect_refusal(input, message))
}

test "an `at` that's a microsecond late is refused" with scenarios {
  input = one_day([talk("Talk", `"at": "2027-06-07T10:00:00.000001Z"`)], hours(2))
  with_tool(() => expect_refusal(input, `session "Talk": a time has to be a whole minute`))
}

test "an `at` that isn't a whole minute is refused, with the session's title" with scenarios {
  time = each("10:00:30", "10:00:00.001")
  input =
    one_day([talk("Talk"), talk("Keynote", "\"at\": \"2027-06-07T{time}Z\"")], hours(4), tracks: 2)
  with_tool(() => expect_refusal(input, `session "Keynote": a time has to be a whole minute`))
}
