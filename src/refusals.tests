// Gives a speaker, a place or a region of the example any name at all, and makes a mistake in
// what's said of it.
import json
import server/scenarios { CommandResult, run_command }
import ./brief { Brief }
import ./samples { meeting_with }
import ./tool { with_tool }

// Replacing `before` with `after` is a mistake about `owner`. Its refusal has these `words`.
data Slip { owner: Text, before: Text, after: Text, words: Text }

fn slip(owner: Str, before: Str, after: Str, words: Str) -> Slip {
  Slip { owner, before, after, words }
}

// The JSON reader finds these, and their words are the whole path.
const misreadings: List<Slip> = [
  slip("Mia", `"09:00-01:00"`, `"9:00-01:00"`, "speakers.Mia.awake"),
  slip("Mia", `, "min_rest_minutes": 600`, "", "speakers.Mia.min_rest_minutes"),
  slip("Mia", `"Mia": {`, `"Mia": null, "Max": {`, "speakers.Mia"),
  slip("Mia", `"Ben": {`, `"Mia": {`, "speakers.Mia"),
  slip("Mia", `"Sydney", `, `"Sydney", "place": "Delhi", `, "speakers.Mia.place"),
  slip("Mia", `"Sydney", `, `"\ud800", `, "speakers.Mia.place"),
  slip("Ravi", `"forbidden"`, `"forbiden"`, "speakers.Ravi.forbiden"),
  slip("Ravi", `"07:00-09:00"`, `"07:00-09:00", []`, "speakers.Ravi.forbidden[1]"),
  slip("Cairo", `"fri"`, `"Fri"`, "places.Cairo.weekend[0]"),
  slip("Cairo", `"Delhi": {`, `"Cairo": {`, "places.Cairo"),
  slip("Berlin", `, "offset": "+02:00" }`, "}", "places.Berlin.changes[0].offset"),
  slip(
    "Berlin",
    `"changes"`,
    `"discomfort": { "weekday": [1] }, "changes"`,
    "places.Berlin.discomfort.weekday",
  ),
  slip("Sydney", `"Sydney": 80`, `"Sydney": -80`, "sessions[1].audience.Sydney"),
  slip("Sydney", `"Sydney": 30`, `"Sydney": 30, "Sydney": 3`, "sessions[2].audience.Sydney"),
  slip("Americas", "900", "0", "regions.Americas.members"),
  slip("Americas", `"Asia and Pacific": {`, `"Americas": {`, "regions.Americas"),
]

// These are found once the brief is read.
const mistakes: List<Slip> = [
  slip("Mia", `"place": "Sydney"`, `"place": "Perth"`, `speaker "Mia"`),
  slip("Mia", `["Ravi"]`, `["Mia", "Ravi", "Mia"]`, `"Mia"`),
  slip("Max", `["Ravi"]`, `["Max"]`, `speaker called "Max"`),
  slip("Berlin", "01:00:00Z", "01:00:30Z", `place "Berlin"`),
  slip("Giza", `"Cairo": 20`, `"Giza": 20`, `place called "Giza"`),
  slip("Americas", `"members": 900`, "\"past_burden\": {Int.max_value()}", `region "Americas"`),
]

// Many programs write JSON with an escape for each character that isn't ASCII.
data Name { part: Text, repeats: u8, is_escaped: Bool }

// The first letter keeps it apart from the example's other names.
fn Name.text(self) -> Text { "É" + @part.repeat(@repeats) }

fn Name.quoted(self) -> Text {
  quoted = json.quote(@text())
  if not @is_escaped { return quoted }
  quoted.char_list()
    .map(c => if 127 < Int(c) <= 0xffff { `\u` + Int(c).hex(4) } else { "{c}" })
    .join("")
}

// Each byte of a control character is shown as an escape.
fn Name.shown(self) -> Text {
  @text()
    .char_list()
    .map(c => if c.is_unsafe_to_print() {
      "{c}".bytes.map(byte => `\x` + Int(byte).hex(2)).join("")
    } else {
      "{c}"
    })
    .join("")
}

fn Slip.source(self, name: Name) -> Text {
  meeting_with(@before, @after).utf8_lossy().replace(json.quote(@owner), name.quoted())
}

test "a caller of the library gets the name, exactly" (name: Name) {
  for slip in misreadings {
    _ = Brief.from_json(slip.source(name)) catch e {
      expect e.path == slip.words.replace(slip.owner, name.text())
      expect "{e}".contains(slip.words.cut_text(slip.owner).0 + "É")
      continue
    }

    panic("the brief is refused")
  }
}

test "the command's refusal has the whole name, on one line" (name: Name, choice: u8)
    with scenarios {
  slips = misreadings + mistakes
  slip = slips[choice % slips.size]
  with_tool(() => {
    CommandResult { exit_code, stdout, stderr } = run_command("-", input: slip.source(name))
    expect exit_code == 2 and stdout == ""
    expect stderr.contains(slip.words.replace(slip.owner, name.shown()))
    expect stderr.ends_with("\n") and stderr.char_list().count(c => c.is_unsafe_to_print()) == 1
  })
}
