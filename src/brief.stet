// What the committee supplies, as it writes it. Build one in code, or read it from JSON.
import json { Json }
import ./clocks { Offset }
import ./json_paths
import ./places { Discomfort, Points, Weekday }
import ./speakers { Hours }

pub type Positive = Int where it >= 1

pub data Brief {
  discomfort: Discomfort,
  regions: Map<Text, Region>,
  places: Map<Text, Place>,
  speakers: Map<Text, Speaker>,
  sessions: List<Session>,  // The most important first, after those with `at` or `required`.
  slots: List<Slot>,
  tracks: Positive = 1,  // How many sessions may run at once.
}

pub Brief is Json

pub data Region { members: Positive? = none, past_burden: Points = 0 }

pub data Place {
  region: Text,
  offset: UtcOffset,  // This holds until the first change.
  changes: List<Change> = [],
  weekend: List<Weekday>,
  discomfort: Discomfort? = none,  // This replaces the brief's own table.
}

pub data Change { at: Moment, offset: UtcOffset }

pub data Speaker { place: Text, awake: Hours, forbidden: List<Hours> = [], min_rest_minutes: Size }

pub data Session {
  title: Text,
  minutes: Positive,
  speakers: List<Text>,
  audience: Map<Text, Size>,  // How many people are expected from each place.
  after: List<Text> = [],     // The titles of sessions that have to end before it starts.
  position: Position? = none,
  alone: Bool = false,     // No other session runs during it.
  required: Bool = false,  // It outranks every session that's optional.
  at: Moment? = none,      // It starts at this time or not at all, and outranks all that have none.
}

pub type Position = first | last

// A session has to fit inside a slot. It begins at `start`, or a multiple of `every` minutes later.
pub data Slot { start: Moment, minutes: Positive, every: Positive? = none }

// An offset that's written as "+05:30".
pub data UtcOffset { minutes: Offset }

pub UtcOffset is Shown {
  fn text(self) -> Text {
    sign = if @minutes < 0 { "-" } else { "+" }
    "{sign}{clocks.time_text(@minutes.abs())}"
  }
}

pub UtcOffset is FromText {
  misfit = "must be an offset such as +05:30 or -08:00"

  fn read(text: Str) -> UtcOffset? {
    if text.strip_prefix("-") is some(behind) {
      return UtcOffset { minutes: -(try clocks.read_time(behind)) }
    }

    UtcOffset { minutes: try clocks.read_time(try text.strip_prefix("+")) }
  }
}

// Why a brief's JSON can't be read. The `path` has the name of any speaker, place or region, as in
// speakers.Mia.awake, and is empty if the fault is in the text as a whole.
pub data Misreading { path: Text, reason: Text }

pub Misreading is Shown {
  fn text(self) -> Text {
    if @path.is_empty() { @reason } else { "\"{@path}\": {@reason}" }
  }
}

// An unknown field is refused, since a misspelled `forbidden` would otherwise forbid nothing.
pub fn Brief.from_json(source: [u8]) -> Brief fails Misreading {
  json.decode_strict<Brief>(source) catch e { fail with_title(with_names(e, source), source) }
}

// Adds the session's title to an error in its `position` or `at`, since the path has only a number.
// A brief with other faults may have no title to give.
fn with_title(take error: Misreading, source: [u8]) -> Misreading {
  (number, field) = error.path.trim_prefix("sessions[").cut_text("].")
  index = number.to_int() else return error
  if not (field is some(name) and (name.starts_with("position") or name == "at")) { return error }

  document = json.parse(source) catch _ { return error }
  title = document.at("sessions").item(index).at("title").as_text() else return error
  error.reason += " (session \"{title}\")"
  error
}

// The json module shows a Map's key as *, in case it's a secret. A brief's keys are names, which
// the committee needs to see.
fn with_names(error: json.Error, source: [u8]) -> Misreading {
  shown = "{error.logged_path()}"
  var reason = "{error.reason}"
  if not shown.has('*') { return Misreading { path: shown, reason } }

  var path = json_paths.path_at(source, error.offset else panic("a rejected value has an offset"))

  // A missing field has the offset of the object that lacks it.
  if error.cause is :missing and error.path.cut_last('.') is (_, some(field)) { path += ".{field}" }

  // The line was shown with the *. It still tells apart two entries that have the same name.
  if shown.cut_text(", line ") is (_, some(line)) { reason += " (line {line})" }
  Misreading { path, reason }
}
