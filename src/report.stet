// Writes a plan for people to read, or as JSON.
import json { Json }
import printf
import time
import unicode
import ./blockers { Between, Reason }
import ./clocks { Minute, minutes_per_day }
import ./conference { Conference }
import ../fair_hours { Plan, Unplaced }
import ./fairness { Load }
import ./places
import ./speakers { Speaker }

data Document {
  program: List<PlacedEntry>,
  burdens: Map<Text, Int>,
  unplaced: List<UnplacedEntry>,
  is_best: Bool,
}

data PlacedEntry {
  title: Text,
  start: Moment,
  end: Moment,
  track: Int,
  speakers: List<Text>,
  scores: Map<Text, Int>,
}

data UnplacedEntry {
  title: Text,
  reason: Text,
  blocked_by: List<List<Text>>,
  cleared_without: List<Text>,

  // Only `running_order` has these two. The outer none leaves one out, and the inner is a null.
  after: Text?? = none,
  before: Text?? = none,
}

Document is Json

pub fn as_json(plan: Plan) -> Text {
  conference = plan.conference
  program = plan.program.sittings.map(sitting => PlacedEntry {
    title: conference.sessions[sitting.session].title,
    start: clocks.moment(sitting.span.start),
    end: clocks.moment(sitting.span.end),
    track: sitting.track + 1,
    speakers: names(conference, conference.sessions[sitting.session].speakers),
    scores: by_region(conference, sitting.scores),
  })

  unplaced = plan.unplaced.map(left_out => unplaced_entry(conference, left_out))
  burdens = by_region(conference, plan.program.burdens)
  json.pretty(json.encode(Document { program, burdens, unplaced, is_best: plan.is_best })) + "\n"
}

fn unplaced_entry(conference: Conference, left_out: Unplaced) -> UnplacedEntry {
  var entry = UnplacedEntry {
    title: conference.sessions[left_out.session].title,
    reason: code(left_out.reason),
    blocked_by: left_out.reason.groups().map(group => names(conference, group)),
    cleared_without: names(conference, left_out.cleared_without),
  }

  if left_out.reason is :running_order(between) {
    entry.after = some(title_of(conference, between.after))
    entry.before = some(title_of(conference, between.before))
  }

  entry
}

fn title_of(conference: Conference, session: Size?) -> Text? {
  conference.sessions[try session].title
}

table code(reason: Reason) -> Str {
  :too_long         => "too_long"
  :not_offered      => "not_offered"
  :speaker_hours(_) => "speaker_hours"
  :no_free_track    => "no_free_track"
  :running_order(_) => "running_order"
  :speakers_busy(_) => "speakers_busy"
}

fn by_region(conference: Conference, points: [Int]) -> Map<Text, Int> {
  var named = Map<Text, Int>()
  for index, region in conference.regions { named[region.name] = points[index] }
  named
}

fn names(conference: Conference, ids: [Size]) -> List<Text> {
  ids.map(id => conference.speakers[id].name)
}

pub fn as_text(plan: Plan) -> Text {
  var text = "{program_table(plan)}\n{burden_table(plan)}"
  if not plan.unplaced.is_empty() { text += "\nNot placed\n" }
  for left_out in plan.unplaced {
    session = plan.conference.sessions[left_out.session]
    why = explanation(plan.conference, left_out.reason, session.announced is not none)
    line = "  {session.title}: {why}"
    text += printf.replace_control_chars(line) + "\n"
    if advice(plan.conference, left_out) is some(sentence) {
      text += "    {printf.replace_control_chars(sentence)}\n"
    }
  }

  text + "\n{verdict(plan.is_best)}\n"
}

table verdict(is_best: Bool) -> Str {
  true  => "No program is better."
  false => "This is the best program that was found. A higher --effort may find a fuller or fairer one."
}

fn program_table(plan: Plan) -> Text {
  var rows: List<List<Text>> = [
    ["Start (UTC)", "Minutes", "Track", "Session", "Speakers' local times"],
  ]
  for sitting in plan.program.sittings {
    session = plan.conference.sessions[sitting.session]
    start = sitting.span.start
    rows.push([
      "{time.date(clocks.moment(start))} {clocks.time_text(start.floor_mod(minutes_per_day))}",
      "{session.minutes}",
      "{sitting.track + 1}",
      session.title,
      session.speakers.map(id => with_local_time(plan.conference.speakers[id], start)).join(", "),
    ])
  }

  unicode.format_table(rows, [:left, :right, :right])
}

fn with_local_time(speaker: Speaker, minute: Minute) -> Text {
  local = speaker.clock.local(minute)
  "{speaker.name} ({places.weekday(local).name} {clocks.time_text(local.floor_mod(minutes_per_day))})"
}

// Has a column for each region, in which its sessions' scores add up to its burden.
fn burden_table(plan: Plan) -> Text {
  regions = plan.conference.regions
  var rows: List<List<Text>> = [row("Scores", regions.map(region => region.name))]
  for sitting in plan.program.sittings {
    title = plan.conference.sessions[sitting.session].title
    rows.push(row("  {title}", sitting.scores.map(score => score.with_commas())))
  }

  loads = List.filled_by(regions.size, at => Load.of(regions[at], plan.program.burdens[at]))
  rows.push(row("Burden", plan.program.burdens.map(burden => burden.with_commas())))
  rows.push(row("With past burden", loads.map(load => load.burden.with_commas())))
  rows.push(
    row("Per member", loads.map(load => (F64(load.burden) / F64(load.members)).to_fixed(1)))
  )
  unicode.format_table(rows, [unicode.Align.left] + regions.map(_ => unicode.Align.right))
}

fn row(label: Str, take cells: List<Text>) -> List<Text> {
  cells.insert(0, label)
  cells
}

// Other slots may well suit a session that has been announced, so only its own time is spoken of.
fn explanation(conference: Conference, reason: Reason, is_announced: Bool) -> Text {
  people = reason.groups().map(group => together(names(conference, group))).join(", or for ")
  match reason {
    :too_long => "no slot is long enough"
    :not_offered => "no slot offers its announced time"
    :speaker_hours(_) if is_announced =>
      "its announced time is outside the allowed hours for {people}"
    :speaker_hours(_) => "no slot is within the allowed hours for {people}"
    :no_free_track if is_announced => "other sessions leave no room at its announced time"
    :no_free_track => "every track is taken whenever it could run"
    :running_order(between) if is_announced =>
      "its announced time doesn't come {bounds(conference, between)}"
    :running_order(between) => "no free slot comes {bounds(conference, between)}"
    :speakers_busy(_) if is_announced =>
      "rest and other sessions rule out its announced time for {people}"
    :speakers_busy(_) => "hours, rest and other sessions leave no free slot for {people}"
  }
}

fn bounds(conference: Conference, between: Between) -> Text {
  var halves = List<Text>()
  if title_of(conference, between.after) is some(title) { halves.push("after {title}") }
  if title_of(conference, between.before) is some(title) { halves.push("before {title}") }
  halves.join(" and ")
}

// Says who could step down, if it's down to the speakers and there's more than one of them.
fn advice(conference: Conference, left_out: Unplaced) -> Text? {
  if left_out.reason is :too_long | :not_offered | :no_free_track | :running_order(_) {
    return none
  }

  if conference.sessions[left_out.session].speakers.size < 2 { return none }
  if left_out.cleared_without.is_empty() { return "More than one speaker would have to step down." }
  "This clears if {names(conference, left_out.cleared_without).join(" or ")} steps down."
}

fn together(people: [Text]) -> Text {
  if people is [only] { return only }
  "{people[..people.size - 1].join(", ")} and {people[people.size - 1]} together"
}
