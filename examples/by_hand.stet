// Builds a brief in code, prints its plan, and checks two programs that are made by hand.
import fair_hours {
  Brief, Breach, Change, Conference, Discomfort, Hours, Place, Plan, Program, Region, Session, Slot,
  Span, Speaker, UtcOffset,
}
import time

fn at(text: Str) -> Moment {
  time.parse("2027-06-07T{text}:00Z") else panic("it's a time of day")
}

fn meeting() -> Brief {
  var discomfort = Discomfort { weekday: [0; 24], weekend: [3; 24] }
  discomfort.weekday[10] = 2
  london = Place {
    region: "Europe",
    offset: UtcOffset { minutes: 0 },
    changes: [Change { at: at("00:00"), offset: UtcOffset { minutes: 60 } }],
    weekend: [:sat, :sun],
  }

  ada = Speaker {
    place: "London",
    awake: Hours { from: 7 * 60, to: 12 * 60 },
    min_rest_minutes: 600,
  }

  talk = Session {
    title: "Talk",
    minutes: 60,
    speakers: ["Ada"],
    audience: Map.of_pairs([("London", 10)]),
  }

  Brief {
    discomfort,
    regions: Map.of_pairs([("Europe", Region { members: 40 })]),
    places: Map.of_pairs([("London", london)]),
    speakers: Map.of_pairs([("Ada", ada)]),
    sessions: [
      Session { ..talk, title: "Opening", position: :first, at: at("09:00") },
      Session { ..talk, required: true },
      Session { ..talk, title: "Encore" },
      Session { ..talk, title: "Early bird", speakers: [], at: at("09:00"), after: ["Opening"] },
    ],
    slots: [Slot { start: at("09:00"), minutes: 180, every: 60 }],
    tracks: 2,
  }
}

// Sessions, speakers and regions are given by their positions in the plan's conference.
fn print(plan: Plan) {
  (sessions, speakers) = (plan.conference.sessions, plan.conference.speakers)
  for sitting in plan.program.sittings {
    start = Moment.from_seconds(sitting.span.start * 60)
    Console.print(
      "{start} {sessions[sitting.session].title}, track {sitting.track + 1}, {sitting.scores}"
    )
  }

  for left_out in plan.unplaced {
    why = match left_out.reason {
      :too_long | :not_offered => "no slot suits it"
      :no_free_track => "there's no room"
      :running_order(between) => match between.after {
        some(leader) => "it's after {sessions[leader].title}"
        none => "it has to come early"
      }
      :speaker_hours(_) | :speakers_busy(_) =>
        "ask {left_out.cleared_without.map(id => speakers[id].name).join(" or ")}"
    }

    Console.print("{sessions[left_out.session].title} is left out: {why}")
  }

  Console.print("Burdens {plan.program.burdens}, best {plan.is_best}")
}

// A program has a span for each session, or none if it's left out. This one holds just the opening.
fn check(conference: Conference, opening: Moment) {
  start = opening.seconds() / 60
  program = Program.of(conference, [
    Span { start, end: start + 60 },
    none,
    none,
    none,
  ]) catch Breach(breach) {
    return Console.print("Refused: {breach}")
  }

  Console.print("Accepted: {program.burdens}")
}

fn main() {
  var given = meeting()
  print(fair_hours.plan(given))
  for opening in ["09:00", "10:00"] { check(Conference.of(given), at(opening)) }

  given.speakers["Ada"].place = "Leeds"
  _ = fair_hours.plan(given) catch mistake {
    return Console.print("Refused: {mistake.subject}: {mistake.problem}")
  }
}
