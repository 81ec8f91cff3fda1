// Fair Hours places an online conference's sessions so that speakers stay within their waking
// hours, and the awkward times are shared among regions. This is the library's entry point:
//
//     plan = fair_hours.plan(Brief.from_json(source))
pub module

import ./src/blockers
import ./src/brief
import ./src/clocks
import ./src/conference
import ./src/places
import ./src/program
import ./src/search
import ./src/speakers
import ./src/timetable

// The parts of a brief, and why its JSON can't be read.
pub type Brief = brief.Brief
pub type Change = brief.Change
pub type Discomfort = places.Discomfort
pub type Hours = speakers.Hours
pub type Place = brief.Place
pub type Position = brief.Position
pub type Region = brief.Region
pub type Session = brief.Session
pub type Slot = brief.Slot
pub type Speaker = brief.Speaker
pub type UtcOffset = brief.UtcOffset
pub type Weekday = places.Weekday
pub type Misreading = brief.Misreading

// A brief once it's been checked, which has positions in place of names, or what's wrong with it.
pub type Conference = conference.Conference
pub type Attendance = conference.Attendance
pub type CheckedChange = clocks.Change
pub type CheckedPlace = places.Place
pub type CheckedRegion = conference.Region
pub type CheckedSession = conference.Session
pub type CheckedSlot = conference.Slot
pub type CheckedSpeaker = speakers.Speaker
pub type OffsetTable = clocks.OffsetTable
pub type Mistake = conference.Mistake

// A program, a rule that one made by hand breaks, and why a session is left out.
pub type Program = program.Program
pub type Sitting = program.Sitting
pub type Span = clocks.Span
pub type Breach = program.Breach
pub type Reason = blockers.Reason
pub type Between = blockers.Between

// Numbers that have a range. A `Minute` counts from the start of 1970 in UTC.
pub type Minute = clocks.Minute
pub type MinuteOfDay = clocks.MinuteOfDay
pub type LocalMinute = clocks.LocalMinute
pub type Offset = clocks.Offset
pub type Points = places.Points
pub type Positive = brief.Positive

pub data Unplaced {
  session: Size,
  reason: Reason,
  cleared_without: List<Size>,  // Each speaker whose stepping down, alone, would clear the reason.
}

// Sessions, speakers and regions are given by their positions in `conference`.
pub data Plan {
  conference: Conference,
  program: Program,
  unplaced: List<Unplaced>,
  is_best: Bool,  // The search ruled out every other program. If not, more effort may do better.
}

// Each session is either placed or explained, and just once.
pub spec fn Plan.accounts_for_every_session(self) -> Bool {
  every left_out in @unplaced { left_out.session < @conference.sessions.size }
    and every session in 0..@conference.sessions.size {
      @program.sittings.count(sitting => sitting.session == session)
          + @unplaced.count(left_out => left_out.session == session)
        == 1
    }
}

pub spec fn Plan.gives_true_reasons(self) -> Bool {
  every left_out in @unplaced {
    @conference.sessions.get(left_out.session) is some(session)
      and left_out.reason.is_true(@conference, @program.spans(@conference), session)
  }
}

pub spec fn Plan.says_whose_stepping_down_helps(self) -> Bool {
  every left_out in @unplaced {
    @conference.sessions.get(left_out.session) is some(session)
      and left_out.cleared_without
        == left_out.reason.cleared_without(@conference, @program.spans(@conference), session)
  }
}

// No session with `at` starts at any other time.
pub spec fn Plan.keeps_announced_times(self, given: Brief) -> Bool {
  every sitting in @program.sittings {
    given.sessions.get(sitting.session) is some(session)
      and (if session.at is some(at) { sitting.span.start * 60_000_000 == at.micros() })
  }
}

// Once it has a first program, the search tries a session in a slot up to about three times this
// often. It isn't a time limit, so that the same brief gives the same plan on every machine.
pub const default_effort = 20_000_000

// Fails if the brief doesn't make sense.
pub fn plan(given: Brief, effort: Size = default_effort) -> Plan fails Mistake {
  claim if succeeds {
    result.conference.matches(given) and result.accounts_for_every_session()
  }

  claim if succeeds { result.keeps_announced_times(given) }
  claim if succeeds { result.gives_true_reasons() }
  claim if succeeds { result.says_whose_stepping_down_helps() }
  claim if succeeds {
    timetable.are_settled(result.conference, result.program.spans(result.conference))
  }

  claim if succeeds {
    timetable.respects_the_listing(result.conference, result.program.spans(result.conference))
  }

  claim if succeeds {
    timetable.puts_first(result.conference, result.program.spans(result.conference), :announced)
  }

  claim if succeeds {
    timetable.puts_first(result.conference, result.program.spans(result.conference), :required)
  }

  claim if succeeds {
    result.program.keeps_the_rules(result.conference)
      and result.program.is_scored_by_the_minute(result.conference)
  }

  conference = Conference.of(given)
  search.Arrangement { draft, is_best } = search.arrange(conference, effort)
  program = Program.of(conference, draft.spans) catch _ { panic("the search keeps the rules") }

  var unplaced = List<Unplaced>()
  for session, choice in draft.chosen {
    invariant every left_out in unplaced {
      left_out.session < session
        and left_out.reason.is_true(conference, draft.spans, conference.sessions[left_out.session])
    }

    invariant every wanted, chosen in draft.chosen {
      unplaced.count(left_out => left_out.session == wanted)
        == if wanted < session and chosen is none { 1 } else { 0 }
    }

    if choice is none {
      (reason, cleared_without) = blockers.explain(draft, session)
      unplaced.push(Unplaced { session, reason, cleared_without })
    }
  }

  Plan { conference, program, unplaced, is_best }
}
