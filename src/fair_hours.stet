// Fair Hours places an online conference's sessions so that speakers stay within their waking
// hours, and the awkward times are shared among regions. This is the library's entry point:
//
//     plan = fair_hours.plan(Brief.from_json(source))
import ./blockers { Reason }
import ./brief { Brief }
import ./conference { Conference }
import ./program { Program }
import ./search

pub data Unplaced { session: Size, reason: Reason }

// Sessions, speakers and regions are given by their positions in `conference`.
pub data Plan { conference: Conference, program: Program, unplaced: List<Unplaced> }

// Fails with a `conference.Mistake` if the brief doesn't make sense.
pub fn plan(given: Brief) -> Plan {
  claim if succeeds {
    result.program.keeps_the_rules(result.conference)
      and result.program.is_scored_by_the_minute(result.conference)
  }

  conference = Conference.of(given)
  draft = search.arrange(conference)
  program = Program.of(conference, draft.spans()) catch _ { panic("the search keeps the rules") }

  var unplaced = List<Unplaced>()
  for session, choice in draft.chosen {
    if choice is none {
      unplaced.push(Unplaced { session, reason: blockers.explain(draft, session) })
    }
  }

  Plan { conference, program, unplaced }
}
