// Chooses the sessions' times, by running each phase of the search in turn.
import ./admission
import ./balancing { Balancing }
import ./budget { Phase }
import ./conference { Conference }
import ./draft { Draft }
import ./exhaustive
import ./first_draft
import ./packing { Packing }
import ./relieving { Relieving }
import ./reshuffle
import ./settling
import ./standings
import ./timetable

// `is_best` says that every other program was ruled out.
pub data Arrangement { draft: Draft, is_best: Bool }

// Whatever the effort, no session that's left out fits, even in place of one that's listed later,
// and none that's placed has a fairer time free. No session is kept out by those of lower tiers.
pub fn arrange(conference: Conference, effort: Size) -> Arrangement {
  claim identical(result.draft.conference, conference)
  claim timetable.are_settled(conference, result.draft.spans)
  claim timetable.respects_the_listing(conference, result.draft.spans)
  claim timetable.puts_first(conference, result.draft.spans, :announced)
  claim timetable.puts_first(conference, result.draft.spans, :required)

  // So an announced time is kept by the search itself, and not just by the check that follows it.
  claim every index, session in conference.sessions {
    if session.announced is some(start) and result.draft.spans[index] is some(span) {
      span.start == start
    }
  }

  var draft = first_draft.of(conference)
  is_best = exhaustive.improve(edit draft, Phase.full_search.tries(effort))
  if not is_best {
    pack_required(edit draft, Phase.pack_required.tries(effort))
    reshuffle.improve(
      edit draft,
      Packing.new(draft, draft.hardest_first()),
      Phase.pack.tries(effort),
    )
    reshuffle.improve(edit draft, Balancing.new(draft), Phase.balance.tries(effort))
    reshuffle.improve(edit draft, Relieving.new(draft), Phase.relieve.tries(effort))
  }

  settling.settle(edit draft)
  Arrangement { draft, is_best }
}

// Optional sessions fill the gaps that would have to be joined to hold another required one. So if
// one is left out, the required ones are packed by themselves.
fn pack_required(edit draft: Draft, tries: Int) {
  sessions = draft.hardest_first()
  wanted = sessions.filter(at => draft.conference.tier_of(at).outranks(:optional))
  if wanted.size == sessions.size or wanted.all(at => draft.chosen[at] is not none) { return }

  standings.keep_best(edit draft, [wanted], (edit trial, order) => {
    admission.drop_below(edit trial, :required)
    reshuffle.improve(edit trial, Packing.new(trial, order), tries)
    settling.refit_all(edit trial, trial.conference.by_tier(trial.conference.every_session()))
  })
}
