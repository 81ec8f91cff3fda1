// How the search spends its effort. That's counted in tries, each of one session at one time.
import ./draft { Draft }

// Each phase may take this many fifths of the effort. The effort is a scale and not a total, so
// they come to 16 fifths. Changing a share changes the plans of large meetings.
pub table Phase | fifths: Int {
  // The full search seldom finishes unless the meeting is small, and then the others aren't run.
  full_search   | 1

  // These two stop once their sessions are all held, so most meetings spend little on them.
  pack_required | 1
  pack          | 1

  // There's no telling when a program is as fair as it can be, so this spends all that it's given.
  balance       | 3

  // It takes many rounds to clear a full meeting's nights. They're charged at `full_cost`, so
  // each one uses up more tries than a round of the others does.
  relieve       | 10
}

pub fn Phase.tries(self, effort: Size) -> Int { effort * @fifths / 5 }

// A look is a glance at one session, tick or region. This many take about as long as one try.
const looks_per_try = 10

// When it's charged in full, a round takes about this many looks of its own, and this many at each
// session.
const looks_per_round = 1000
const looks_per_session = 6

// What a round of reshuffling did. The sessions that were `pushed` made way in the running order,
// and those that were `lifted` then tried all of their choices.
pub data Round { pushed: List<Size>, lifted: List<Size> }

// Returns how many tries a round took, counting its choices and the running order.
pub fn Round.cost(self, draft: Draft) -> Int { @cost_with(draft, more_looks: 0) }

// The same, with all else that it looked at. That keeps a phase's time about the same for any
// brief, even if it keeps coming back to the sessions that are slowest to try.
pub fn Round.full_cost(self, draft: Draft) -> Int {
  at_choices = @lifted.sum(at => draft.choices[at].size * looks_per_choice(draft, at))
  @cost_with(draft, looks_per_round + looks_per_session * draft.chosen.size + at_choices)
}

fn Round.cost_with(self, draft: Draft, more_looks: Int) -> Int {
  sessions = draft.conference.sessions
  at_order = @pushed.sum(at => sessions[at].ties()) + @lifted.sum(at => sessions[at].ties())
  tries = @lifted.sum(at => draft.choices[at].size) + (at_order + more_looks) / looks_per_try

  // However few choices a round tries, it looks once at every session.
  max(tries, sessions.size / looks_per_try)
}

// About how many ticks, regions and other sessions it takes to try one of a session's choices. Most
// choices lose on one region's score, so only some of the regions count.
fn looks_per_choice(draft: Draft, session: Size) -> Int {
  ticks = draft.choices[session][0].ticks
  others = draft.conference.sessions[session].speakers.sum(id => draft.sessions_of[id].size)
  ticks.to - ticks.from + draft.burdens.size / 4 + others
}
