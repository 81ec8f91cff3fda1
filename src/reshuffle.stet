// Improves a program that's too large to search in full. Each round takes a few sessions out, and
// puts them back wherever they fit.
import random
import ./budget { Round }
import ./draft { Draft }
import ./moves { Move }
import ./pushing
import ./standings { Snapshot, Standing }

// What the rounds are for. packing.stet, balancing.stet and relieving.stet each have one.
pub trait Aim {
  // Begins a round, or returns none if there's nothing left to gain.
  disturb(edit self, edit draft: Draft, edit rng: random.Rng) -> Move?

  // Returns the choice at which a lifted session is put back, or none if it fits nowhere.
  refit(self, draft: Draft, session: Size) -> Size?

  // Returns how many tries a round is charged.
  cost(self, draft: Draft, round: Round) -> Int

  // Says whether to go on from the round that has just been played, or to undo it.
  keeps(edit self, draft: Draft, next: Standing, current: Standing) -> Bool
}

// Leaves the draft as the best that was found.
pub fn improve<A: Aim>(edit draft: Draft, take aim: A, tries: Int) {
  var rng = random.new(0), tries_left = tries
  var best = Snapshot.of(draft), current = Snapshot.of(draft)
  while tries_left > 0 {
    move = aim.disturb(edit draft, edit rng) else break
    round = put_back(edit draft, aim, move, current.chosen)
    tries_left -= aim.cost(draft, round)

    next = Snapshot.of(draft)
    is_kept = aim.keeps(draft, next.standing, current.standing)
    if next.standing.is_better(best.standing, draft.conference.regions) { best = next }
    if is_kept { current = next } else { draft.restore(current.chosen) }
  }

  draft.restore(best.chosen)
}

// Finds times again for the sessions that a move disturbed. `before` has the choices that they had.
fn put_back<A: Aim>(edit draft: Draft, aim: A, take move: Move, before: [Size?]) -> Round {
  sessions = draft.conference.sessions
  target = move.target
  var lifted = take move.lifted, pushed = List<Size>()
  if sessions[target].ties() > 0 and draft.chosen[target] is not none {
    pushed = pushing.push_aside(edit draft, target, before)
    moved = pushed.filter(at => draft.chosen[at] != before[at] and not lifted.has(at))
    lifted = moved + lifted
  }

  // Higher tiers choose first, and within a tier, leaders before their followers.
  lifted.sort_by(at => sessions[at].leaders.size)
  lifted = draft.conference.by_tier(lifted)
  for session in lifted {
    draft.lift(session)
    if aim.refit(draft, session) is some(choice) { draft.place(session, choice) }
  }

  Round { pushed, lifted }
}
