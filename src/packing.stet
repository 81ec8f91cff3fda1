// Reshuffles to hold more sessions. Each round makes room for one that's left out.
import random
import ./budget { Round }
import ./draft { Draft }
import ./moves { Move }
import ./reshuffle { Aim }
import ./standings { Standing }

pub type Packing {
  sessions: List<Size>,   // No session is added unless it's one of these.
  rounds_out: List<Int>,  // How many rounds each session has spent left out.
}

pub fn Packing.new(draft: Draft, take sessions: List<Size>) -> Packing {
  Packing { sessions, rounds_out: List.filled(draft.chosen.size, 0) }
}

pub Packing is Aim {
  fn disturb(edit self, edit draft: Draft, edit rng: random.Rng) -> Move? {
    left_out = @sessions.filter(session => draft.chosen[session] is none)
    for session in left_out { @rounds_out[session] += 1 }
    target = try rng.choice(left_out)
    if rng.chance(0.5) {
      moves.join_gaps(edit draft, edit rng, target)
    } else {
      moves.force_anywhere(edit draft, edit rng, target)
    }
  }

  // Going back as early as they fit leaves the longest gaps for those that are still out.
  fn refit(self, draft: Draft, session: Size) -> Size? { draft.earliest_fit(session) }

  fn cost(self, draft: Draft, round: Round) -> Int { round.cost(draft) }

  // A round is judged by the highest tier that it changed. To get out of dead ends, it may drop
  // several sessions for one that has waited longer.
  fn keeps(edit self, draft: Draft, next: Standing, current: Standing) -> Bool {
    regions = draft.conference.regions
    if next.announced != current.announced { return next.is_better(current, regions) }
    if next.required == current.required {
      return next.count() > current.count()
        or total_wait(@rounds_out, next.placed) <= total_wait(@rounds_out, current.placed)
    }

    // The extra round keeps one that has never waited from being dropped for nothing.
    waits = draft.required.map(at => @rounds_out[at] + 1)
    next.is_better(current, regions)
      or total_wait(waits, next.required) <= total_wait(waits, current.required)
  }
}

// Adds up how many rounds the sessions that are out have spent out.
fn total_wait(rounds_out: [Int], placed: [Bool]) -> Int {
  var total = 0
  for session, rounds in rounds_out {
    if not placed[session] { total += rounds }
  }

  total
}
