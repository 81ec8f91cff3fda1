// Reshuffles to be fairer. Each round moves any session to any time.
import random
import ./budget { Round }
import ./draft { Draft }
import ./history { History }
import ./moves { Move }
import ./reshuffle { Aim }
import ./standings { Standing }

pub type Balancing { sessions: List<Size>, history: History }

pub fn Balancing.new(draft: Draft) -> Balancing {
  Balancing { sessions: draft.hardest_first(), history: History.new(draft) }
}

pub Balancing is Aim {
  fn disturb(edit self, edit draft: Draft, edit rng: random.Rng) -> Move? {
    target = try rng.choice(@sessions)
    moves.force_anywhere(edit draft, edit rng, target)
  }

  fn refit(self, draft: Draft, session: Size) -> Size? { draft.fairest_fit(session) }

  fn cost(self, draft: Draft, round: Round) -> Int { round.cost(draft) }

  fn keeps(edit self, draft: Draft, next: Standing, current: Standing) -> Bool {
    @history.accepts(next, current, draft.conference.regions)
  }
}
