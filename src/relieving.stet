// Reshuffles for the sessions that have most to gain, which balancing seldom comes to in a large
// meeting. Each round moves one of them to a cheap time.
import random
import ./budget { Round }
import ./draft { Draft }
import ./history { History }
import ./moves { Move }
import ./pushing
import ./reshuffle { Aim }
import ./standings { Standing }
import ./strains { Strains }

// A strained session looks at this many random times for a cheap one.
const times_drawn = 8

pub type Relieving { strained: Strains, history: History }

pub fn Relieving.new(draft: Draft) -> Relieving {
  Relieving { strained: Strains.new(draft), history: History.new(draft) }
}

pub Relieving is Aim {
  fn disturb(edit self, edit draft: Draft, edit rng: random.Rng) -> Move? {
    (target, partner) = try @strained.draw_two(draft, edit rng)

    // It's lifted first, so that it isn't taken for its own neighbor.
    draft.lift(target)
    choice = promising_choice(draft, edit rng, target, partner)
    moves.force(edit draft, edit rng, target, choice)
  }

  fn refit(self, draft: Draft, session: Size) -> Size? { draft.fairest_fit(session) }

  fn cost(self, draft: Draft, round: Round) -> Int { round.full_cost(draft) }

  fn keeps(edit self, draft: Draft, next: Standing, current: Standing) -> Bool {
    @history.accepts(next, current, draft.conference.regions)
  }
}

// Returns a cheap choice for a strained session, which starts when another session does, so as to
// disturb the fewest. The partner's time comes first, since a swap may then relieve them both.
fn promising_choice(draft: Draft, edit rng: random.Rng, target: Size, partner: Size) -> Size {
  choices = draft.choices[target]
  drawn = List.filled_by(times_drawn, _ => pushing.random_choice(draft, edit rng, target))
  cheapest = drawn.min_by(at => strains.cost(draft, choices[at])) else panic("a time was drawn")
  if in_place_of(draft, target, partner) is some(swap)
      and strains.cost(draft, choices[swap]) <= strains.cost(draft, choices[cheapest]) {
    return swap
  }

  neighbor = moves.nearest(draft, choices[cheapest].span.start) else return cheapest
  in_place_of(draft, target, neighbor) else cheapest
}

// Returns a session's first choice that starts no earlier than another session does.
fn in_place_of(draft: Draft, session: Size, other: Size) -> Size? {
  taken = try draft.spans[other]
  found = draft.choices[session].partition_point(choice => choice.span.start < taken.start)
  if found < draft.choices[session].size { found } else { none }
}
