// Finds the sessions that have most to gain by moving. A session's strain is how much more it costs
// at its time than it would at its best. That only steers the search, so floats are exact enough.
import random
import ./draft { Choice, Draft }

pub type Strains {
  least: List<F64?>,    // What each session costs at its best time, once that's been needed.
  chosen: List<Size?>,  // The choices that `amounts` were last worked out for.
  amounts: List<F64>,
}

pub fn Strains.new(draft: Draft) -> Strains {
  Strains {
    least: List<F64?>.filled(draft.chosen.size, none),
    chosen: List<Size?>.filled(draft.chosen.size, none),
    amounts: List.filled(draft.chosen.size, 0.0),
  }
}

// Adds up what a choice costs each region for each of its members.
pub fn cost(draft: Draft, choice: Choice) -> F64 {
  var total = 0.0
  for at, region in draft.conference.regions {
    total += F64(choice.scores[at]) / F64(region.members)
  }

  total
}

// Draws two of the draft's sessions, each with a chance that's in proportion to its strain. They
// may be the same one. Returns none if no session has any strain.
pub fn Strains.draw_two(edit self, draft: Draft, edit rng: random.Rng) -> (Size, Size)? {
  for session, choice in draft.chosen {
    if choice == @chosen[session] { continue }
    @chosen[session] = choice
    @amounts[session] = if choice is some(index) { @amount(draft, session, index) } else { 0.0 }
  }

  (Size(try rng.weighted(@amounts)), Size(try rng.weighted(@amounts)))
}

fn Strains.amount(edit self, draft: Draft, session: Size, index: Size) -> F64 {
  choices = draft.choices[session]
  least =
    @least[session] else choices.map(each => cost(draft, each)).min() else panic("it has a choice")
  @least[session] = least
  cost(draft, choices[index]) - least
}
