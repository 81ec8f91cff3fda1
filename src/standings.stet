// Which of two programs is better, and keeping the best of several.
import ./conference { Region }
import ./draft { Draft }
import ./fairness

// How good a draft is. `placed` says whether each session is held. `announced` and `required` say
// the same of just the sessions of that tier.
pub data Standing {
  announced: List<Bool>,
  required: List<Bool>,
  placed: List<Bool>,
  burdens: List<Int>,
}

// The announced sessions decide, then the required ones, then all of them, and then a fairer
// burden. Fairness comes last, or it would favor dropping the sessions with the largest audiences.
pub fn Standing.is_better(self, other: Standing, regions: [Region]) -> Bool {
  claim if @announced != other.announced { result == holds_more(@announced, other.announced) }
  claim if @announced == other.announced and @required != other.required {
    result == holds_more(@required, other.required)
  }

  claim if @announced == other.announced and @required == other.required {
    result
      == if @placed == other.placed {
        fairness.shares_better(regions, @burdens, other.burdens)
      } else {
        holds_more(@placed, other.placed)
      }
  }

  if @announced != other.announced { return holds_more(@announced, other.announced) }
  if @required != other.required { return holds_more(@required, other.required) }
  if @placed != other.placed { return holds_more(@placed, other.placed) }
  fairness.is_fairer(regions, @burdens, other.burdens)
}

// More sessions are better, and then ones that are listed earlier.
fn holds_more(placed: [Bool], others: [Bool]) -> Bool {
  claim if held(placed) != held(others) { result == (held(placed) > held(others)) }
  claim if held(placed) == held(others) {
    every first in 0..min(placed.size, others.size) {
      if placed[..first] == others[..first] and placed[first] != others[first] {
        result == placed[first]
      }
    }
  }

  if held(placed) == held(others) { placed > others } else { held(placed) > held(others) }
}

fn held(placed: [Bool]) -> Int { placed.count(is_placed => is_placed) }

pub fn Standing.count(self) -> Int { held(@placed) }

// Returns the standing of a program that holds these sessions, and adds these scores to the draft's
// burdens.
pub fn Standing.of(draft: Draft, take placed: List<Bool>, scores: [Int]) -> Standing {
  Standing {
    announced: draft.announced.map(session => placed[session]),
    required: draft.required.map(session => placed[session]),
    placed,
    burdens: fairness.with_scores(draft.burdens, scores),
  }
}

// A draft's state, to compare with later and perhaps to go back to.
pub type Snapshot { pub readonly chosen: List<Size?>, pub readonly standing: Standing }

pub fn Snapshot.of(draft: Draft) -> Snapshot {
  placed = draft.chosen.map(choice => choice is not none)
  Snapshot {
    chosen: draft.chosen,
    standing: Standing.of(draft, placed, List.filled(draft.burdens.size, 0)),
  }
}

// Makes each attempt from the draft as it is now, and leaves it as the best of them. A tie goes to
// the earlier one, and if none is an improvement, the draft stays as it was.
pub fn keep_best<Attempt>(edit draft: Draft, attempts: [Attempt], make: fn(edit Draft, Attempt)) {
  start = Snapshot.of(draft)
  var best = copy start
  for attempt in attempts {
    draft.restore(start.chosen)
    make(edit draft, attempt)
    made = Snapshot.of(draft)
    if made.standing.is_better(best.standing, draft.conference.regions) { best = made }
  }

  draft.restore(best.chosen)
}
