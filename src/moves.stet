// The ways to begin a round of reshuffling. Each disturbs the draft for the sake of one session.
import random
import ./clocks { Span }
import ./draft { Draft }
import ./pushing
import ./windows

// The most sessions that a round takes out around one time, besides those in the way.
const max_neighbors = 4

// The most gaps that a round tries to join.
const max_gaps = 3

// `lifted` has the sessions that are to choose a time again, in turn. The target is among them.
pub data Move { target: Size, lifted: List<Size> }

// Forces the target into this choice.
pub fn force(edit draft: Draft, edit rng: random.Rng, target: Size, choice: Size) -> Move {
  draft.lift(target)
  lifted = clear_the_way(edit draft, edit rng, target, choice)
  move_in(edit draft, edit rng, target, choice, lifted)
}

// Forces the target into a random choice. A few sessions elsewhere may move too, to make up for
// what that costs their regions.
pub fn force_anywhere(edit draft: Draft, edit rng: random.Rng, target: Size) -> Move {
  draft.lift(target)
  choice = pushing.random_choice(draft, edit rng, target)
  var lifted = clear_the_way(edit draft, edit rng, target, choice)
  if draft.spans[rng.below(draft.chosen.size)] is some(elsewhere) {
    lifted += lift_around(edit draft, elsewhere.start, rng.below(max_neighbors))
  }

  move_in(edit draft, edit rng, target, choice, lifted)
}

// Lifts sessions until the target fits this choice, and returns them.
fn clear_the_way(
  edit draft: Draft,
  edit rng: random.Rng,
  target: Size,
  choice: Size,
) -> List<Size> {
  var lifted = clashes(draft, target, draft.choices[target][choice].span)
  for session in lifted { draft.lift(session) }

  window = draft.window(target)
  while rng.choice(draft.obstacles(target, window, choice)) is some(obstacle) {
    draft.lift(obstacle)
    lifted.push(obstacle)
  }

  lifted
}

// The target chooses again last, in case the time that was forced on it is a poor one.
fn move_in(
  edit draft: Draft,
  edit rng: random.Rng,
  target: Size,
  choice: Size,
  take lifted: List<Size>,
) -> Move {
  draft.place(target, choice)
  rng.shuffle(edit lifted)
  lifted.push(target)
  Move { target, lifted }
}

// Returns the sessions that would all have to move, because of the running order or because the
// target is a plenary.
fn clashes(draft: Draft, target: Size, span: Span) -> List<Size> {
  session = draft.conference.sessions[target]
  out_of_order = windows.out_of_order(session, span, draft.spans)
  if not session.alone { return out_of_order }

  var found = Set.of(out_of_order)
  for other, time in draft.spans {
    if time is some(taken) and taken.start < span.end and span.start < taken.end {
      found.add(other)
    }
  }

  found.into_list()
}

// Clears the sessions around a few gaps. They and the target choose again in a random order.
pub fn join_gaps(edit draft: Draft, edit rng: random.Rng, target: Size) -> Move {
  var gaps = List<Int>(), lifted: List<Size> = [target]
  for session in 0..draft.chosen.size {
    // There's a gap after a session that could start later, whatever the running order.
    choice = draft.chosen[session] else continue
    draft.lift(session)
    if draft.choices[session].get(choice + 1) is some(later)
        and draft.fits_ignoring_order(session, later) {
      gaps.push(later.span.start)
    }

    draft.place(session, choice)
  }

  for gap in rng.sample(gaps, max_gaps) {
    lifted += lift_around(edit draft, gap, rng.between(1, max_neighbors))
  }

  rng.shuffle(edit lifted)
  Move { target, lifted }
}

fn lift_around(edit draft: Draft, minute: Int, count: Int) -> List<Size> {
  var lifted = List<Size>()
  while lifted.size < count and nearest(draft, minute) is some(session) {
    draft.lift(session)
    lifted.push(session)
  }

  lifted
}

// Returns the placed session that starts closest to this minute.
pub fn nearest(draft: Draft, minute: Int) -> Size? {
  var best: (Int, Size)? = none
  for session in 0..draft.chosen.size {
    span = draft.spans[session] else continue
    distance = (span.start - minute).abs()
    if best is some((closest, _)) and closest <= distance { continue }
    best = (distance, session)
  }

  (try best).1
}
