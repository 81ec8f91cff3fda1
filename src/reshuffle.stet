// Improves a program that's too large to search in full. Each round takes a few sessions out, and
// puts them back wherever they fit.
import random
import ./budget { Round }
import ./draft { Draft }
import ./moves
import ./pushing
import ./standings { Snapshot, Standing }
import ./strains { Strains }

// How many of its recent programs the search remembers.
const memory = 50

// A strained session looks at this many random times for a cheap one.
const times_drawn = 8

// Packing puts sessions back as early as they fit, which leaves the longest gaps for those that
// are still out. The other two put them where they're fairest. Balancing moves any session, and
// relieving moves the most strained, which balancing seldom comes to in a large meeting.
pub type Aim = pack | balance | relieve

// A round begins by moving its target. If that was drawn for its strain, so was a `partner`.
data Start { target: Size, partner: Size? = none }

// Leaves the draft as the best that was found. No session is added unless it's one of `sessions`.
pub fn improve(edit draft: Draft, aim: Aim, sessions: [Size], tries: Int) {
  regions = draft.conference.regions
  var rng = random.new(0), tries_left = tries, round = 0
  var best = Snapshot.of(draft), current = Snapshot.of(draft)
  var recent = List.filled(memory, best.standing)
  var rounds_out = List.filled(draft.chosen.size, 0)
  var strained = Strains.new(draft)
  while tries_left > 0 {
    left_out = sessions.filter(session => draft.chosen[session] is none)
    for session in left_out { rounds_out[session] += 1 }
    start = match aim {
      :pack => Start { target: rng.choice(left_out) else break }
      :balance => Start { target: rng.choice(sessions) else break }
      :relieve => {
        (target, partner) = strained.draw_two(draft, edit rng) else break
        Start { target, partner }
      }
    }

    played = shake(edit draft, edit rng, aim, start, current)
    tries_left -= if aim is :relieve { played.full_cost(draft) } else { played.cost(draft) }

    // To get out of dead ends, packing may drop several sessions for one that has waited longer,
    // and the others may keep a round that's no worse than the program of some rounds ago.
    next = Snapshot.of(draft)
    is_kept = match aim {
      :pack => is_worth_keeping(draft, rounds_out, next.standing, current.standing)
      :balance | :relieve => not current.standing.is_better(next.standing, regions)
        or not recent[round].is_better(next.standing, regions)
    }

    if next.standing.is_better(best.standing, regions) { best = next }
    if is_kept { current = next } else { draft.restore(current.chosen) }
    recent[round] = current.standing
    round = (round + 1) % memory
  }

  draft.restore(best.chosen)
}

// Judges a round of packing by the highest tier that it changed.
fn is_worth_keeping(draft: Draft, rounds_out: [Int], next: Standing, current: Standing) -> Bool {
  regions = draft.conference.regions
  if next.announced != current.announced { return next.is_better(current, regions) }
  if next.required == current.required {
    return next.count() > current.count()
      or total_wait(rounds_out, next.placed) <= total_wait(rounds_out, current.placed)
  }

  // The extra round keeps one that has never waited from being dropped for nothing.
  waits = draft.required.map(at => rounds_out[at] + 1)
  next.is_better(current, regions)
    or total_wait(waits, next.required) <= total_wait(waits, current.required)
}

// Adds up how many rounds the sessions that are out have spent out.
fn total_wait(rounds_out: [Int], placed: [Bool]) -> Int {
  var total = 0
  for session, rounds in rounds_out {
    if not placed[session] { total += rounds }
  }

  total
}

// Plays one round from the `current` draft.
fn shake(
  edit draft: Draft,
  edit rng: random.Rng,
  aim: Aim,
  start: Start,
  current: Snapshot,
) -> Round {
  target = start.target
  move = if aim is :pack and rng.chance(0.5) {
    moves.join_gaps(edit draft, edit rng, target)
  } else if start.partner is some(partner) {
    draft.lift(target)
    choice = promising_choice(draft, edit rng, target, partner)
    moves.force(edit draft, edit rng, target, choice)
  } else {
    moves.force_anywhere(edit draft, edit rng, target)
  }

  var lifted = take move.lifted
  sessions = draft.conference.sessions
  var pushed = List<Size>()
  if sessions[target].ties() > 0 and draft.chosen[target] is not none {
    pushed = pushing.push_aside(edit draft, target, current.chosen)
    moved = pushed.filter(at => draft.chosen[at] != current.chosen[at] and not lifted.has(at))
    lifted = moved + lifted
  }

  // Higher tiers choose first, and within a tier, leaders before their followers.
  lifted.sort_by(at => sessions[at].leaders.size)
  lifted = draft.conference.by_tier(lifted)

  for session in lifted {
    draft.lift(session)
    found = match aim {
      :pack => draft.earliest_fit(session)
      :balance | :relieve => draft.fairest_fit(session)
    }

    if found is some(choice) { draft.place(session, choice) }
  }

  Round { pushed, lifted }
}

// Returns a cheap choice for a strained session, which starts when another session does, so as to
// disturb the fewest. The partner's time comes first, since a swap may then relieve them both.
fn promising_choice(draft: Draft, edit rng: random.Rng, target: Size, partner: Size) -> Size {
  choices = draft.choices[target]
  drawn = List.filled_by(times_drawn, _ => pushing.random_choice(draft, edit rng, target))
  cheapest = drawn.min_by(at => strains.cost(draft, choices[at])) else panic("a time was drawn")
  if in_place_of(draft, target, partner) is some(swap)
      and strains.cost(draft, choices[swap]) <= strains.cost(draft, choices[cheapest]) {
    return swap
  }

  neighbor = moves.nearest(draft, choices[cheapest].span.start) else return cheapest
  in_place_of(draft, target, neighbor) else cheapest
}

// Returns a session's first choice that starts no earlier than another session does.
fn in_place_of(draft: Draft, session: Size, other: Size) -> Size? {
  taken = try draft.spans[other]
  found = draft.choices[session].partition_point(choice => choice.span.start < taken.start)
  if found < draft.choices[session].size { found } else { none }
}
