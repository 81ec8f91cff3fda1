// Finds the best program of a small conference, by branch and bound.
import ./draft { Draft }
import ./standings { Snapshot, Standing }

// A search of more sessions than this would hardly ever finish, and it recurses once for each.
const max_sessions = 40

type Search {
  order: List<Size>,
  floors: List<List<Int>>,  // The least that the sessions from each depth on add to each region.
  hoped_for: List<Bool>,    // The sessions that this branch has placed, or still may.
  best: Snapshot,
  tries_left: Int,
}

// Leaves the draft as the best that was found, and returns true if no program is better.
pub fn improve(edit draft: Draft, tries: Size) -> Bool {
  order = draft.hardest_first()
  if order.size > max_sessions { return false }

  var search = Search {
    order,
    floors: floors(draft, order),
    hoped_for: draft.choices.map(choices => not choices.is_empty()),
    best: Snapshot.of(draft),
    tries_left: tries,
  }

  for session in order { draft.lift(session) }
  is_finished = search.explore(edit draft, 0)
  draft.restore(search.best.chosen)
  is_finished
}

fn floors(draft: Draft, order: [Size]) -> List<List<Int>> {
  var sums = List.filled(order.size + 1, List.filled(draft.burdens.size, 0))
  for depth, session in reverse order {
    for region in 0..draft.burdens.size {
      least = draft.choices[session].map(choice => choice.scores[region]).min()
        else panic("each session in the order has a choice")
      sums[depth][region] = sums[depth + 1][region] + least
    }
  }

  sums
}

// Tries every way to go on with the sessions from `depth`. Returns false if the tries ran out.
fn Search.explore(edit self, edit draft: Draft, depth: Size) -> Bool {
  at_best = Standing.of(draft, @hoped_for, @floors[depth])
  if not at_best.is_better(@best.standing, draft.conference.regions) { return true }
  if depth == @order.size {
    @best = Snapshot.of(draft)
    return true
  }

  session = @order[depth]
  window = draft.window(session)
  for choice in 0..draft.choices[session].size {
    if @tries_left == 0 { return false }
    @tries_left -= 1
    if not draft.fits(session, window, draft.choices[session][choice]) { continue }
    draft.place(session, choice)
    if not @explore(edit draft, depth + 1) { return false }
    draft.lift(session)
  }

  @hoped_for[session] = false
  is_finished = @explore(edit draft, depth + 1)
  @hoped_for[session] = true
  is_finished
}
