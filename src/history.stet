// Gets a search out of dead ends, by letting it keep a round that's no worse than the program of
// some rounds ago.
import ./conference { Region }
import ./draft { Draft }
import ./standings { Snapshot, Standing }

// How many of its recent programs the search remembers.
const memory = 50

pub type History { recent: List<Standing>, oldest: Size = 0 }

pub fn History.new(draft: Draft) -> History {
  History { recent: List.filled(memory, Snapshot.of(draft).standing) }
}

// Says whether to go on from `next` or from `current`, and remembers the one that's chosen.
pub fn History.accepts(edit self, next: Standing, current: Standing, regions: [Region]) -> Bool {
  is_kept = not current.is_better(next, regions) or not @recent[@oldest].is_better(next, regions)
  @recent[@oldest] = if is_kept { next } else { current }
  @oldest = (@oldest + 1) % memory
  is_kept
}
