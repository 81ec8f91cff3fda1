// Lemmas that tie a list of loads, heaviest first, to counts of the regions that are above a bar.
part of fairness

proof fn counted_alike(regions: [Region], burdens: [Int], loads: [Load], bar: Load) {
  require burdens.size == regions.size, loads.size == regions.size
  require every at, load in loads {
    load.burden == regions[at].past_burden + burdens[at] and load.members == regions[at].members
  }

  claim loads.count(load => load.is_heavier(bar)) == worse_off(regions, burdens, bar)
}

spec fn first_difference(first: Profile, second: Profile, from: Int) -> Int {
  require 0 <= from <= first.loads.size, first.loads.size == second.loads.size
  decreases first.loads.size - from
  claim from <= result <= first.loads.size
  claim if first.is_level_until(from, second) { first.is_level_until(result, second) }
  claim result == first.loads.size
    or first.loads[result].is_heavier(second.loads[result])
    or second.loads[result].is_heavier(first.loads[result])

  if from == first.loads.size
      or first.loads[from].is_heavier(second.loads[from])
      or second.loads[from].is_heavier(first.loads[from]) {
    return from
  }

  first_difference(first, second, from + 1)
}

proof fn decided_at(first: Profile, second: Profile, rank: Int) {
  require 0 <= rank < first.loads.size, first.loads.size == second.loads.size
  require first.is_level_until(rank, second), second.loads[rank].is_heavier(first.loads[rank])
  claim first.above(first.loads[rank]) < second.above(first.loads[rank])
  claim every bar: Load {
    first.loads[rank].is_heavier(bar) or first.above(bar) <= second.above(bar)
  }

  prove every bar: Load {
    if not first.loads[rank].is_heavier(bar) { first.above(bar) <= second.above(bar) }
  } by {
    no_more_above(first, second, rank, bar)
  }
}

proof fn no_more_above(first: Profile, second: Profile, rank: Int, bar: Load) {
  require 0 <= rank <= first.loads.size, first.loads.size == second.loads.size
  require first.is_level_until(rank, second)
  require rank == first.loads.size or not first.loads[rank].is_heavier(bar)
  claim first.above(bar) <= second.above(bar)
}
