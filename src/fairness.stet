// Which of two ways of sharing the burden is fairer.
part proofs/fairness

import ./brief { Positive }
import ./conference { Region }

// A region's burden for each member, with what it bore before. It's kept as a fraction, so that
// comparisons are exact.
pub data Load { burden: Int, members: Positive }

pub fn Load.of(region: Region, burden: Int) -> Load {
  Load { burden: region.past_burden + burden, members: region.members }
}

pub fn Load.is_heavier(self, other: Load) -> Bool {
  i128(@burden) * other.members > i128(other.burden) * @members
}

// How many regions bear more for each member than `bar` does, counting their past burdens.
pub spec fn worse_off(regions: [Region], burdens: [Int], bar: Load) -> Int {
  range_list(0, regions.size).count(at => {
    (regions[at].past_burden + (burdens.get(at) else 0)) * bar.members
      > bar.burden * regions[at].members
  })
}

// What "fairer" means, with no sorting: there's a level of suffering that fewer regions are above,
// and no higher level has more regions above it.
pub spec fn shares_better(regions: [Region], burdens: [Int], others: [Int]) -> Bool {
  any bar: Load { is_better_above(bar, regions, burdens, others) }
}

spec fn is_better_above(bar: Load, regions: [Region], burdens: [Int], others: [Int]) -> Bool {
  worse_off(regions, burdens, bar) < worse_off(regions, others, bar) and every higher: Load {
    bar.is_heavier(higher)
      or worse_off(regions, burdens, higher) <= worse_off(regions, others, higher)
  }
}

// The same loads are borne, though perhaps by different regions.
pub spec fn shares_alike(regions: [Region], burdens: [Int], others: [Int]) -> Bool {
  every bar: Load {
    worse_off(regions, burdens, bar) == worse_off(regions, others, bar)
  }
}

// Every region's load, heaviest first.
pub type Profile { loads: List<Load> }
  claim every later, load in @loads {
    every earlier in 0..later { not load.is_heavier(@loads[earlier]) }
  }

pub spec fn Profile.describes(self, regions: [Region], burdens: [Int]) -> Bool {
  @loads.size == regions.size
    and every bar: Load { @above(bar) == worse_off(regions, burdens, bar) }
}

spec fn Profile.above(self, bar: Load) -> Int { @loads.count(load => load.is_heavier(bar)) }

// Each region's burden with a score added.
pub spec fn plus(burdens: [Int], scores: [Int]) -> [Int] {
  range_list(0, burdens.size).map(at => burdens[at] + (scores.get(at) else 0))
}

// Returns how these burdens would be shared with these scores added.
pub fn Profile.of(regions: [Region], burdens: [Int], scores: [Int]) -> Profile {
  require burdens.size == regions.size, scores.size == regions.size
  claim result.describes(regions, plus(burdens, scores))

  var loads = List.filled_by(regions.size, at => Load.of(regions[at], burdens[at] + scores[at]))
  spec unsorted = loads

  loads.sort_with((first, second) => first.is_heavier(second))
  prove every bar: Load {
    loads.count(load => load.is_heavier(bar)) == worse_off(regions, plus(burdens, scores), bar)
  } by {
    counted_alike(regions, plus(burdens, scores), unsorted, bar)
  }

  Profile { loads }
}

// At the first rank where the two aren't level, this profile's load is the lighter.
pub spec fn Profile.outranks(self, other: Profile) -> Bool {
  any rank in 0..min(@loads.size, other.loads.size) {
    other.loads[rank].is_heavier(@loads[rank]) and @is_level_until(rank, other)
  }
}

spec fn Profile.is_level_until(self, end: Int, other: Profile) -> Bool {
  every rank in 0..min(end, min(@loads.size, other.loads.size)) {
    not @loads[rank].is_heavier(other.loads[rank])
      and not other.loads[rank].is_heavier(@loads[rank])
  }
}

// The fairer profile is the one whose worst-off region suffers less. If those are level, the next
// worst off decide, and so on.
pub fn Profile.is_fairer(self, other: Profile) -> Bool {
  claim result == @outranks(other)

  for rank, load in @loads {
    // The loop only goes on past ranks that are level.
    invariant @is_level_until(rank, other)

    if other.loads[rank].is_heavier(load) { return true }
    if load.is_heavier(other.loads[rank]) { return false }
  }

  false
}

// Comparing sorted loads gives the answer that counting regions does.
pub proof fn ranks_agree_with_counts(
  regions: [Region],
  first: Profile,
  burdens: [Int],
  second: Profile,
  others: [Int],
) {
  require first.describes(regions, burdens), second.describes(regions, others)
  claim first.outranks(second) == shares_better(regions, burdens, others)
  claim first.outranks(second)
    or shares_better(regions, others, burdens)
    or shares_alike(regions, burdens, others)

  rank = first_difference(first, second, 0)
  if rank == regions.size {
    prove every bar: Load { second.above(bar) == first.above(bar) }
  } else if second.loads[rank].is_heavier(first.loads[rank]) {
    decided_at(first, second, rank)
    prove is_better_above(first.loads[rank], regions, burdens, others)
  } else {
    decided_at(second, first, rank)
    prove is_better_above(second.loads[rank], regions, others, burdens)
  }
}

// Of two ways to share the burden, at most one is the fairer.
pub proof fn fairer_is_strict(regions: [Region], burdens: [Int], others: [Int]) {
  require shares_better(regions, burdens, others) or shares_alike(regions, burdens, others)
  claim not shares_better(regions, others, burdens)
}

// Fairness can't go round in a circle.
pub proof fn fairer_is_transitive(regions: [Region], best: [Int], middle: [Int], worst: [Int]) {
  require shares_better(regions, best, middle), shares_better(regions, middle, worst)
  claim shares_better(regions, best, worst)
}

// No region is sacrificed in the name of fairness: a fairer share leaves nobody worse off than the
// worst off was before.
pub proof fn fairer_never_hurts_the_worst_off(
  regions: [Region],
  burdens: [Int],
  others: [Int],
  bar: Load,
) {
  require shares_better(regions, burdens, others), worse_off(regions, others, bar) == 0
  claim worse_off(regions, burdens, bar) == 0
}
