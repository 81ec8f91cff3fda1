// Lemmas that tie the ways of comparing loads to counts of the regions that are above a bar.
part of fairness

proof fn counted_alike(regions: [Region], burdens: [Int], loads: [Load], bar: Load) {
  require burdens.size == regions.size, loads.size == regions.size
  require every at, load in loads {
    load.burden == regions[at].past_burden + burdens[at] and load.members == regions[at].members
  }

  claim loads.count(load => load.is_heavier(bar)) == worse_off(regions, burdens, bar)
}

spec fn first_difference(first: Profile, second: Profile, from: Int) -> Int {
  require 0 <= from <= first.loads.size, first.loads.size == second.loads.size
  decreases first.loads.size - from
  claim from <= result <= first.loads.size
  claim if first.is_level_until(from, second) { first.is_level_until(result, second) }
  claim result == first.loads.size
    or first.loads[result].is_heavier(second.loads[result])
    or second.loads[result].is_heavier(first.loads[result])

  if from == first.loads.size
      or first.loads[from].is_heavier(second.loads[from])
      or second.loads[from].is_heavier(first.loads[from]) {
    return from
  }

  first_difference(first, second, from + 1)
}

proof fn decided_at(first: Profile, second: Profile, rank: Int) {
  require 0 <= rank < first.loads.size, first.loads.size == second.loads.size
  require first.is_level_until(rank, second), second.loads[rank].is_heavier(first.loads[rank])
  claim first.above(first.loads[rank]) < second.above(first.loads[rank])
  claim every bar: Load {
    first.loads[rank].is_heavier(bar) or first.above(bar) <= second.above(bar)
  }

  prove every bar: Load {
    if not first.loads[rank].is_heavier(bar) { first.above(bar) <= second.above(bar) }
  } by {
    no_more_above(first, second, rank, bar)
  }
}

proof fn no_more_above(first: Profile, second: Profile, rank: Int, bar: Load) {
  require 0 <= rank <= first.loads.size, first.loads.size == second.loads.size
  require first.is_level_until(rank, second)
  require rank == first.loads.size or not first.loads[rank].is_heavier(bar)
  claim first.above(bar) <= second.above(bar)
}

spec fn is_above(region: Region, burden: Int, bar: Load) -> Bool {
  (region.past_burden + burden) * bar.members > bar.burden * region.members
}

spec fn is_hit(regions: [Region], burdens: [Int], others: [Int], hit: Hit) -> Bool {
  burdens.size == regions.size
    and others.size == regions.size
    and regions.get(hit.region) is some(region)
    and burdens[hit.region] > others[hit.region]
    and hit.load.burden == region.past_burden + burdens[hit.region]
    and hit.load.members == region.members
}

// No region before `end` bears more than it does in `others`, unless there's a bar and it's within
// it.
spec fn none_is_hit_above(
  regions: [Region],
  burdens: [Int],
  others: [Int],
  bar: Load?,
  end: Int,
) -> Bool {
  burdens.size == regions.size
    and others.size == regions.size
    and end <= regions.size
    and every at in 0..end {
      if burdens[at] > others[at] {
        bar is some(limit) and not is_above(regions[at], burdens[at], limit)
      }
    }
}

// A share is the less fair if it hurts a region that's then worse off than any that it spares.
proof fn worst_hit_decides(
  regions: [Region],
  worse: [Int],
  better: [Int],
  hit: Hit,
  spared: Load?,
) {
  require is_hit(regions, worse, better, hit)
  require none_is_hit_above(regions, better, worse, spared, regions.size)
  require hit.outweighs(spared), better[hit.region] >= Int.min_value()
  claim shares_better(regions, better, worse) and not shares_better(regions, worse, better)

  at = hit.region
  own = Load { burden: regions[at].past_burden + better[at], members: regions[at].members }
  bar = if spared is some(limit) and limit.is_heavier(own) { limit } else { own }
  prove every higher: Load {
    if not bar.is_heavier(higher) {
      worse_off(regions, better, higher) <= worse_off(regions, worse, higher)
    }
  } by {
    none_is_spared_above(regions, worse, better, bar, higher)
  }

  none_is_spared_above(regions, worse, better, bar, bar)

  // At that bar the counts differ, since the region that's hit is above it in just one share.
  prove is_better_above(bar, regions, better, worse)
}

proof fn none_is_spared_above(
  regions: [Region],
  worse: [Int],
  better: [Int],
  bar: Load,
  higher: Load,
) {
  require none_is_hit_above(regions, better, worse, bar, regions.size), not bar.is_heavier(higher)
  claim worse_off(regions, better, higher) <= worse_off(regions, worse, higher)
  claim every at, region in regions {
    if is_above(region, worse[at], higher) and not is_above(region, better[at], higher) {
      worse_off(regions, better, higher) < worse_off(regions, worse, higher)
    }
  }
}
