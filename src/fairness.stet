// Which of two ways of sharing the burden is fairer.
part proofs/fairness

import ./brief { Positive }
import ./conference { Region }

// A region's burden for each member, with what it bore before. It's kept as a fraction, so that
// comparisons are exact.
pub data Load { burden: Int, members: Positive }

pub fn Load.of(region: Region, burden: Int) -> Load {
  Load { burden: region.past_burden + burden, members: region.members }
}

pub fn Load.is_heavier(self, other: Load) -> Bool {
  i128(@burden) * other.members > i128(other.burden) * @members
}

// How many regions bear more for each member than `bar` does, counting their past burdens.
pub spec fn worse_off(regions: [Region], burdens: [Int], bar: Load) -> Int {
  range_list(0, regions.size).count(at => {
    (regions[at].past_burden + (burdens.get(at) else 0)) * bar.members
      > bar.burden * regions[at].members
  })
}

// What "fairer" means, with no sorting: there's a level of suffering that fewer regions are above,
// and no higher level has more regions above it.
pub spec fn shares_better(regions: [Region], burdens: [Int], others: [Int]) -> Bool {
  any bar: Load { is_better_above(bar, regions, burdens, others) }
}

spec fn is_better_above(bar: Load, regions: [Region], burdens: [Int], others: [Int]) -> Bool {
  worse_off(regions, burdens, bar) < worse_off(regions, others, bar) and every higher: Load {
    bar.is_heavier(higher)
      or worse_off(regions, burdens, higher) <= worse_off(regions, others, higher)
  }
}

// The same loads are borne, though perhaps by different regions.
pub spec fn shares_alike(regions: [Region], burdens: [Int], others: [Int]) -> Bool {
  every bar: Load {
    worse_off(regions, burdens, bar) == worse_off(regions, others, bar)
  }
}

// The answer says whether `burdens` is the fairer share. If it isn't, it's less fair or alike.
pub spec fn is_verdict(answer: Bool, regions: [Region], burdens: [Int], others: [Int]) -> Bool {
  answer == shares_better(regions, burdens, others)
    and (answer
      or shares_better(regions, others, burdens)
      or shares_alike(regions, burdens, others))
}

// The fairer share is the one whose worst-off region suffers less. If those are level, the next
// worst off decide, and so on.
pub fn is_fairer(regions: [Region], burdens: [Int], others: [Int]) -> Bool {
  require burdens.size == regions.size, others.size == regions.size
  claim is_verdict(result, regions, burdens, others)

  // Each share is worse than the other for some regions. The worst off of them all decides, so only
  // a tie takes a sort.
  hit = worst_hit(regions, burdens, others)
  spared = worst_hit(regions, others, burdens)
  if hit is some(worst) and worst.outweighs(spared?.load) {
    proof worst_hit_decides(regions, burdens, others, worst, spared?.load)
    return false
  }

  if spared is some(worst) and worst.outweighs(hit?.load) { return true }
  if hit is none { return false }
  (first, second) = (Profile.of(regions, burdens), Profile.of(regions, others))
  proof ranks_agree_with_counts(regions, first, burdens, second, others)
  first.is_fairer(second)
}

// A region that bears more in one share than in another, and its load then.
data Hit { region: Size, load: Load }

fn Hit.outweighs(self, other: Load?) -> Bool { @load.is_heavier(other else return true) }

// Of the regions that bear more than they do in `others`, returns the worst off.
fn worst_hit(regions: [Region], burdens: [Int], others: [Int]) -> Hit? {
  require burdens.size == regions.size, others.size == regions.size
  claim if result is some(hit) { is_hit(regions, burdens, others, hit) }
  claim none_is_hit_above(regions, burdens, others, result?.load, regions.size)

  var worst: Hit? = none
  for at, region in regions {
    if burdens[at] <= others[at] { continue }
    hit = Hit { region: at, load: Load.of(region, burdens[at]) }
    if hit.outweighs(worst?.load) { worst = hit }
  }

  worst
}

// Each region's burden with a score added.
pub spec fn plus(burdens: [Int], scores: [Int]) -> [Int] {
  range_list(0, burdens.size).map(at => burdens[at] + (scores.get(at) else 0))
}

pub fn with_scores(burdens: [Int], scores: [Int]) -> List<Int> {
  require scores.size == burdens.size
  claim result == plus(burdens, scores)

  List.filled_by(burdens.size, at => burdens[at] + scores[at])
}

// The fairest time so far for a session, kept so that most others lose to it by one region's score.
// A time loses if it takes any region higher than the favorite does, and above the `bar`. Times
// that are near each other tend to hurt the same region, so the last such `suspect` is looked at
// first.
pub type Favorite {
  pub readonly totals: List<Int>,  // Each region's burden, with this time's scores.
  bar: Load,  // No region that this time costs anything is worse off than this.
  suspect: Size? = none,
}

pub spec fn Favorite.adds_to(self, regions: [Region], burdens: [Int]) -> Bool {
  none_is_hit_above(regions, @totals, burdens, @bar, regions.size)
}

// `burdens` are those of the other sessions.
pub fn Favorite.of(regions: [Region], burdens: [Int], scores: [Int]) -> Favorite {
  claim result.totals == plus(burdens, scores) and result.adds_to(regions, burdens)

  totals = with_scores(burdens, scores)
  bar = worst_hit(regions, totals, burdens)?.load else Load { burden: 0, members: 1 }
  Favorite { totals, bar }
}

// Says whether a time with these scores is fairer.
pub fn Favorite.loses_to(edit self, regions: [Region], burdens: [Int], scores: [Int]) -> Bool {
  proved require @adds_to(regions, burdens) and every score in scores { score >= 0 }
  claim @totals == old @totals and @adds_to(regions, burdens)
  claim is_verdict(result, regions, plus(burdens, scores), @totals)

  if @suspect is some(at) and @is_saved_by(at, regions, burdens, scores) { return false }
  totals = with_scores(burdens, scores)
  if worst_hit(regions, totals, @totals) is some(hit) {
    @suspect = hit.region
    if @is_saved_by(hit.region, regions, burdens, scores) { return false }
  }

  is_fairer(regions, totals, @totals)
}

// Says whether one region's score is enough to show that a time is less fair.
fn Favorite.is_saved_by(self, at: Size, regions: [Region], burdens: [Int], scores: [Int]) -> Bool {
  proved require @adds_to(regions, burdens) and every score in scores { score >= 0 }
  claim if result { is_verdict(false, regions, plus(burdens, scores), @totals) }

  burden = burdens[at] + scores[at]
  hit = Hit { region: at, load: Load.of(regions[at], burden) }
  if burden <= @totals[at] or not hit.outweighs(@bar) { return false }
  proof worst_hit_decides(regions, plus(burdens, scores), @totals, hit, @bar)
  true
}

// Every region's load, heaviest first.
type Profile { loads: List<Load> }
  claim every later, load in @loads {
    every earlier in 0..later { not load.is_heavier(@loads[earlier]) }
  }

spec fn Profile.describes(self, regions: [Region], burdens: [Int]) -> Bool {
  @loads.size == regions.size
    and every bar: Load { @above(bar) == worse_off(regions, burdens, bar) }
}

spec fn Profile.above(self, bar: Load) -> Int { @loads.count(load => load.is_heavier(bar)) }

fn Profile.of(regions: [Region], burdens: [Int]) -> Profile {
  require burdens.size == regions.size
  claim result.describes(regions, burdens)

  var loads = List.filled_by(regions.size, at => Load.of(regions[at], burdens[at]))
  spec unsorted = loads

  loads.sort_with((first, second) => first.is_heavier(second))
  prove every bar: Load {
    loads.count(load => load.is_heavier(bar)) == worse_off(regions, burdens, bar)
  } by {
    counted_alike(regions, burdens, unsorted, bar)
  }

  Profile { loads }
}

// At the first rank where the two aren't level, this profile's load is the lighter.
spec fn Profile.outranks(self, other: Profile) -> Bool {
  any rank in 0..min(@loads.size, other.loads.size) {
    other.loads[rank].is_heavier(@loads[rank]) and @is_level_until(rank, other)
  }
}

spec fn Profile.is_level_until(self, end: Int, other: Profile) -> Bool {
  every rank in 0..min(end, min(@loads.size, other.loads.size)) {
    not @loads[rank].is_heavier(other.loads[rank])
      and not other.loads[rank].is_heavier(@loads[rank])
  }
}

fn Profile.is_fairer(self, other: Profile) -> Bool {
  claim result == @outranks(other)

  for rank, load in @loads {
    // The loop only goes on past ranks that are level.
    invariant @is_level_until(rank, other)

    if other.loads[rank].is_heavier(load) { return true }
    if load.is_heavier(other.loads[rank]) { return false }
  }

  false
}

// Comparing sorted loads gives the answer that counting regions does.
proof fn ranks_agree_with_counts(
  regions: [Region],
  first: Profile,
  burdens: [Int],
  second: Profile,
  others: [Int],
) {
  require first.describes(regions, burdens), second.describes(regions, others)
  claim first.outranks(second) == shares_better(regions, burdens, others)
  claim first.outranks(second)
    or shares_better(regions, others, burdens)
    or shares_alike(regions, burdens, others)

  rank = first_difference(first, second, 0)
  if rank == regions.size {
    prove every bar: Load { second.above(bar) == first.above(bar) }
  } else if second.loads[rank].is_heavier(first.loads[rank]) {
    decided_at(first, second, rank)
    prove is_better_above(first.loads[rank], regions, burdens, others)
  } else {
    decided_at(second, first, rank)
    prove is_better_above(second.loads[rank], regions, others, burdens)
  }
}

// Of two ways to share the burden, at most one is the fairer.
pub proof fn fairer_is_strict(regions: [Region], burdens: [Int], others: [Int]) {
  require shares_better(regions, burdens, others) or shares_alike(regions, burdens, others)
  claim not shares_better(regions, others, burdens)
}

// Fairness can't go round in a circle.
pub proof fn fairer_is_transitive(regions: [Region], best: [Int], middle: [Int], worst: [Int]) {
  require shares_better(regions, best, middle), shares_better(regions, middle, worst)
  claim shares_better(regions, best, worst)
}

// No region is sacrificed in the name of fairness: a fairer share leaves nobody worse off than the
// worst off was before.
pub proof fn fairer_never_hurts_the_worst_off(
  regions: [Region],
  burdens: [Int],
  others: [Int],
  bar: Load,
) {
  require shares_better(regions, burdens, others), worse_off(regions, others, bar) == 0
  claim worse_off(regions, burdens, bar) == 0
}
