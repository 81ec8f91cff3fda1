// Which of two ways of sharing the burden is fairer.
import ./brief { Positive }
import ./conference { Region }

// A region's burden for each member, with what it bore before. It's kept as a fraction, so that
// comparisons are exact.
pub data Load { burden: Int, members: Positive }

pub fn Load.of(region: Region, burden: Int) -> Load {
  Load { burden: region.past_burden + burden, members: region.members }
}

pub fn Load.is_heavier(self, other: Load) -> Bool {
  i128(@burden) * other.members > i128(other.burden) * @members
}

// Every region's load, heaviest first.
pub type Profile { loads: List<Load> }

pub fn Profile.of(regions: [Region], burden_of: fn(Size) -> Int) -> Profile {
  var loads = List.filled_by(regions.size, region => Load.of(regions[region], burden_of(region)))
  loads.sort_with((first, second) => first.is_heavier(second))
  Profile { loads }
}

// The fairer profile is the one whose worst-off region suffers less. If those are level, the next
// worst off decide, and so on.
pub fn Profile.is_fairer(self, other: Profile) -> Bool {
  for rank, load in @loads {
    if other.loads[rank].is_heavier(load) { return true }
    if load.is_heavier(other.loads[rank]) { return false }
  }

  false
}
