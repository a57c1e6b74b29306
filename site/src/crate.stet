// A crate is a row of slots, each with one bottle, so it's written as a list of levels. This is
// what can be heard of one.
import ./shaking { Crossing, Level, top_level }

// All that a crossing gives away. It doesn't say which slots the sounds came from.
pub data Reading {
  // How many bottles rattled at each level, from the lowest.
  rattles: [Int; top_level],
  // How many pairs of bottles clinked.
  clinks: Int,
}

pub fn Reading.rattles_at(self, level: Level) -> Int { @rattles[level - 1] }

// Whether the bottles in `slot` and the next slot clink.
pub fn clinks_after(crate: [Level], slot: Int, crossing: Crossing) -> Bool {
  0 <= slot < crate.size - 1 and crossing.shakes(crate[slot]) and crossing.shakes(crate[slot + 1])
}

// How many pairs of neighbors are both shaking.
spec fn shaking_neighbors(crate: [Level], crossing: Crossing) -> Int {
  range_list(1, crate.size)
    .count(slot => crossing.strength(crate[slot - 1]) > 0 and crossing.strength(crate[slot]) > 0)
}

pub fn listen(crate: [Level], crossing: Crossing) -> Reading {
  claim every level: Level {
    result.rattles_at(level)
      == if crossing.shakes(level) { crate.count(it => it == level) } else { 0 }
  }

  claim result.clinks == shaking_neighbors(crate, crossing)

  // A clink is never heard unless it can be put down to two bottles that rattled.
  claim result.clinks == 0 or result.clinks < crate.count(level => crossing.shakes(level))

  var rattles = [0; top_level], clinks = 0
  for slot, level in crate {
    if crossing.shakes(level) { rattles[level - 1] += 1 }
    if clinks_after(crate, slot - 1, crossing) { clinks += 1 }
  }

  Reading { rattles, clinks }
}

// Whether these are the same row of bottles, seen from one side of the truck or from the other.
pub fn is_same_or_mirrored(a: [Level], b: [Level]) -> Bool { a == b or a == b.reversed() }
