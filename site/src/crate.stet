// A crate is a row of slots, each with one bottle, so it's written as a list of levels. This is
// what can be heard of one.
import ./shaking { Crossing, Level, top_level }

// All that a crossing gives away. It doesn't say which slots the sounds came from.
pub data Reading {
  // How many bottles rattled at each level, from the lowest.
  rattles: [Int; top_level],
  // How many pairs of bottles clinked.
  clinks: Int,
}

pub fn Reading.rattles_at(self, level: Level) -> Int { @rattles[level - 1] }

// Whether the bottles in `slot` and the next slot clink.
pub fn clinks_after(crate: [Level], slot: Int, crossing: Crossing) -> Bool {
  0 <= slot < crate.size - 1 and crossing.shakes(crate[slot]) and crossing.shakes(crate[slot + 1])
}

// How many pairs of neighbors are both shaking.
spec fn shaking_neighbors(crate: [Level], crossing: Crossing) -> Int {
  range_list(1, crate.size).count(slot => pair_shakes(crate, slot, crossing))
}

spec fn pair_shakes(crate: [Level], slot: Int, crossing: Crossing) -> Bool {
  crossing.strength(crate[slot - 1]) > 0 and crossing.strength(crate[slot]) > 0
}

pub fn listen(crate: [Level], crossing: Crossing) -> Reading {
  claim every level: Level {
    result.rattles_at(level)
      == if crossing.shakes(level) { crate.count(it => it == level) } else { 0 }
  }

  claim result.clinks == shaking_neighbors(crate, crossing)

  // A clink is never heard unless it can be put down to two bottles that rattled.
  claim result.clinks == 0 or result.clinks < crate.count(level => crossing.shakes(level))

  var rattles = [0; top_level], clinks = 0
  for slot, level in crate {
    // Each clink so far took one more shaking bottle, after the first.
    invariant clinks == 0 or clinks < crate[..slot].count(it => crossing.shakes(it))

    if crossing.shakes(level) { rattles[level - 1] += 1 }
    if clinks_after(crate, slot - 1, crossing) { clinks += 1 }
  }

  Reading { rattles, clinks }
}

// Whether these are the same row of bottles, seen from one side of the truck or from the other.
pub fn is_same_or_mirrored(a: [Level], b: [Level]) -> Bool { a == b or a == b.reversed() }

// No crossing can tell a crate from its mirror image.
pub proof fn mirror_sounds_alike(crate: [Level], crossing: Crossing) {
  claim listen(crate.reversed(), crossing) == listen(crate, crossing)

  mirror_has_the_same_pairs(crate, crossing, crate.size)
}

// The first `size` bottles of the mirror image have as many shaking pairs as the crate's last.
proof fn mirror_has_the_same_pairs(crate: [Level], crossing: Crossing, size: Size) {
  require size <= crate.size

  claim range_list(1, size).count(slot => pair_shakes(crate.reversed(), slot, crossing))
    == range_list(crate.size - size + 1, crate.size)
      .count(slot => pair_shakes(crate, slot, crossing))

  if size > 1 {
    mirror_has_the_same_pairs(crate, crossing, size - 1)
    from = crate.size - size + 1
    prove pair_shakes(crate.reversed(), size - 1, crossing) == pair_shakes(crate, from, crossing)
  }
}
