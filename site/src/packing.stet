// Packs crates that can be worked out.
import random
import ./crate { is_same_or_mirrored, listen }
import ./road { Road }
import ./shaking { Crossing, Level }

// A road and a seed always give the same crate. Links and saved games rely on that, so the packer
// has to go on drawing the same numbers, and the roads have to keep their order.
pub type Seed = Int where 0 <= it <= 999_999

// Whatever other way the crate might have been packed, some crossing on offer would sound
// different.
pub spec fn is_distinguishable(road: Road, crate: [Level]) -> Bool {
  every other: List<Level> {
    if road.allows(other) and other != crate and other != crate.reversed() {
      any crossing: Crossing {
        road.offers(crossing) and listen(other, crossing) != listen(crate, crossing)
      }
    }
  }
}

// Whether some other arrangement, apart from the mirror image, sounds the same on every crossing.
fn has_twin(road: Road, crate: [Level]) -> Bool {
  claim result == not is_distinguishable(road, crate)

  crossings = road.crossings()
  road.arrangements().any(other => {
    sound_alike(other, crate, crossings) and not is_same_or_mirrored(other, crate)
  })
}

// Whether none of these crossings can tell the two crates apart.
pub fn sound_alike(a: [Level], b: [Level], crossings: [Crossing]) -> Bool {
  crossings.all(crossing => listen(a, crossing) == listen(b, crossing))
}

// Fills the slots at random, and repacks until the crate can be told from every other. A crate of
// bottles that are all alike is repacked too, since it has no order to work out.
pub fn pack(road: Road, seed: Seed) -> List<Level> {
  claim road.allows(result)
  claim is_distinguishable(road, result)

  var rng = random.stream(seed, Int(road))
  loop {
    crate = List<Level>.filled_by(road.slots, _ => 1 + rng.below(road.levels))
    if crate.any(level => level != crate[0]) and not has_twin(road, crate) { return crate }
  }
}
