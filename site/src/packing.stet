// Packs crates that can be worked out, at random for the page, or by hand for a friend.
import random
import ./crate { is_same_or_mirrored, listen }
import ./road { Road }
import ./shaking { Crossing, Level }

// How a crate was packed. Links and saved games hold this in place of its bottles, so on a given
// road, a packing has to mean the same bottles forever. Older ones have no stamp.
pub type Packing = by_page(Seed) | by_hand(Disguise, Stamp?)

// Each of a packing's numbers is below this.
const number_limit = 1_000_000

// Seeds the random numbers from which the page draws a crate.
pub type Seed = Int where 0 <= it < number_limit

// A crate's levels, scrambled so that nobody sees them at a glance. Nothing about it is random.
pub type Disguise = Int where 0 <= it < number_limit

// Sets one packing by hand apart from another of the same bottles.
pub type Stamp = Int where 0 <= it < number_limit

pub fn random_seed() -> Seed { Random.below(number_limit) }

pub fn random_stamp() -> Stamp { Random.below(number_limit) }

// Whatever other way the crate might have been packed, some crossing on offer would sound
// different.
pub spec fn is_distinguishable(road: Road, crate: [Level]) -> Bool {
  every other: List<Level> {
    if road.allows(other) and other != crate and other != crate.reversed() {
      any crossing: Crossing {
        road.offers(crossing) and listen(other, crossing) != listen(crate, crossing)
      }
    }
  }
}

// Whether some other arrangement, apart from the mirror image, sounds the same on every crossing.
fn has_twin(road: Road, crate: [Level]) -> Bool {
  claim result == not is_distinguishable(road, crate)

  crossings = road.crossings()
  road.arrangements().any(other => {
    sound_alike(other, crate, crossings) and not is_same_or_mirrored(other, crate)
  })
}

// Whether none of these crossings can tell the two crates apart.
pub fn sound_alike(a: [Level], b: [Level], crossings: [Crossing]) -> Bool {
  crossings.all(crossing => listen(a, crossing) == listen(b, crossing))
}

// Fills the slots at random, and repacks until the crate can be told from every other. A crate of
// bottles that are all alike is repacked too, since it has no order to work out. Links and saved
// games rely on this drawing the same numbers for a seed, and on the roads keeping their order.
pub fn pack(road: Road, seed: Seed) -> List<Level> {
  claim road.allows(result)
  claim is_distinguishable(road, result)

  var rng = random.stream(seed, Int(road))
  loop {
    crate = List<Level>.filled_by(road.slots, _ => 1 + rng.below(road.levels))
    if crate.any(level => level != crate[0]) and not has_twin(road, crate) { return crate }
  }
}

// The stamp that was drawn, unless the crate that the player holds has it. This isn't given the
// guess, so it can't treat a right one differently.
pub fn fresh_stamp(drawn: Stamp, held: Packing) -> Stamp {
  is_taken = held is :by_hand(_, some(stamp)) and stamp == drawn
  if is_taken { (drawn + 1) % number_limit } else { drawn }
}

// This is the last prime below number_limit. It's above any crate's levels read as one number, so
// no two crates share a disguise.
const disguise_modulus = 999_983

// About 0.618 of the modulus, the golden ratio, puts crates that are alike far apart. With this
// one, no disguise happens to spell its own levels. link.stet's stamp_stride is the same number,
// but the two needn't agree. Links and saved games rely on both, so neither can change.
const disguise_factor = 618_036

fn disguise_of(crate: [Level]) -> Disguise { as_number(crate) * disguise_factor % disguise_modulus }

fn as_number(crate: [Level]) -> Int {
  require crate.size <= 6

  claim 0 <= result <= [0, 5, 55, 555, 5555, 55_555, 555_555][crate.size]

  last = crate.last() else return 0
  as_number(crate[..crate.size - 1]) * 10 + last
}

// Packs just these bottles, unless nobody could work them out. They may be all alike.
pub fn pack_by_hand(road: Road, crate: [Level], stamp: Stamp) -> Packing? {
  require road.allows(crate)

  claim (result is none) == not is_distinguishable(road, crate)
  claim if result is some(packing) {
    packing is :by_hand(disguise, stamped)
      and stamped == stamp
      and unpack(road, disguise) == crate.list()
  }

  claim if result is some(packing) { crate_of(road, packing) == crate }

  // No other crate on this road has the same disguise.
  prove every row: List<Level> {
    if road.allows(row) and disguise_of(row) == disguise_of(crate) { row == crate }
  }

  if has_twin(road, crate) { none } else { :by_hand(disguise_of(crate), stamp) }
}

// The fair crate that has this disguise. Most numbers are no crate's.
pub fn unpack(road: Road, disguise: Disguise) -> List<Level>? {
  claim if result is some(crate) { road.allows(crate) and is_distinguishable(road, crate) }

  crate = try road.arrangements().first_where(row => disguise_of(row) == disguise)
  if has_twin(road, crate) { none } else { crate }
}

// What's under the cloth. Only an edited save can have a disguise that doesn't unpack. Then its
// crate is repacked, as any unfair one is, with that number for a seed.
pub fn crate_of(road: Road, packing: Packing) -> List<Level> {
  claim road.allows(result)
  claim is_distinguishable(road, result)
  claim if packing is :by_page(seed) { result == pack(road, seed) }

  match packing {
    :by_page(seed) => pack(road, seed)
    :by_hand(disguise, _) => unpack(road, disguise) else pack(road, disguise)
  }
}
