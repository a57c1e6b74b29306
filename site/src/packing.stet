// Packs crates that can be worked out.
import random
import ./crate { is_same_or_mirrored, listen }
import ./road { Road }
import ./shaking { Crossing, Level }

// A road and a seed always give the same crate. Links and saved games rely on that, so the packer
// has to go on drawing the same numbers, and the roads have to keep their order.
pub type Seed = Int where 0 <= it <= 999_999

pub fn random_seed() -> Seed { Random.below(1_000_000) }

// Whatever other way the crate might have been packed, some crossing on offer would sound
// different.
pub spec fn is_distinguishable(road: Road, crate: [Level]) -> Bool {
  every other: List<Level> {
    if road.allows(other) and other != crate and other != crate.reversed() {
      any crossing: Crossing {
        road.offers(crossing) and listen(other, crossing) != listen(crate, crossing)
      }
    }
  }
}

// Whether some other arrangement, apart from the mirror image, sounds the same on every crossing.
fn has_twin(road: Road, crate: [Level]) -> Bool {
  claim result == not is_distinguishable(road, crate)

  crossings = road.crossings()
  road.arrangements().any(other => {
    sound_alike(other, crate, crossings) and not is_same_or_mirrored(other, crate)
  })
}

// Whether none of these crossings can tell the two crates apart.
pub fn sound_alike(a: [Level], b: [Level], crossings: [Crossing]) -> Bool {
  crossings.all(crossing => listen(a, crossing) == listen(b, crossing))
}

// Fills the slots at random, and repacks until the crate can be told from every other. A crate of
// bottles that are all alike is repacked too, since it has no order to work out.
pub fn pack(road: Road, seed: Seed) -> List<Level> {
  claim road.allows(result)
  claim is_distinguishable(road, result)

  var rng = random.stream(seed, Int(road))
  loop {
    crate = List<Level>.filled_by(road.slots, _ => 1 + rng.below(road.levels))
    if crate.any(level => level != crate[0]) and not has_twin(road, crate) { return crate }
  }
}

// Sets one packing by hand apart from another of the same bottles.
pub type Stamp = Int where 0 <= it <= 999_999

// Who packed a crate. On a given road, that and the seed always give the same bottles. Older links
// and saves have no stamp.
pub type Packing = by_page(Seed) | by_hand(Seed, Stamp?)

// The stamp that was drawn, unless the crate that the player holds has it. This isn't given the
// guess, so it can't treat a right one differently.
pub fn fresh_stamp(drawn: Stamp, held: Packing) -> Stamp {
  if held is :by_hand(_, some(stamp)) and stamp == drawn { (drawn + 1) % 1_000_000 } else { drawn }
}

// The seed of a crate that's packed by hand is its levels, read as one number and scrambled so that
// nobody sees them at a glance. Links and saved games rely on this too.
fn disguise(crate: [Level]) -> Seed { as_number(crate) * 618_036 % 999_983 }

fn as_number(crate: [Level]) -> Int {
  require crate.size <= 6

  claim 0 <= result <= [0, 5, 55, 555, 5555, 55_555, 555_555][crate.size]

  last = crate.last() else return 0
  as_number(crate[..crate.size - 1]) * 10 + last
}

// Packs just these bottles, unless nobody could work them out. They may be all alike.
pub fn pack_by_hand(road: Road, crate: [Level], stamp: Stamp) -> Packing? {
  require road.allows(crate)

  claim (result is none) == not is_distinguishable(road, crate)
  claim if result is some(packing) {
    packing is :by_hand(seed, stamped) and stamped == stamp and unpack(road, seed) == crate.list()
  }

  claim if result is some(packing) { crate_of(road, packing) == crate }

  // No other crate on this road has the same seed.
  prove every row: List<Level> {
    if road.allows(row) and disguise(row) == disguise(crate) { row == crate }
  }

  if has_twin(road, crate) { none } else { :by_hand(disguise(crate), stamp) }
}

// The crate that was packed by hand to get this seed. Most seeds have none.
pub fn unpack(road: Road, seed: Seed) -> List<Level>? {
  claim if result is some(crate) { road.allows(crate) and is_distinguishable(road, crate) }

  crate = try road.arrangements().first_where(row => disguise(row) == seed)
  if has_twin(road, crate) { none } else { crate }
}

// What's under the cloth. Only an edited save can have a seed that doesn't unpack, and then its
// crate is repacked, as any unfair one is.
pub fn crate_of(road: Road, packing: Packing) -> List<Level> {
  claim road.allows(result)
  claim is_distinguishable(road, result)
  claim if packing is :by_page(seed) { result == pack(road, seed) }

  match packing {
    :by_page(seed) => pack(road, seed)
    :by_hand(seed, _) => unpack(road, seed) else pack(road, seed)
  }
}
