// A link to a crate has a code such as "moor-4217", which gives its road and its seed. For a crate
// that was packed by hand, it's such as "moor-packed-316343".
import ./packing { Packing, Seed, crate_of, pack_by_hand, unpack }
import ./road { Road }
import ./shaking { Level }

pub fn code_of(road: Road, packing: Packing) -> Text {
  match packing {
    :by_page(seed) => "{road.name}-{seed}"
    :by_hand(seed) => "{road.name}-packed-{seed}"
  }
}

pub fn read_code(code: Str) -> (Road, Packing)? {
  (name, some(rest)) = code.cut('-') else return none
  road = try Road.from_name(name)
  number = rest.strip_prefix("packed-") else return (road, :by_page(try read_seed(rest)))
  seed = try read_seed(number)
  if unpack(road, seed) is none { none } else { (road, :by_hand(seed)) }
}

fn read_seed(number: Str) -> Seed? { Seed.of(try number.to_int()) }

// The code for a crate that's packed by hand opens those bottles, in that order, on that road.
pub proof fn a_friend_gets_what_was_packed(road: Road, crate: [Level]) {
  require road.allows(crate)

  claim if pack_by_hand(road, crate) is some(packing) {
    read_code(code_of(road, packing)) == some((road, packing)) and crate_of(road, packing) == crate
  }

  // No road's name has a dash in it.
  if pack_by_hand(road, crate) is some(:by_hand(seed)) {
    rest = "packed-{seed}"
    prove code_of(road, :by_hand(seed)).cut('-') == (road.name, some(rest[..]))
  }
}

// Packing can't be used to check a guess. Right or wrong, and whoever packed the crate that's held,
// the code is never that crate's, and the page takes it for another.
pub proof fn a_packed_guess_is_never_the_held_crate(road: Road, guess: [Level], held: Packing) {
  require road.allows(guess)

  claim if pack_by_hand(road, guess) is some(packing) {
    read_code(code_of(road, packing)) != some((road, held))
  }
}

test "a code reads back" (road: Road, seed: Seed) {
  expect read_code(code_of(road, :by_page(seed))) == some((road, :by_page(seed)))
}

expect read_code(each("", "moor", "moor-", "moon-1", "moor--1", "moor-1000000", "moor-1-2")) is none
expect read_code("moor-packed-316343") == some((Road.moor, Packing.by_hand(316_343)))

// These have no number, a number that's cut short, another road's, and that of an unfair crate.
expect read_code(
  each("moor-packed-", "moor-packed-31634", "dairy-packed-316343", "moor-packed-295197")
) is none
