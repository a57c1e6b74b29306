// The code in a link, which gives a crate's road and its packing:
// - "moor-4217" has the seed of a crate that the page packed.
// - "moor-packed-jddvhvkktb" spells the disguise and the stamp of one that was packed by hand.
// - "moor-packed-316343" has a disguise alone. It was packed before there were stamps, and Copy a
//   link passes it on as it came.
import ./packing { Disguise, Packing, Seed, Stamp, crate_of, fresh_stamp, pack_by_hand, unpack }
import ./road { Road }
import ./shaking { Level }

pub fn code_of(road: Road, packing: Packing) -> Text {
  match packing {
    :by_page(seed) => "{road.name}-{seed}"
    :by_hand(disguise, none) => "{road.name}-packed-{disguise}"
    :by_hand(disguise, some(stamp)) => "{road.name}-packed-{label_of(disguise, stamp)}"
  }
}

pub fn read_code(code: Str) -> (Road, Packing)? {
  (name, some(rest)) = code.cut('-') else return none
  road = try Road.from_name(name)
  label = rest.strip_prefix("packed-") else return (road, :by_page(try Seed.of(try rest.to_int())))
  (disguise, stamp) = try read_label(label)
  if unpack(road, disguise) is none { none } else { (road, :by_hand(disguise, stamp)) }
}

fn read_label(label: Str) -> (Disguise, Stamp?)? {
  if label.size != label_size { return (try Disguise.of(try label.to_int()), none) }
  number = try read_letters(label.bytes)
  stamp = try Stamp.of(number / label_modulus)
  (try Disguise.of((number - stamp * stamp_stride).floor_mod(label_modulus)), stamp)
}

// Links rely on the four constants below, so none can change.

// This is the first prime above every disguise and stamp. So a shifted disguise can be shifted
// back, and no two stamps shift it alike.
const label_modulus = 1_000_003

// About 0.618 of the modulus, the golden ratio, gives stamps that are close shifts that are far
// apart. packing.stet's disguise_factor is the same number, but the two needn't agree.
const stamp_stride = 618_036

// These have no vowels, so they spell no words, and no digits, so they show neither the levels nor
// an older link's number.
const letters = "bcdfghjkmnpqrstv"
const label_size = 10

// The stamp shifts the disguise, so two labels for the same bottles look no more alike than any
// others.
fn label_of(disguise: Disguise, stamp: Stamp) -> Text {
  claim read_label(result) == some((disguise, some(stamp)))

  shifted = (disguise + stamp * stamp_stride) % label_modulus
  spell(stamp * label_modulus + shifted, label_size)
}

// Whether these letters are the number's digits in base 16.
spec fn is_spelling(text: [u8], number: Int) -> Bool {
  last = text.last() else return number == 0
  number >= 0 and last == letters[number % 16] and is_spelling(text[..text.size - 1], number / 16)
}

fn spell(number: Int, size: Size) -> Text {
  require number >= 0

  claim result.size == size
  claim if number < 16.power(size) { is_spelling(result, number) }

  if size == 0 { return "" }
  var text = spell(number / 16, size - 1)
  text.push(letters[number % 16])
  text
}

fn read_letters(text: [u8]) -> Int? {
  require text.size <= label_size

  claim every number: Int {
    if is_spelling(text, number) { result == number }
  }

  last = text.last() else return 0
  (try read_letters(text[..text.size - 1])) * 16 + (try letters.bytes.find(last))
}

// The code for a crate that's packed by hand opens those bottles, in that order, on that road.
pub proof fn a_friend_gets_what_was_packed(road: Road, crate: [Level], stamp: Stamp) {
  require road.allows(crate)

  claim if pack_by_hand(road, crate, stamp) is some(packing) {
    read_code(code_of(road, packing)) == some((road, packing)) and crate_of(road, packing) == crate
  }

  // No road's name has a dash in it.
  if pack_by_hand(road, crate, stamp) is some(:by_hand(disguise, _)) {
    rest = "packed-{label_of(disguise, stamp)}"
    prove code_of(road, :by_hand(disguise, stamp)).cut('-') == (road.name, some(rest[..]))
  }
}

// So does the code with a number, which is the same packing without its stamp.
pub proof fn a_numbered_code_opens_what_was_packed(road: Road, crate: [Level], stamp: Stamp) {
  require road.allows(crate)

  claim if pack_by_hand(road, crate, stamp) is some(:by_hand(disguise, _)) {
    packing = Packing.by_hand(disguise, none)
    read_code(code_of(road, packing)) == some((road, packing)) and crate_of(road, packing) == crate
  }

  if pack_by_hand(road, crate, stamp) is some(:by_hand(disguise, _)) {
    // The number is too short to be taken for letters.
    prove "{disguise}".size < label_size
    rest = "packed-{disguise}"
    prove code_of(road, :by_hand(disguise, none)).cut('-') == (road.name, some(rest[..]))
  }
}

// Packing can't be used to check a guess. Right or wrong, and whoever packed the crate that's held,
// the page takes the code for another crate's.
pub proof fn a_packed_guess_is_never_the_held_crate(
  road: Road,
  guess: [Level],
  held: Packing,
  drawn: Stamp,
) {
  require road.allows(guess)

  claim if pack_by_hand(road, guess, fresh_stamp(drawn, held)) is some(packing) {
    read_code(code_of(road, packing)) != some((road, held))
  }

  a_friend_gets_what_was_packed(road, guess, fresh_stamp(drawn, held))
}

test "a code reads back" (road: Road, seed: Seed) {
  expect read_code(code_of(road, :by_page(seed))) == some((road, :by_page(seed)))
}

expect read_code(each("", "moor", "moor-", "moon-1", "moor--1", "moor-1000000", "moor-1-2")) is none
expect read_code("moor-packed-316343") == some((Road.moor, Packing.by_hand(316_343, none)))

// These have no number, a number that's cut short, another road's, and that of an unfair crate.
expect read_code(
  each("moor-packed-", "moor-packed-31634", "dairy-packed-316343", "moor-packed-295197")
) is none
