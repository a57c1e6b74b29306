import ./packing { Seed, pack }

const only_one = Crossing { speed: 60, spacing: :close }
const one_and_two = Crossing { speed: 90, spacing: :close }
const two_and_three = Crossing { speed: 150, spacing: :close }

test "each crossing narrows down the arrangements" {
  crate: List<Level> = [2, 1, 3]
  expect count_possible(:dairy, crate, []) == 18

  // A lone 1 is at an end in 122, 123, 132 and 133, and in the middle in 212, 213 and 313.
  expect count_possible(:dairy, crate, [only_one]) == 7

  // The 1 is next to the only 2, which leaves 123 and 213.
  expect count_possible(:dairy, crate, [only_one, one_and_two]) == 2
  expect not is_certain(:dairy, crate, [only_one, one_and_two])
  expect count_possible(:dairy, crate, [one_and_two, two_and_three]) == 1
  expect is_certain(:dairy, crate, [one_and_two, two_and_three])
}

test "each suggestion rules something out, until one arrangement is left" {
  set_time_limit(120s)
  road = each(Road.all)
  for seed in 0..8 {
    crate = pack(road, seed)
    var heard = List<Crossing>()
    while most_telling(road, crate, heard) is some(crossing) {
      before = count_possible(road, crate, heard)
      heard.push(crossing)
      expect road.offers(crossing) and count_possible(road, crate, heard) < before
    }

    expect count_possible(road, crate, heard) == 1
  }
}

test "every wrong guess has a crossing that gives it away" (seed: Seed) {
  crate = pack(:moor, seed)
  guess = pack(:moor, seed / 2)
  match giveaway(:moor, crate, guess) {
    some(crossing) =>
      expect Road.moor.offers(crossing) and not sound_alike(guess, crate, [crossing])
    none => expect is_same_or_mirrored(guess, crate)
  }
}
