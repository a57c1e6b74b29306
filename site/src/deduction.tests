import ./game { Game }
import ./helpers { fair_crates }
import ./packing { Seed, pack }

const only_one = Crossing { speed: 60, spacing: :close }
const one_and_two = Crossing { speed: 90, spacing: :close }
const two_and_three = Crossing { speed: 150, spacing: :close }

fn count_left(road: Road, crate: [Level], heard: [Crossing]) -> Int {
  count_possible(road, true_counts(road, crate, heard))
}

fn suggestion(road: Road, crate: [Level], heard: [Crossing]) -> Crossing? {
  hint = hint_for(road, true_counts(road, crate, heard))
  if hint is :cross(crossing) { return crossing }
  expect hint == :heard_enough
  none
}

test "each crossing narrows down the arrangements" {
  crate: List<Level> = [2, 1, 3]
  expect count_left(:dairy, crate, []) == 18

  // A lone 1 is at an end in 122, 123, 132 and 133, and in the middle in 212, 213 and 313.
  expect count_left(:dairy, crate, [only_one]) == 7

  // The 1 is next to the only 2, which leaves 123 and 213.
  expect count_left(:dairy, crate, [only_one, one_and_two]) == 2
  expect not is_certain(:dairy, crate, [only_one, one_and_two])
  expect count_left(:dairy, crate, [one_and_two, two_and_three]) == 1
  expect is_certain(:dairy, crate, [one_and_two, two_and_three])
}

test "the page counts one arrangement exactly when the Certain star is there to be won" (
  seed: Seed,
  choices: List<u8>,
) {
  crate = pack(:moor, seed)
  crossings = Road.moor.crossings()
  var heard = List<Crossing>()
  for choice in choices[..min(choices.size, 8)] {
    heard.push(crossings[Int(choice) % crossings.size])
    expect (count_left(:moor, crate, heard) == 1) == is_certain(:moor, crate, heard)
  }
}

// This works from the brief, and uses none of the code that lists, hears or counts arrangements.
fn count_by_hand(road: Road, crate: [Level], heard: [Crossing]) -> Int {
  var rows = Set<List<Level>>()
  for number in 0..Int(road.levels).pow(road.slots) {
    row = List<Level>.filled_by(
      road.slots,
      slot => 1 + number / Int(road.levels).pow(slot) % road.levels,
    )
    if heard.all(it => sounds_of(row, it) == sounds_of(crate, it))
        and not rows.has(row.reversed()) {
      rows.add(row)
    }
  }

  rows.size
}

fn sounds_of(row: [Level], crossing: Crossing) -> (List<Level>, Int) {
  var clinks = 0
  for slot in 1..row.size {
    if crossing.shakes(row[slot - 1]) and crossing.shakes(row[slot]) { clinks += 1 }
  }

  (row.filter(level => crossing.shakes(level)).sorted(), clinks)
}

test "the count of arrangements agrees with a plain search" (
  road: Road,
  seed: Seed,
  choices: [u8; 4],
) {
  set_time_limit(120s)
  crate = pack(road, seed)
  crossings = road.crossings()
  heard = choices[..seed % 5].map(choice => crossings[Int(choice) % crossings.size])
  expect count_left(road, crate, heard) == count_by_hand(road, crate, heard)
}

test "each suggestion rules something out, until one arrangement is left" {
  set_time_limit(120s)
  road = each(Road.all)
  for seed in 0..8 {
    crate = pack(road, seed)
    var heard = List<Crossing>()
    while suggestion(road, crate, heard) is some(crossing) {
      before = count_left(road, crate, heard)
      heard.push(crossing)
      expect road.offers(crossing) and count_left(road, crate, heard) < before
    }

    expect count_left(road, crate, heard) == 1
  }
}

test "the hints, and the arrangements that each leaves, are what they've always been" {
  (road, expected) = each(
    (Road.dairy, "150 wide 2, 240 medium 1"),
    (Road.orchard, "240 wide 2, 330 medium 1"),
    (Road.moor, "240 wide 6, 150 wide 3, 240 medium 2, 330 medium 1"),
    (Road.ridge, "300 wide 16, 150 wide 9, 240 medium 5, 330 medium 4, 120 close 1"),
    (Road.night, "300 wide 18, 240 medium 9, 300 close 3, 330 medium 2, 180 close 1"),
  )
  crate = pack(road, 3)
  var heard = List<Crossing>(), steps = List<Text>()
  while suggestion(road, crate, heard) is some(crossing) {
    heard.push(crossing)
    steps.push("{crossing.speed} {crossing.spacing.name} {count_left(road, crate, heard)}")
  }

  expect steps.join(", ") == expected
}

// The counts come from any arrangement, even one that's never packed, and some are then spoiled.
test "whatever is written, the count agrees with a plain search, and a suggestion can narrow it" (
  choices: [u8; 3],
  source: u16,
  slips: [u8; 7],
) {
  set_time_limit(120s)
  crossings = Road.moor.crossings()
  heard = Set.of(choices[..1 + source % 3].map(it => crossings[Int(it) % crossings.size])).keys()
  rows = Road.moor.arrangements()
  var counts = true_counts(:moor, rows[Int(source) % rows.size], heard)
  for index, edit count in counts {
    if slips[index] % 12 == 5 { count.number = none }
    if slips[index] % 12 == 7 { count.number = Int(slips[index]) % 5 }
  }

  left = rows.filter(row => row <= row.reversed() and counts.all(it => suits_by_hand(row, it)))
  expect count_possible(:moor, counts) == left.size
  telling = crossings.filter(it => left.any(row => sounds_of(row, it) != sounds_of(left[0], it)))
  hint = hint_for(:moor, counts)
  expect (hint == :fill_blanks) == counts.any(it => it.number is none)
  match hint {
    :fill_blanks => {}
    :nothing_fits => expect left.is_empty()
    :heard_enough => expect left.size == 1
    :all_sound_alike => expect left.size > 1 and telling.is_empty()
    :cross(crossing) => expect telling.has(crossing)
  }
}

fn suits_by_hand(row: [Level], count: Count) -> Bool {
  number = count.number else return true
  match count.subject {
    :bottles(level) => row.filter(it => it == level).size == number
    :clinks(crossing) => sounds_of(row, crossing).1 == number
  }
}

// Tries each choice of up to `left` more crossings on a group of arrangements that have sounded
// alike so far, and strikes off every crate that some choice leaves on its own.
fn strike_off(
  edit unsettled: Set<List<Level>>,
  group: [List<Level>],
  choices: [Crossing],
  left: Int,
) {
  if group.size == 1 { _ = unsettled.swap_remove(group[0]) }
  for index, crossing in choices {
    if left == 0 or not group.any(crate => unsettled.has(crate)) { return }
    var parts = Map<Reading, List<List<Level>>>()
    for crate in group { parts.get_or_insert(listen(crate, crossing), []).push(crate) }
    for _, part in parts {
      strike_off(edit unsettled, part, choices[index + 1..], left - 1)
    }
  }
}

test "every crate that can be packed can be made certain within par" {
  set_time_limit(120s)
  road = each(Road.all)
  fair = fair_crates(road)
  one_way_around = road.arrangements().filter(crate => crate <= crate.reversed())
  var unsettled = Set.of(one_way_around.filter(crate => fair.has(crate)))
  strike_off(edit unsettled, one_way_around, distinct_crossings(road), road.par)
  expect unsettled.size == 0
}

// The test above may pick its crossings by luck. This listener goes only by what's been heard.
test "a careful listener wins all three stars on at least 18 of a road's first 20 crates" {
  set_time_limit(120s)
  road = each(Road.all)
  var wins = 0
  for seed in 0..20 {
    crate = pack(road, seed)
    var game = Game(road, :by_page(seed))
    while suggestion(road, crate, game.heard) is some(crossing) { game.cross(crossing) }
    for id, level in still_possible(road, true_counts(road, crate, game.heard))[0] {
      game.fill(id, level)
    }

    game.lift_cloth()
    if game.verdict(crate)?.stars() == 3 { wins += 1 }
  }

  expect wins >= 18
}

test "every wrong guess has a crossing that gives it away" (seed: Seed) {
  crate = pack(:moor, seed)
  guess = pack(:moor, seed / 2)
  match giveaway(:moor, crate, guess) {
    some(crossing) =>
      expect Road.moor.offers(crossing) and not sound_alike(guess, crate, [crossing])
    none => expect is_same_or_mirrored(guess, crate)
  }
}
