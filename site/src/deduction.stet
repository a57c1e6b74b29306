// What can be worked out from the counts so far, and what to try next.
import ./counts { Count, agrees_with, are_true, counts_tell_what_was_heard, true_counts }
import ./crate { Reading, is_same_or_mirrored, listen, mirror_sounds_alike }
import ./packing { is_distinguishable, sound_alike }
import ./road { Road }
import ./shaking { Crossing, Level }

// The arrangements that no count rules out.
fn still_possible(road: Road, counts: [Count]) -> List<List<Level>> {
  claim every row: List<Level> { result.has(row) == is_possible(road, counts, row) }

  road.arrangements().filter(row => agrees_with(row, counts))
}

spec fn is_possible(road: Road, counts: [Count], row: [Level]) -> Bool {
  road.allows(row) and agrees_with(row, counts)
}

// How many arrangements fit the counts. A row and its mirror image count as one.
pub fn count_possible(road: Road, counts: [Count]) -> Int {
  still_possible(road, counts).count(row => row <= row.reversed())
}

// Whether every guess that fits what's been heard would be accepted.
pub fn is_certain(road: Road, crate: [Level], heard: [Crossing]) -> Bool {
  claim result == every guess: List<Level> {
    if road.allows(guess) and sound_alike(guess, crate, heard) {
      guess == crate or guess == crate.reversed()
    }
  }

  road.arrangements()
    .all(other => not sound_alike(other, crate, heard) or is_same_or_mirrored(other, crate))
}

// Only `cross` tells the player anything that they don't know, so only it costs a star.
pub type Hint = fill_blanks | nothing_fits | heard_enough | all_sound_alike | cross(Crossing)

// Two arrangements fit the counts, and a crossing on offer tells them apart.
spec fn can_narrow(road: Road, counts: [Count]) -> Bool {
  any a: List<Level> {
    is_possible(road, counts, a) and any b: List<Level> {
      is_possible(road, counts, b) and not sound_alike(a, b, road.crossings())
    }
  }
}

// The crossing that's likely to leave the fewest arrangements, or why there's none to suggest.
pub fn hint_for(road: Road, counts: [Count]) -> Hint {
  spec has_blank = any count in counts { count.number is none }
  claim (result == :fill_blanks) == has_blank
  claim (result is :cross(_)) == (not has_blank and can_narrow(road, counts))
  claim if result is :cross(crossing) { road.offers(crossing) }
  claim (result == :nothing_fits)
    == (not has_blank and every row: List<Level> { not is_possible(road, counts, row) })

  if counts.any(count => count.number is none) { return :fill_blanks }
  possible = still_possible(road, counts)
  first = possible.first() else return :nothing_fits

  // If only a row and its mirror image are left, no crossing can narrow them down.
  prove every crossing: Crossing {
    listen(first.reversed(), crossing) == listen(first, crossing)
  } by {
    mirror_sounds_alike(first, crossing)
  }

  if possible.all(row => is_same_or_mirrored(row, first)) { return :heard_enough }

  // Wrong counts can leave only crates that would have been repacked.
  crossings = road.crossings()
  if possible.all(row => sound_alike(row, first, crossings)) { return :all_sound_alike }
  best = distinct_crossings(road).min_by(crossing => confusion(possible, crossing))
  :cross(best else panic("every road offers a crossing"))
}

// By the true counts, there's a crossing to suggest exactly while another arrangement still fits.
pub proof fn hints_last_until_certain(
  counts: [Count],
  road: Road,
  crate: [Level],
  heard: [Crossing],
) {
  require road.allows(crate) and are_true(counts, road, crate, heard)

  spec hint = hint_for(road, counts)
  claim (hint == :heard_enough) == is_certain(road, crate, heard)
  claim if is_distinguishable(road, crate) { hint is :heard_enough | :cross(_) }

  prove every row: List<Level> {
    is_possible(road, counts, row) == (road.allows(row) and sound_alike(row, crate, heard))
  } by {
    if road.allows(row) { counts_tell_what_was_heard(counts, road, crate, row, heard) }
  }

  prove is_possible(road, counts, crate.list())
  prove every count in counts { count.number is not none }
}

// Neither the hint nor the count of arrangements says more than the crossings have. Any other crate
// that would have sounded the same so far gets the same hint and the same count.
pub proof fn advice_gives_nothing_away(
  road: Road,
  crate: [Level],
  other: [Level],
  heard: [Crossing],
) {
  require road.allows(crate) and road.allows(other) and sound_alike(crate, other, heard)

  claim hint_for(road, true_counts(road, crate, heard))
    == hint_for(road, true_counts(road, other, heard))
  claim count_possible(road, true_counts(road, crate, heard))
    == count_possible(road, true_counts(road, other, heard))

  counts_tell_what_was_heard(true_counts(road, crate, heard), road, crate, other, heard)

  // The crate enters the advice only through its counts.
  prove true_counts(road, crate, heard) == true_counts(road, other, heard)
}

// How many pairs of these arrangements the crossing can't tell apart.
fn confusion(possible: [List<Level>], crossing: Crossing) -> Int {
  var sizes = Map<Reading, Int>()
  for crate in possible { sizes.get_or_insert(listen(crate, crossing), 0) += 1 }
  sizes.values().sum(size => size * (size - 1) / 2)
}

// Crossings that shake the same levels tell the same story, so this keeps the loudest of each kind.
fn distinct_crossings(road: Road) -> List<Crossing> {
  claim every crossing in result { road.offers(crossing) }
  claim not result.is_empty()

  levels = road.all_levels()
  var kinds = Map<List<Level>, Crossing>()
  crossings = road.crossings().sorted_by(it => levels.sum(level => Int(it.strength(level))))

  // There's at least one, since every road offers this.
  prove crossings.has(Crossing { speed: 60, spacing: :close })
  for done, crossing in crossings {
    invariant done == 0 or kinds.size > 0

    kinds[road.shaken_by(crossing)] = crossing
  }

  kinds.values()
}

// A crossing on which a wrong guess would have sounded different from the crate.
pub fn giveaway(road: Road, crate: [Level], guess: [Level]) -> Crossing? {
  claim if result is some(crossing) {
    road.offers(crossing) and listen(guess, crossing) != listen(crate, crossing)
  }

  distinct_crossings(road)
    .first_where(crossing => listen(guess, crossing) != listen(crate, crossing))
}
