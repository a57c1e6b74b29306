// What a perfect listener would know after some crossings, and what they'd try next.
import ./crate { Reading, is_same_or_mirrored, listen }
import ./packing { sound_alike }
import ./road { Road }
import ./shaking { Crossing, Level }

// The arrangements that would have sounded just as `crate` did.
fn still_possible(road: Road, crate: [Level], heard: [Crossing]) -> List<List<Level>> {
  road.arrangements().filter(other => sound_alike(other, crate, heard))
}

// How many arrangements fit what's been heard. A row and its mirror image count as one.
pub fn count_possible(road: Road, crate: [Level], heard: [Crossing]) -> Int {
  still_possible(road, crate, heard).count(other => other <= other.reversed())
}

// Whether every guess that fits what's been heard would be accepted.
pub fn is_certain(road: Road, crate: [Level], heard: [Crossing]) -> Bool {
  claim result == every guess: List<Level> {
    if road.allows(guess) and sound_alike(guess, crate, heard) {
      guess == crate or guess == crate.reversed()
    }
  }

  still_possible(road, crate, heard).all(other => is_same_or_mirrored(other, crate))
}

// The crossing that's likely to leave the fewest arrangements, or none if there's no more to learn.
// It goes only by what's been heard, so the choice gives nothing else away.
pub fn most_telling(road: Road, crate: [Level], heard: [Crossing]) -> Crossing? {
  claim (result is none) == is_certain(road, crate, heard)
  claim if result is some(crossing) { road.offers(crossing) }

  if is_certain(road, crate, heard) { return none }
  possible = still_possible(road, crate, heard)
  distinct_crossings(road).min_by(crossing => confusion(possible, crossing))
}

// Neither the hint nor the count of arrangements says more than the crossings have. Any other crate
// that would have sounded the same so far gets the same hint and the same count.
pub proof fn advice_gives_nothing_away(
  road: Road,
  crate: [Level],
  other: [Level],
  heard: [Crossing],
) {
  require road.allows(crate) and road.allows(other) and sound_alike(crate, other, heard)

  claim most_telling(road, crate, heard) == most_telling(road, other, heard)
  claim count_possible(road, crate, heard) == count_possible(road, other, heard)

  prove every guess: List<Level> {
    sound_alike(guess, crate, heard) == sound_alike(guess, other, heard)
  }

  proof filter_same(
    road.arrangements(),
    it => sound_alike(it, crate, heard),
    it => sound_alike(it, other, heard),
  )

  // The crate enters the advice only through these two.
  prove still_possible(road, crate, heard) == still_possible(road, other, heard)
  prove is_certain(road, crate, heard) == is_certain(road, other, heard)
}

// How many pairs of these arrangements the crossing can't tell apart.
fn confusion(possible: [List<Level>], crossing: Crossing) -> Int {
  var sizes = Map<Reading, Int>()
  for crate in possible { sizes.get_or_insert(listen(crate, crossing), 0) += 1 }
  sizes.values().sum(size => size * (size - 1) / 2)
}

// Crossings that shake the same levels tell the same story, so this keeps the loudest of each kind.
fn distinct_crossings(road: Road) -> List<Crossing> {
  claim every crossing in result { road.offers(crossing) }
  claim not result.is_empty()

  levels = road.all_levels()
  var kinds = Map<List<Level>, Crossing>()
  crossings = road.crossings().sorted_by(it => levels.sum(level => Int(it.strength(level))))

  // There's at least one, since every road offers this.
  prove crossings.has(Crossing { speed: 60, spacing: :close })
  for done, crossing in crossings {
    invariant done == 0 or kinds.size > 0

    kinds[road.shaken_by(crossing)] = crossing
  }

  kinds.values()
}

// A crossing on which a wrong guess would have sounded different from the crate.
pub fn giveaway(road: Road, crate: [Level], guess: [Level]) -> Crossing? {
  claim if result is some(crossing) {
    road.offers(crossing) and listen(guess, crossing) != listen(crate, crossing)
  }

  distinct_crossings(road)
    .first_where(crossing => listen(guess, crossing) != listen(crate, crossing))
}
