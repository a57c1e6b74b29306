// One attempt at one crate, from the first crossing until the cloth comes off.
import json { Json }
import ./crate { is_same_or_mirrored, listen }
import ./deduction
import ./packing { Seed, is_distinguishable, pack, sound_alike }
import ./road { Road }
import ./shaking { Crossing, Level }

// A bottle in the player's guess. Its id stays with it when it's moved.
pub data GuessBottle { key id: Int, level: Level? = none }

// The crate isn't kept here, since the seed gives it. That keeps the answer out of what's saved.
pub type Game {
  pub readonly road: Road,
  pub readonly seed: Seed,
  pub readonly bottles: List<GuessBottle>,
  pub readonly heard: List<Crossing> = [],
  pub readonly was_helped: Bool = false,
  pub readonly is_lifted: Bool = false,
}
  claim @bottles.size == @road.slots
  claim every bottle in @bottles { (bottle.level else 1) <= @road.levels }
  claim every crossing in @heard { @road.offers(crossing) }
  claim if @is_lifted { @bottles.all(bottle => bottle.level is not none) }

pub Game is Json

pub fn Game.new(road: Road, seed: Seed) -> Game {
  Game { road, seed, bottles: List.filled_by(road.slots, id => GuessBottle { id }) }
}

// The player's guess, once every bottle has a level.
pub fn Game.guess(self) -> List<Level>? {
  claim (result is none) == @bottles.any(bottle => bottle.level is none)
  claim if result is some(levels) {
    levels.size == @bottles.size and every slot, bottle in @bottles { bottle.level == levels[slot] }
  }

  if @bottles.any(bottle => bottle.level is none) { return none }
  @bottles.filter_map(bottle => bottle.level)
}

// Whether the player would lose anything if this game were thrown away.
pub fn Game.is_under_way(self) -> Bool {
  not @is_lifted and (@heard.size > 0 or @bottles.any(bottle => bottle.level is not none))
}

// Notes a crossing. It's free to repeat one, or to drive once the cloth is off.
pub fn Game.cross(edit self, crossing: Crossing) {
  claim if old @is_lifted or old @heard.has(crossing) { identical(self, old self) }
  claim if not @is_lifted and @road.offers(crossing) { @heard.has(crossing) }

  if @is_lifted or @heard.has(crossing) or not @road.offers(crossing) { return }
  @heard.push(crossing)
}

pub fn Game.note_help(edit self) {
  claim if old @is_lifted { identical(self, old self) }

  if not @is_lifted { @was_helped = true }
}

pub fn Game.fill(edit self, id: Int, level: Level) {
  claim if old @is_lifted { identical(self, old self) }

  if @is_lifted or level > @road.levels { return }
  slot = @bottles.find_where(bottle => bottle.id == id) else return
  @bottles[slot].level = level
}

// Takes a bottle of the guess out of its slot and puts it in another. Those in between shift along.
pub fn Game.move_bottle(edit self, from: Size, to: Size) {
  claim if old @is_lifted { identical(self, old self) }

  if @is_lifted or from >= @bottles.size or to >= @bottles.size { return }
  bottle = @bottles.remove(from)
  @bottles.insert(to, bottle)
}

// The cloth stays on until there's a whole guess.
pub fn Game.lift_cloth(edit self) {
  claim identical(self, Game { ..old self, is_lifted: @guess() is not none })

  if @bottles.all(bottle => bottle.level is not none) { @is_lifted = true }
}

// A game earns a star for each of these that's true.
pub data Verdict { is_right: Bool, is_certain: Bool, is_thrifty: Bool }

pub fn Verdict.stars(self) -> Int { [@is_right, @is_certain, @is_thrifty].count(it => it) }

// How the guess compares with the crate, once the cloth is off.
pub fn Game.verdict(self, crate: [Level]) -> Verdict? {
  claim (result is none) == not @is_lifted
  claim if result is some(verdict) and @guess() is some(guess) {
    verdict.is_right == (guess == crate or guess == crate.reversed())
  }

  if not @is_lifted { return none }
  guess = try @guess()
  is_right = is_same_or_mirrored(guess, crate)
  is_certain = is_right and deduction.is_certain(@road, crate, @heard)
  is_thrifty = is_certain and @heard.size <= @road.par and not @was_helped
  Verdict { is_right, is_certain, is_thrifty }
}

// Nobody loses by bad luck: a guess that fits every crossing on offer is always accepted.
pub proof fn careful_listening_wins(game: Game, crate: [Level]) {
  require is_distinguishable(game.road, crate)
  require every crossing: Crossing {
    if game.road.offers(crossing) { game.heard.has(crossing) }
  }

  claim if game.verdict(crate) is some(verdict) and game.guess() is some(guess) {
    if sound_alike(guess, crate, game.heard) { verdict.is_right }
  }
}
