// One attempt at one crate, from the first crossing until the cloth comes off. This file has what
// a game holds and its moves. Playing by ear and the scoring are in its two parts.
import json { Json }
import ./counts { Count, Subject, is_counted, subjects_of, true_counts }
import ./crate { is_same_or_mirrored, listen }
import ./deduction
import ./packing { Packing, Seed, Stamp, is_distinguishable, sound_alike }
import ./road { Road }
import ./shaking { Crossing, Level }

part game_counts, game_scoring

// A bottle in the player's guess. Its id stays with it when it's moved.
pub data GuessBottle { key id: Int, level: Level? = none }

// The crate isn't kept here, since its packing gives it. So a save doesn't spell out the answer.
pub type Game {
  pub readonly road: Road,
  // The packing is in three fields, since the first saves have just a seed.
  seed_or_disguise: Seed,
  is_packed_by_hand: Bool = false,
  stamp: Stamp? = none,
  pub readonly bottles: List<GuessBottle>,
  pub readonly heard: List<Crossing> = [],
  pub readonly was_helped: Bool = false,
  pub readonly is_lifted: Bool = false,
  pub readonly is_by_ear: Bool = false,
  // The counts that a player by ear has written. A blank one isn't here.
  pub readonly written: Map<Subject, Int> = Map(),
}
  claim @bottles.size == @road.slots
  claim every bottle in @bottles { (bottle.level else 1) <= @road.levels }
  claim every crossing in @heard { @road.offers(crossing) }
  claim if @is_lifted { @bottles.all(bottle => bottle.level is not none) }
  claim every subject, number in @written { @is_by_ear and 0 <= number <= subject.most_on(@road) }
  claim every method { follows(old self, self) }

pub Game is Json { seed_or_disguise as "seed" }

// No move swaps the crate, takes back a crossing or a hint, or changes a game whose cloth is off.
// Nor does one make a game by ear once the page has counted a crossing for it. Every method has
// to keep to this, so no method's own claims repeat it.
spec fn follows(before: Game, after: Game) -> Bool {
  after.road == before.road
    and after.packing() == before.packing()
    and before.heard.all(crossing => after.heard.has(crossing))
    and (after.was_helped or not before.was_helped)
    and (before.is_by_ear or before.heard.is_empty() or not after.is_by_ear)
    and (identical(after, before) or not before.is_lifted)
}

pub fn Game.new(road: Road, packing: Packing, is_by_ear: Bool = false) -> Game {
  claim result.road == road and result.packing() == packing and result.is_by_ear == is_by_ear
  claim result.heard.is_empty() and not result.was_helped and not result.is_lifted
  claim result.written.size == 0
  claim every slot, bottle in result.bottles { bottle.id == slot and bottle.level is none }

  bottles = List.filled_by(road.slots, id => GuessBottle { id })
  match packing {
    :by_page(seed) => Game { road, seed_or_disguise: seed, is_by_ear, bottles }
    :by_hand(disguise, stamp) => Game {
      road,
      seed_or_disguise: disguise,
      is_packed_by_hand: true,
      stamp,
      is_by_ear,
      bottles,
    }
  }
}

pub fn Game.packing(self) -> Packing {
  if @is_packed_by_hand { :by_hand(@seed_or_disguise, @stamp) } else { :by_page(@seed_or_disguise) }
}

// The player's guess, once every bottle has a level.
pub fn Game.guess(self) -> List<Level>? {
  claim (result is none) == @bottles.any(bottle => bottle.level is none)
  claim if result is some(levels) {
    levels.size == @bottles.size and every slot, bottle in @bottles { bottle.level == levels[slot] }
  }

  if @bottles.any(bottle => bottle.level is none) { return none }
  @bottles.filter_map(bottle => bottle.level)
}

// Whether the player would lose anything if this game were thrown away.
pub fn Game.is_under_way(self) -> Bool {
  // The page discards any other game without asking, so that has to be finished or blank.
  spec is_blank = @heard.is_empty() and every bottle in @bottles { bottle.level is none }
  claim result == not (@is_lifted or is_blank)

  not @is_lifted and (@heard.size > 0 or @bottles.any(bottle => bottle.level is not none))
}

// Notes a crossing. It's free to repeat one, or to drive once the cloth is off.
pub fn Game.cross(edit self, crossing: Crossing) {
  spec counts = not old @is_lifted and old @road.offers(crossing) and not old @heard.has(crossing)
  claim @heard == if counts { old @heard + [crossing] } else { old @heard }
  claim identical(self, Game { ..old self, heard: @heard })

  if @is_lifted or @heard.has(crossing) or not @road.offers(crossing) { return }
  @heard.push(crossing)
}

pub fn Game.note_help(edit self) {
  claim if not old @is_lifted { identical(self, Game { ..old self, was_helped: true }) }

  if not @is_lifted { @was_helped = true }
}

pub fn Game.fill(edit self, id: Int, level: Level) {
  claim identical(self, Game { ..old self, bottles: @bottles })
  spec chosen = old @bottles.find_where(bottle => bottle.id == id)
  claim every slot, bottle in old @bottles {
    is_filled = chosen == slot and not @is_lifted and level <= @road.levels
    @bottles[slot] == if is_filled { GuessBottle { id, level } } else { bottle }
  }

  if @is_lifted or level > @road.levels { return }
  slot = @bottles.find_where(bottle => bottle.id == id) else return
  @bottles[slot].level = level
}

// Takes a bottle of the guess out of its slot and puts it in another. Those in between shift along.
pub fn Game.move_bottle(edit self, from: Size, to: Size) {
  claim identical(self, Game { ..old self, bottles: @bottles })
  claim is_permutation(@bottles, old @bottles)
  claim if @is_lifted or from >= @bottles.size or to >= @bottles.size {
    @bottles == old @bottles
  } else {
    every slot, bottle in old @bottles { @bottles[slot_after_move(slot, from, to)] == bottle }
  }

  if @is_lifted or from >= @bottles.size or to >= @bottles.size { return }
  bottle = @bottles.remove(from)
  @bottles.insert(to, bottle)
}

spec fn slot_after_move(slot: Int, from: Int, to: Int) -> Int {
  if slot == from { return to }
  if from < slot <= to { return slot - 1 }
  if to <= slot < from { slot + 1 } else { slot }
}

// The cloth stays on until there's a whole guess.
pub fn Game.lift_cloth(edit self) {
  claim identical(self, Game { ..old self, is_lifted: @guess() is not none })

  if @bottles.all(bottle => bottle.level is not none) { @is_lifted = true }
}
