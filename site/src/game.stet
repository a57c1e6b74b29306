// One attempt at one crate, from the first crossing until the cloth comes off.
import json { Json }
import ./counts { Count, Subject, is_counted, subjects_of, true_counts }
import ./crate { is_same_or_mirrored, listen }
import ./deduction
import ./packing { Packing, Seed, Stamp, is_distinguishable, sound_alike }
import ./road { Road }
import ./shaking { Crossing, Level }

// A bottle in the player's guess. Its id stays with it when it's moved.
pub data GuessBottle { key id: Int, level: Level? = none }

// The crate isn't kept here, since its packing gives it. That keeps the answer out of what's saved.
pub type Game {
  pub readonly road: Road,
  // The packing is in three fields, since the first saves have just a seed.
  seed_or_disguise: Seed,
  is_packed_by_hand: Bool = false,
  stamp: Stamp? = none,
  pub readonly bottles: List<GuessBottle>,
  pub readonly heard: List<Crossing> = [],
  pub readonly was_helped: Bool = false,
  pub readonly is_lifted: Bool = false,
  pub readonly is_by_ear: Bool = false,
  // The counts that a player by ear has written. A blank one isn't here.
  pub readonly written: Map<Subject, Int> = Map(),
}
  claim @bottles.size == @road.slots
  claim every bottle in @bottles { (bottle.level else 1) <= @road.levels }
  claim every crossing in @heard { @road.offers(crossing) }
  claim if @is_lifted { @bottles.all(bottle => bottle.level is not none) }
  claim every subject, number in @written { @is_by_ear and 0 <= number <= subject.most_on(@road) }
  claim every method { follows(old self, self) }

pub Game is Json { seed_or_disguise as "seed" }

// No move swaps the crate, takes back a crossing or a hint, or changes a game whose cloth is off.
// Nor does one make a game by ear once the page has counted a crossing for it.
spec fn follows(before: Game, after: Game) -> Bool {
  after.road == before.road
    and after.packing() == before.packing()
    and before.heard.all(crossing => after.heard.has(crossing))
    and (after.was_helped or not before.was_helped)
    and (before.is_by_ear or before.heard.is_empty() or not after.is_by_ear)
    and (identical(after, before) or not before.is_lifted)
}

pub fn Game.new(road: Road, packing: Packing, is_by_ear: Bool = false) -> Game {
  claim result.road == road and result.packing() == packing and result.is_by_ear == is_by_ear
  claim result.heard.is_empty() and not result.was_helped and not result.is_lifted
  claim result.written.size == 0
  claim every slot, bottle in result.bottles { bottle.id == slot and bottle.level is none }

  bottles = List.filled_by(road.slots, id => GuessBottle { id })
  match packing {
    :by_page(seed) => Game { road, seed_or_disguise: seed, is_by_ear, bottles }
    :by_hand(disguise, stamp) => Game {
      road,
      seed_or_disguise: disguise,
      is_packed_by_hand: true,
      stamp,
      is_by_ear,
      bottles,
    }
  }
}

pub fn Game.packing(self) -> Packing {
  if @is_packed_by_hand { :by_hand(@seed_or_disguise, @stamp) } else { :by_page(@seed_or_disguise) }
}

// The player's guess, once every bottle has a level.
pub fn Game.guess(self) -> List<Level>? {
  claim (result is none) == @bottles.any(bottle => bottle.level is none)
  claim if result is some(levels) {
    levels.size == @bottles.size and every slot, bottle in @bottles { bottle.level == levels[slot] }
  }

  if @bottles.any(bottle => bottle.level is none) { return none }
  @bottles.filter_map(bottle => bottle.level)
}

// Whether the player would lose anything if this game were thrown away.
pub fn Game.is_under_way(self) -> Bool {
  // The page discards any other game without asking, so that has to be finished or blank.
  spec is_blank = @heard.is_empty() and every bottle in @bottles { bottle.level is none }
  claim result == not (@is_lifted or is_blank)

  not @is_lifted and (@heard.size > 0 or @bottles.any(bottle => bottle.level is not none))
}

pub fn Game.is_switch_locked(self) -> Bool {
  @is_lifted or (not @is_by_ear and not @heard.is_empty())
}

// By ear is free until the first crossing, and then it can only go off.
pub fn Game.set_by_ear(edit self, is_on: Bool) {
  spec is_allowed = not old @is_lifted and (old @heard.is_empty() or not is_on)
  claim @is_by_ear == if is_allowed { is_on } else { old @is_by_ear }
  claim identical(self, Game { ..old self, is_by_ear: @is_by_ear, written: @written })
  claim if @is_by_ear { identical(@written, old @written) }

  if @is_switch_locked() { return }
  @is_by_ear = is_on
  if not is_on { @written = Map() }
}

// Whether the counting is left to the player, so that only the sound may tell of the crate.
pub fn Game.is_counting(self) -> Bool { @is_by_ear and not @is_lifted }

// Writes one count, or clears it.
pub fn Game.write(edit self, subject: Subject, number: Int?) {
  spec is_open = old @is_by_ear and not old @is_lifted
  spec is_asked = is_counted(subject, old @road, old @heard)
  spec most = if subject is :bottles(_) { old @road.slots } else { old @road.slots - 1 }
  claim if is_open and is_asked and 0 <= (number else 0) <= most {
    @written.get(subject) == number
  } else {
    identical(self, old self)
  }

  claim every other: Subject {
    other == subject or @written.get(other) == old @written.get(other)
  }

  claim identical(self, Game { ..old self, written: @written })

  if not @is_counting() or not subjects_of(@road, @heard).has(subject) { return }
  match number {
    some(it) => if 0 <= it <= subject.most_on(@road) { @written[subject] = it }
    none => _ = @written.swap_remove(subject)
  }
}

// Every count that the player has to write, blank or not.
pub fn Game.written_counts(self) -> List<Count> {
  claim result.size == subjects_of(@road, @heard).size
  claim every index, subject in subjects_of(@road, @heard) {
    result[index].subject == subject and result[index].number == @written.get(subject)
  }

  subjects_of(@road, @heard).map(subject => Count { subject, number: @written.get(subject) })
}

// What the page's advice goes by: the player's own counts, or else the true ones for `told`.
pub fn Game.counts_to_go_by(self, crate: [Level], told: [Crossing]) -> List<Count> {
  claim if not @is_by_ear or @is_lifted { result == true_counts(@road, crate, told) }

  if @is_counting() { @written_counts() } else { true_counts(@road, crate, told) }
}

// By ear and under the cloth, the advice would be the same whatever the crate held.
pub proof fn advice_by_ear_ignores_the_crate(
  game: Game,
  crate: [Level],
  other: [Level],
  told: [Crossing],
) {
  require game.is_by_ear and not game.is_lifted

  claim game.counts_to_go_by(crate, told) == game.counts_to_go_by(other, told)
}

// The player has written what the readings of the crossings made would have shown.
spec fn has_every_count_right(game: Game, crate: [Level]) -> Bool {
  every crossing in game.heard {
    game.written.get(:clinks(crossing)) == listen(crate, crossing).clinks and every level: Level {
      if level <= game.road.levels and crossing.shakes(level) {
        game.written.get(:bottles(level)) == listen(crate, crossing).rattles_at(level)
      }
    }
  }
}

// The ledger asks for just the counts that the readings have.
proof fn marking_is_fair(game: Game, crate: [Level]) {
  claim has_every_count_right(game, crate) == every subject: Subject {
    if is_counted(subject, game.road, game.heard) {
      game.written.get(subject) == subject.number_in(crate)
    }
  }

  prove every crossing in game.heard {
    every level: Level {
      if level <= game.road.levels and crossing.shakes(level) {
        is_counted(:bottles(level), game.road, game.heard)
          and listen(crate, crossing).rattles_at(level) == Subject.bottles(level).number_in(crate)
      }
    }
  }
}

// With every count right, the advice is what an ordinary game would give.
pub proof fn right_counts_get_the_ordinary_advice(game: Game, crate: [Level]) {
  require has_every_count_right(game, crate)

  claim game.counts_to_go_by(crate, game.heard) == true_counts(game.road, crate, game.heard)

  marking_is_fair(game, crate)
}

// Notes a crossing. It's free to repeat one, or to drive once the cloth is off.
pub fn Game.cross(edit self, crossing: Crossing) {
  claim if old @is_lifted or old @heard.has(crossing) { identical(self, old self) }
  claim if not @is_lifted and @road.offers(crossing) { @heard.has(crossing) }
  spec counts = not old @is_lifted and old @road.offers(crossing) and not old @heard.has(crossing)
  claim @heard == if counts { old @heard + [crossing] } else { old @heard }
  claim identical(self, Game { ..old self, heard: @heard })

  if @is_lifted or @heard.has(crossing) or not @road.offers(crossing) { return }
  @heard.push(crossing)
}

pub fn Game.note_help(edit self) {
  claim if old @is_lifted { identical(self, old self) }
  claim if not old @is_lifted { identical(self, Game { ..old self, was_helped: true }) }

  if not @is_lifted { @was_helped = true }
}

pub fn Game.fill(edit self, id: Int, level: Level) {
  claim if old @is_lifted { identical(self, old self) }
  claim identical(self, Game { ..old self, bottles: @bottles })
  spec chosen = old @bottles.find_where(bottle => bottle.id == id)
  claim every slot, bottle in old @bottles {
    is_filled = chosen == slot and not @is_lifted and level <= @road.levels
    @bottles[slot] == if is_filled { GuessBottle { id, level } } else { bottle }
  }

  if @is_lifted or level > @road.levels { return }
  slot = @bottles.find_where(bottle => bottle.id == id) else return
  @bottles[slot].level = level
}

// Takes a bottle of the guess out of its slot and puts it in another. Those in between shift along.
pub fn Game.move_bottle(edit self, from: Size, to: Size) {
  claim if old @is_lifted { identical(self, old self) }
  claim identical(self, Game { ..old self, bottles: @bottles })
  claim is_permutation(@bottles, old @bottles)
  claim if @is_lifted or from >= @bottles.size or to >= @bottles.size {
    @bottles == old @bottles
  } else {
    every slot, bottle in old @bottles { @bottles[slot_after_move(slot, from, to)] == bottle }
  }

  if @is_lifted or from >= @bottles.size or to >= @bottles.size { return }
  bottle = @bottles.remove(from)
  @bottles.insert(to, bottle)
}

spec fn slot_after_move(slot: Int, from: Int, to: Int) -> Int {
  if slot == from { return to }
  if from < slot <= to { return slot - 1 }
  if to <= slot < from { slot + 1 } else { slot }
}

// The cloth stays on until there's a whole guess.
pub fn Game.lift_cloth(edit self) {
  claim identical(self, Game { ..old self, is_lifted: @guess() is not none })

  if @bottles.all(bottle => bottle.level is not none) { @is_lifted = true }
}

// A game earns a star for each of the first three that's true. Good Ear is a badge, and not a star.
pub data Verdict { is_right: Bool, is_certain: Bool, is_thrifty: Bool, has_good_ear: Bool }

pub fn Verdict.stars(self) -> Int {
  claim result == one_if(@is_right) + one_if(@is_certain) + one_if(@is_thrifty)

  [@is_right, @is_certain, @is_thrifty].count(it => it)
}

spec fn one_if(is_won: Bool) -> Int {
  if is_won { 1 } else { 0 }
}

// Nothing but the crate and its mirror image would have sounded the same on every crossing made.
spec fn leaves_no_doubt(game: Game, crate: [Level]) -> Bool {
  every other: List<Level> {
    if game.road.allows(other) and other != crate and other != crate.reversed() {
      any crossing in game.heard { listen(other, crossing) != listen(crate, crossing) }
    }
  }
}

// How the guess compares with the crate, once the cloth is off.
pub fn Game.verdict(self, crate: [Level]) -> Verdict? {
  claim (result is none) == not @is_lifted
  claim if result is some(verdict) and @guess() is some(guess) {
    verdict.is_right == (guess == crate or guess == crate.reversed())
  }

  claim if result is some(verdict) {
    verdict.is_certain == (verdict.is_right and leaves_no_doubt(self, crate))
  }

  claim if result is some(verdict) {
    verdict.is_thrifty == (verdict.is_certain and @heard.size <= @road.par and not @was_helped)
  }

  claim if result is some(verdict) {
    verdict.has_good_ear
      == (verdict.is_certain and @is_by_ear and has_every_count_right(self, crate))
  }

  if not @is_lifted { return none }
  guess = try @guess()
  is_right = is_same_or_mirrored(guess, crate)
  is_certain = is_right and deduction.is_certain(@road, crate, @heard)
  is_thrifty = is_certain and @heard.size <= @road.par and not @was_helped
  proof marking_is_fair(self, crate)
  has_good_ear = is_certain and @is_by_ear and @written_counts().all(it => it.is_right_for(crate))
  Verdict { is_right, is_certain, is_thrifty, has_good_ear }
}

// A lucky guess can't win more than one star, or Good Ear: while some other arrangement fits every
// trace, a guess is at best right.
pub proof fn luck_wins_one_star(game: Game, crate: [Level], other: [Level]) {
  require game.road.allows(other) and other != crate and other != crate.reversed()
  require sound_alike(other, crate, game.heard)

  claim if game.verdict(crate) is some(verdict) {
    verdict.stars() <= 1 and not verdict.has_good_ear
  }
}

// Nobody loses by bad luck: a guess that fits every crossing on offer is always accepted.
pub proof fn careful_listening_wins(game: Game, crate: [Level]) {
  require is_distinguishable(game.road, crate)
  require every crossing: Crossing {
    if game.road.offers(crossing) { game.heard.has(crossing) }
  }

  claim if game.verdict(crate) is some(verdict) and game.guess() is some(guess) {
    if sound_alike(guess, crate, game.heard) { verdict.is_right }
  }
}
