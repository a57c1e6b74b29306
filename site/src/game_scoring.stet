// What a game wins once its cloth is off.
part of game

// A game earns a star for each of the first three that's true. Good Ear is a badge, and not a star.
pub data Verdict { is_right: Bool, is_certain: Bool, is_thrifty: Bool, has_good_ear: Bool }

pub fn Verdict.stars(self) -> Int {
  claim result == one_if(@is_right) + one_if(@is_certain) + one_if(@is_thrifty)

  [@is_right, @is_certain, @is_thrifty].count(it => it)
}

spec fn one_if(is_won: Bool) -> Int {
  if is_won { 1 } else { 0 }
}

// Nothing but the crate and its mirror image would have sounded the same on every crossing made.
spec fn leaves_no_doubt(game: Game, crate: [Level]) -> Bool {
  every other: List<Level> {
    if game.road.allows(other) and other != crate and other != crate.reversed() {
      any crossing in game.heard { listen(other, crossing) != listen(crate, crossing) }
    }
  }
}

// How the guess compares with the crate, once the cloth is off.
pub fn Game.verdict(self, crate: [Level]) -> Verdict? {
  claim (result is none) == not @is_lifted
  claim if result is some(verdict) and @guess() is some(guess) {
    verdict.is_right == (guess == crate or guess == crate.reversed())
  }

  claim if result is some(verdict) {
    verdict.is_certain == (verdict.is_right and leaves_no_doubt(self, crate))
  }

  claim if result is some(verdict) {
    verdict.is_thrifty == (verdict.is_certain and @heard.size <= @road.par and not @was_helped)
  }

  claim if result is some(verdict) {
    verdict.has_good_ear
      == (verdict.is_certain and @is_by_ear and has_every_count_right(self, crate))
  }

  if not @is_lifted { return none }
  guess = try @guess()
  is_right = is_same_or_mirrored(guess, crate)
  is_certain = is_right and deduction.is_certain(@road, crate, @heard)
  is_thrifty = is_certain and @heard.size <= @road.par and not @was_helped
  proof marking_is_fair(self, crate)
  has_good_ear = is_certain and @is_by_ear and @written_counts().all(it => it.is_right_for(crate))
  Verdict { is_right, is_certain, is_thrifty, has_good_ear }
}

// A lucky guess can't win more than one star, or Good Ear: while some other arrangement fits every
// trace, a guess is at best right.
pub proof fn luck_wins_one_star(game: Game, crate: [Level], other: [Level]) {
  require game.road.allows(other) and other != crate and other != crate.reversed()
  require sound_alike(other, crate, game.heard)

  claim if game.verdict(crate) is some(verdict) {
    verdict.stars() <= 1 and not verdict.has_good_ear
  }
}

// Nobody loses by bad luck: a guess that fits every crossing on offer is always accepted.
pub proof fn careful_listening_wins(game: Game, crate: [Level]) {
  require is_distinguishable(game.road, crate)
  require every crossing: Crossing {
    if game.road.offers(crossing) { game.heard.has(crossing) }
  }

  claim if game.verdict(crate) is some(verdict) and game.guess() is some(guess) {
    if sound_alike(guess, crate, game.heard) { verdict.is_right }
  }
}
