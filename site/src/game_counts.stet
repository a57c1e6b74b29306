// Playing by ear: the switch, the counts that the player writes, and which counts the advice goes
// by.
part of game

pub fn Game.is_switch_locked(self) -> Bool {
  @is_lifted or (not @is_by_ear and not @heard.is_empty())
}

// By ear is free until the first crossing, and then it can only go off.
pub fn Game.set_by_ear(edit self, is_on: Bool) {
  spec is_allowed = not old @is_lifted and (old @heard.is_empty() or not is_on)
  claim @is_by_ear == if is_allowed { is_on } else { old @is_by_ear }
  claim identical(self, Game { ..old self, is_by_ear: @is_by_ear, written: @written })
  claim if @is_by_ear { identical(@written, old @written) }

  if @is_switch_locked() { return }
  @is_by_ear = is_on
  if not is_on { @written = Map() }
}

// Whether the counting is left to the player, so that only the sound may tell of the crate.
pub fn Game.is_counting(self) -> Bool { @is_by_ear and not @is_lifted }

// Writes one count, or clears it.
pub fn Game.write(edit self, subject: Subject, number: Int?) {
  spec is_open = old @is_by_ear and not old @is_lifted
  spec is_asked = is_counted(subject, old @road, old @heard)
  spec most = if subject is :bottles(_) { old @road.slots } else { old @road.slots - 1 }
  claim if is_open and is_asked and 0 <= (number else 0) <= most {
    @written.get(subject) == number
  } else {
    identical(self, old self)
  }

  claim every other: Subject {
    other == subject or @written.get(other) == old @written.get(other)
  }

  claim identical(self, Game { ..old self, written: @written })

  if not @is_counting() or not subjects_of(@road, @heard).has(subject) { return }
  match number {
    some(it) => if 0 <= it <= subject.most_on(@road) { @written[subject] = it }
    none => _ = @written.swap_remove(subject)
  }
}

// Every count that the player has to write, blank or not.
pub fn Game.written_counts(self) -> List<Count> {
  claim result.size == subjects_of(@road, @heard).size
  claim every index, subject in subjects_of(@road, @heard) {
    result[index].subject == subject and result[index].number == @written.get(subject)
  }

  subjects_of(@road, @heard).map(subject => Count { subject, number: @written.get(subject) })
}

// What the page's advice goes by: the player's own counts, or else the true ones for `told`.
pub fn Game.counts_to_go_by(self, crate: [Level], told: [Crossing]) -> List<Count> {
  claim if not @is_by_ear or @is_lifted { result == true_counts(@road, crate, told) }

  if @is_counting() { @written_counts() } else { true_counts(@road, crate, told) }
}

// By ear and under the cloth, the advice would be the same whatever the crate held.
pub proof fn advice_by_ear_ignores_the_crate(
  game: Game,
  crate: [Level],
  other: [Level],
  told: [Crossing],
) {
  require game.is_by_ear and not game.is_lifted

  claim game.counts_to_go_by(crate, told) == game.counts_to_go_by(other, told)
}

// The player has written what the readings of the crossings made would have shown.
spec fn has_every_count_right(game: Game, crate: [Level]) -> Bool {
  every crossing in game.heard {
    game.written.get(:clinks(crossing)) == listen(crate, crossing).clinks and every level: Level {
      if level <= game.road.levels and crossing.shakes(level) {
        game.written.get(:bottles(level)) == listen(crate, crossing).rattles_at(level)
      }
    }
  }
}

// The ledger asks for just the counts that the readings have.
proof fn marking_is_fair(game: Game, crate: [Level]) {
  claim has_every_count_right(game, crate) == every subject: Subject {
    if is_counted(subject, game.road, game.heard) {
      game.written.get(subject) == subject.number_in(crate)
    }
  }
}

// With every count right, the advice is what an ordinary game would give.
pub proof fn right_counts_get_the_ordinary_advice(game: Game, crate: [Level]) {
  require has_every_count_right(game, crate)

  claim game.counts_to_go_by(crate, game.heard) == true_counts(game.road, crate, game.heard)

  marking_is_fair(game, crate)
}
