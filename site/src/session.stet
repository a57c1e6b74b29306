// The game that's being played, and the settings for its next crossing.
import ./counts { Subject }
import ./packing { Packing, crate_of, random_seed }
import ./progress { Progress }
import ./road { Road }
import ./saves
import ./shaking { Crossing, Level, Spacing, Speed }

pub live game = saves.progress.value.game
pub live road = @game.road
pub live packing = @game.packing()
pub live crate = crate_of(@road, @packing)
pub live guess = @game.guess()
pub live is_counting = @game.is_counting()
pub live verdict = @game.verdict(@crate)

var settings = Crossing { speed: 90, spacing: :close }

// The crossing that the controls are set to. The settings may be from a faster road.
pub live chosen = Crossing { ..@settings, speed: min(@settings.speed, @road.top_speed) }

pub fn set_speed(speed: Speed) { @settings.speed = speed }

pub fn set_spacing(spacing: Spacing) { @settings.spacing = spacing }

pub fn choose(crossing: Crossing) { @settings = crossing }

pub fn stars_on(road: Road) -> Int { saves.progress.value.stars_on(road) }

pub fn has_good_ear_on(road: Road) -> Bool { saves.progress.value.good_ears.has(road) }

pub fn go_to(road: Road) {
  go_to_or_start(road, :by_page(random_seed()), @game.is_by_ear)
}

// The packing and the setting are used only if the road has no game yet.
pub fn go_to_or_start(road: Road, packing: Packing, is_by_ear: Bool) {
  saves.progress.change(it => it.go_to(road, packing, is_by_ear))
}

// Goes to a road to play, so a crate that's already been opened there is replaced.
pub fn move_on_to(road: Road) {
  was_by_ear = @game.is_by_ear
  go_to(road)
  if @game.is_lifted { swap_crate(:by_page(random_seed()), was_by_ear) }
}

pub fn take_new_crate() { swap_crate(:by_page(random_seed()), @game.is_by_ear) }

pub fn swap_crate(next: Packing, is_by_ear: Bool) {
  _ = play((edit it) => it.swap_crate(next, is_by_ear))
}

pub fn set_by_ear(is_on: Bool) { _ = play((edit it) => it.game.set_by_ear(is_on)) }

pub fn note_crossing(crossing: Crossing) -> Bool { play((edit it) => it.game.cross(crossing)) }

pub fn write(subject: Subject, number: Int?) {
  _ = play((edit it) => it.game.write(subject, number))
}

pub fn note_help() -> Bool { play((edit it) => it.game.note_help()) }

pub fn fill(id: Int, level: Level) { _ = play((edit it) => it.game.fill(id, level)) }

pub fn move_bottle(from: Size, to: Size) -> Bool {
  play((edit it) => it.game.move_bottle(from, to))
}

pub fn lift_cloth() -> Bool { play((edit it) => it.lift_cloth()) and @game.is_lifted }

// Makes a move in the game that the player can see. A tab that was frozen may have missed another's
// moves, and then it only catches up, and this returns false.
fn play(move: pure fn(edit Progress)) -> Bool {
  shown = @game
  saves.progress.change(it => {
    if it.game != shown { return false }
    move(edit it)
    true
  })
}
