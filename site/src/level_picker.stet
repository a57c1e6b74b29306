// One bottle of the player's guess, which they fill by picking a level.
import ./bottle { Bottle }
import ./game { GuessBottle }
import ./session
import ./shaking { Level }
import ./speaker
import ./synth

// Bottles are named by where they stand now.
pub fn name_of(bottle: GuessBottle) -> Text {
  slot = session.game.bottles.find_where(other => other.id == bottle.id) else 0
  "Bottle {slot + 1}"
}

fn fill(bottle: GuessBottle, level: Level) {
  session.fill(bottle.id, level)
  speaker.play(synth.melody([level]))
}

// The marks on the bottle's side are radio buttons. They're listed from the top, as they're drawn,
// since the up arrow goes to the one before.
pub view LevelPicker(bottle: GuessBottle) {
  <div class="picker">
    <svg viewBox="0 0 40 124" preserveAspectRatio="none" aria-hidden="true">
      <Bottle road={session.road} level={bottle.level}/>
    </svg>
    <div class="marks" role="radiogroup" aria-label={name_of(bottle)}>
      for level in session.road.all_levels().reversed() {
        <label class="mark level-{level}" class.under={level <= (bottle.level else 0)}>
          <input
            type="radio"
            name="bottle-{bottle.id}"
            aria-label="{name_of(bottle)}, level {level}"
            checked={bottle.level == level}
            on.change={fill(bottle, level)}
          />
          <span aria-hidden="true">{level}</span>
        </label>
      }
    </div>
  </div>
}
