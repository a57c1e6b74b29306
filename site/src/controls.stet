// Where the player sets up the next crossing.
import icons { Icon }
import widgets/toasts
import ./counts { Count }
import ./deduction
import ./dial { Dial }
import ./driving
import ./known
import ./questions
import ./road { lowest_speed, speed_step }
import ./session
import ./shaking { Crossing, Spacing }
import ./shelf { GuessButton }
import ./speaker
import ./words

// Says what the chosen crossing would shake, and warns if it would be wasted.
fn forecast() -> Text {
  rate = words.rate(session.chosen)
  shaken = session.road.shaken_by(session.chosen)
  if shaken.is_empty() { return "{rate} is too fast to shake anything" }
  earlier = session.game.heard.find_where(it => session.road.shaken_by(it) == shaken)
  reminder = if earlier is some(index) { ", as in crossing {index + 1}" } else { "" }
  "{rate} shakes {words.levels(shaken)}{reminder}"
}

action give_hint() {
  skip if running

  match deduction.hint_for(session.road, known.counts) {
    :fill_blanks => toasts.show("Fill in the blank counts first: {blank_counts()}.")
    :nothing_fits => toasts.show("No crossing can help, since no arrangement fits your counts.")
    :all_sound_alike =>
      toasts.show("No crossing can help, since the arrangements that are left all sound alike.")
    :heard_enough => {
      evidence = if session.is_counting { "counts" } else { "traces" }
      toasts.show("You've heard enough. Only one arrangement fits your {evidence}.")
    }
    :cross(crossing) => await ask_the_driver(crossing)
  }
}

fn blank_counts() -> Text {
  levels = session.road.all_levels()
    .filter(level => known.counts.has(Count { subject: :bottles(level), number: none }))
  var rows = List<Text>(), parts = List<Text>()
  for index, crossing in session.game.heard {
    if not session.game.written.has(:clinks(crossing)) { rows.push("{index + 1}") }
  }

  if not levels.is_empty() { parts.push(words.levels(levels)) }
  if not rows.is_empty() { parts.push("the clinks of {words.crossings(rows)}") }
  parts.join(", and ")
}

fn ask_the_driver(crossing: Crossing) {
  if not session.game.was_helped {
    is_sure = await questions.ask(
      "Ask the driver?",
      detail: "The driver will set up a telling crossing, but this crate can't then win the Thrifty star.",
      accept: "Ask",
    )
    if not is_sure { return }
  }

  if not session.note_help() { return }
  session.choose(crossing)
  toasts.show("Try shaking {words.levels(session.road.shaken_by(crossing))}. The controls are set.")
}

pub view Controls() {
  <form class="panel" aria-label="Next crossing" on.submit={driving.cross(session.chosen)}>
    <header class="panel-head">
      <h2>"Next crossing"</h2>
      <p id="forecast" aria-live="polite">{forecast()}</p>
    </header>
    <Dial road={session.road} crossing={session.chosen}/>
    <div class="settings">
      <SpeedSlider/>
      <SpacingButtons/>
    </div>
    <div class="actions">
      if session.game.is_by_ear and speaker.is_muted {
        <p id="muted" role="status">
          <Icon name={icons.volume_x}/>"The sound is muted. Unmute to listen."
        </p>
      }
      <button class="primary drive"><Icon name={icons.truck}/>"Drive over the grid"</button>
      <GuessButton
        type="button"
        disabled={session.guess is none}
        on.click={driving.test_drive(session.chosen)}
      >
        "Test-drive my guess"
      </GuessButton>
      <button
        type="button"
        disabled={session.game.is_lifted or driving.present is not none}
        on.click={give_hint()}
      >
        <Icon name={icons.lightbulb}/>
        "Hint"
      </button>
    </div>
  </form>
}

view SpeedSlider() {
  <label class="setting">
    <span>"Speed " <b id="speed">{words.speed(session.chosen.speed)}</b></span>
    <input
      type="range"
      aria-label="Speed"
      aria-valuetext={words.speed(session.chosen.speed)}
      min={lowest_speed}
      max={session.road.top_speed}
      step={speed_step}
      value={session.chosen.speed}
      on.input={session.set_speed(value)}
    />
  </label>
}

view SpacingButtons() {
  <div class="setting">
    <span>"Bar spacing " <b id="spacing">"{session.chosen.spacing.centimeters} cm"</b></span>
    <div class="segmented" role="group" aria-label="Bar spacing">
      for spacing in Spacing.all {
        <button
          type="button"
          aria-pressed={spacing == session.chosen.spacing}
          on.click={session.set_spacing(spacing)}
        >
          <span class="bars" style.background-size="{spacing.centimeters * 2 / 5}px"></span>
          {spacing.label}
        </button>
      }
    </div>
  </div>
}
