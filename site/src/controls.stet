// Where the player sets up the next crossing.
import icons { Icon }
import ./dial { Dial }
import ./driving
import ./road { lowest_speed, speed_step }
import ./session
import ./shaking { Spacing }
import ./words

live forecast = forecast_text()

fn forecast_text() -> Text {
  shaken = session.road.shaken_by(session.chosen)
  effect = if shaken.is_empty() {
    "is too fast to shake anything"
  } else {
    "shakes {words.levels(shaken)}"
  }

  "{words.rate(session.chosen)} {effect}"
}

pub view Controls() {
  <form class="panel" aria-label="Next crossing" on.submit={driving.cross(session.chosen)}>
    <header class="panel-head">
      <h2>"Next crossing"</h2>
      <p id="forecast" aria-live="polite">{@forecast}</p>
    </header>
    <Dial road={session.road} crossing={session.chosen}/>
    <div class="settings">
      <SpeedSlider/>
      <SpacingButtons/>
    </div>
    <div class="actions">
      <button class="primary drive"><Icon name={icons.truck}/>"Drive over the grid"</button>
      <button
        type="button"
        disabled={session.guess is none}
        on.click={driving.test_drive(session.chosen)}
      >
        "Test-drive my guess"
      </button>
    </div>
  </form>
}

view SpeedSlider() {
  <label class="setting">
    <span>"Speed " <b id="speed">{words.speed(session.chosen.speed)}</b></span>
    <input
      type="range"
      aria-label="Speed"
      aria-valuetext={words.speed(session.chosen.speed)}
      min={lowest_speed}
      max={session.road.top_speed}
      step={speed_step}
      value={session.chosen.speed}
      on.input={session.set_speed(value)}
    />
  </label>
}

view SpacingButtons() {
  <div class="setting">
    <span>"Bar spacing " <b id="spacing">"{session.chosen.spacing.centimeters} cm"</b></span>
    <div class="segmented" role="group" aria-label="Bar spacing">
      for spacing in Spacing.all {
        <button
          type="button"
          aria-pressed={spacing == session.chosen.spacing}
          on.click={session.set_spacing(spacing)}
        >
          <span class="bars" style.background-size="{spacing.centimeters * 2 / 5}px"></span>
          {spacing.label}
        </button>
      }
    </div>
  </div>
}
