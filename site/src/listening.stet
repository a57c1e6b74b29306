// The switch that leaves the counting to the player, and the keys that teach the sounds.
import icons { Icon }
import ./questions
import ./score { Strike, Voice }
import ./session
import ./speaker

// Once there's a crossing, turning it off shows what was heard, so there's no way back.
action set_by_ear(is_on: Bool) {
  skip if running

  if not is_on and not session.game.heard.is_empty() {
    is_sure = await questions.ask(
      "Stop playing by ear?",
      detail: "The page will show its traces and counts in place of yours. This game can't go back to By ear, or win Good Ear.",
      accept: "Turn it off",
      decline: "Keep listening",
      is_destructive: true,
    )
    if not is_sure { return }
  }

  session.set_by_ear(is_on)
}

pub view Listening() {
  <section class="panel listening" aria-label="Listening">
    <label class="by-ear">
      <input
        type="checkbox"
        role="switch"
        aria-label="By ear"
        aria-describedby="by-ear-note"
        checked={session.game.is_by_ear}
        disabled={session.game.is_switch_locked()}
        on.change={set_by_ear(checked)}
      />
      <span>
        <b>"By ear"<Icon name={icons.ear}/></b>
        <small id="by-ear-note">
          if session.game.is_switch_locked() {
            "Locked for this crate"
          } else {
            "You do the counting"
          }
        </small>
      </span>
    </label>
    <Keys/>
  </section>
}

fn sound(voice: Voice) { speaker.play([Strike { at: 0.0, voice, force: 1.0 }]) }

view Keys() {
  <div class="keys" role="group" aria-label="Learn the sounds">
    <span class="caption" aria-hidden="true">"Hear"</span>
    for level in session.road.all_levels() {
      <button class="level-{level}" aria-label="Hear level {level}" on.click={sound(:start(level))}>
        {level}
      </button>
    }
    <button class="clink" aria-label="Hear the clink" on.click={sound(:clink)}>"Clink"</button>
  </div>
}
