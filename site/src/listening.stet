// The switch that leaves the counting to the player.
import icons { Icon }
import widgets/dialog
import ./session

// Once there's a crossing, turning it off shows what was heard, so there's no way back.
action set_by_ear(is_on: Bool) {
  skip if running

  before = session.game
  if not is_on and not before.heard.is_empty() {
    is_sure = await dialog.confirm(
      "Stop playing by ear?",
      detail: "The page will show its traces and counts in place of yours. This game can't go back to By ear, or win Good Ear.",
      accept: "Turn it off",
      decline: "Keep listening",
      is_destructive: true,
    )
    if not is_sure or session.game != before { return }
  }

  session.set_by_ear(is_on)
}

fn switch_note() -> Str {
  if session.game.is_lifted { return "Set for this crate" }
  if session.game.is_switch_locked() { return "Off until the next crate" }
  "You do the counting"
}

pub view Listening() {
  <section class="panel listening" aria-label="Listening">
    <label class="by-ear">
      <input
        type="checkbox"
        role="switch"
        aria-label="By ear"
        aria-describedby="by-ear-note"
        checked={session.game.is_by_ear}
        disabled={session.game.is_switch_locked()}
        on.change={set_by_ear(checked)}
      />
      <b><Icon name={icons.ear}/>"By ear"</b>
      <small id="by-ear-note">{switch_note()}</small>
    </label>
  </section>
}
