// Lifting the cloth, and the warning that may come first.
import ./advice
import ./driving
import ./questions
import ./session
import ./speaker
import ./synth

// There's only one guess, so the player is warned if their own ledger has ruled it out.
pub action lift_cloth() {
  skip if running

  // A crossing that's still being heard counts in the verdict, so it has to count in the warning.
  driving.stop()
  if advice.is_ruled_out {
    is_sure = await questions.ask(
      "Lift the cloth anyway?",
      detail: "You get one guess. {advice.text()}",
      accept: "Lift it",
      decline: "Keep thinking",
    )
    if not is_sure { return }
  }

  if not session.lift_cloth() { return }
  speaker.play(synth.melody(session.crate), delay: 0.3)
  Window.focus("verdict")
}
