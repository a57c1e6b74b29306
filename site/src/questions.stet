// Asks the player before a move that can't be taken back.
import widgets/dialog
import ./session

// Whether the player says yes, and the game is still the one that they were asked about. Another
// tab can make a move or swap the crate while the question is open, and the yes mustn't then be
// spent on a game that the player hasn't seen. A claim in app.stet has every question come here.
pub fn ask(
  question: Str,
  detail: Str,
  accept: Str,
  decline: Str? = none,
  is_destructive: Bool = false,
) -> Bool {
  asked_about = session.game
  is_sure = await dialog.confirm(
    question,
    detail: detail,
    accept: accept,
    decline: decline,
    is_destructive: is_destructive,
  )
  is_sure and session.game == asked_about
}

// Asks only if the player has started on the present crate and not finished.
pub fn may_abandon(question: Str) -> Bool {
  if not session.game.is_under_way() { return true }
  await ask(
    question,
    detail: "Your traces and your guess on {session.road.title} will be lost.",
    accept: "Swap crates",
    is_destructive: true,
  )
}
