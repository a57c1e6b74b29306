// The row of bottles in the player's guess, which they can put in order.
//
// A bottle that's been picked up by its grip is held: it's drawn in its new place, but the game
// doesn't hear of the move until it's put down. A click anywhere else sends it back, and does so
// before the clicked button's own handler runs. So a button that acts on the guess has to be a
// GuessButton, or it would get the old order, and not the one on screen.
import browser
import extra/sortable
import ./level_picker { LevelPicker, name_of }
import ./session

live board = sortable.board(
  [session.game.bottles],
  bottle => bottle.id,
  bottle => name_of(bottle),
  flow: :across,
  on.move: _ = session.move_bottle(value.from.index, value.to.index),
)

pub view Shelf() {
  <sortable.Column
    class="shelf"
    board={@board}
    index={0}
    label="Bottles"
    by_handle_only
    on.mount={window.on_click(click => put_down_held_bottle(click), capture: true)}
  >
    view row(bottle) { <LevelPicker bottle={bottle}/> }
  </sortable.Column>
}

// A button that puts a held bottle down where it's shown, before its own handler runs.
pub view GuessButton(children: view(), ...button) {<button data-uses-guess ...>children()</button>}

// This hears each click before the list does, and knows a GuessButton by its data-uses-guess.
fn put_down_held_bottle(click: Event) {
  move = copy (@board.planned else return)
  if click.target?.as<Element>()?.closest("[data-uses-guess]") is none { return }
  if move.from == move.to or session.move_bottle(move.from.index, move.to.index) {
    // Pressing its grip has a screen reader say that it was dropped, and not that it went back.
    Window.click_match(".shelf .lifted button", 0)
  } else {
    // This tab has just caught up with another, whose guess the player hasn't seen.
    click.stop_propagation()
  }
}
