// The player's own crate, which they fill to match the one under the cloth.
import browser
import icons { Icon }
import extra/sortable
import ./advice
import ./level_picker { LevelPicker, name_of }
import ./lifting
import ./session
import ./sharing

live shelf = sortable.board(
  [session.game.bottles],
  bottle => bottle.id,
  bottle => name_of(bottle),
  flow: :across,
  on.move: _ = session.move_bottle(value.from.index, value.to.index),
)

// A click anywhere else sends a held bottle back, before a button's own handler hears of it. So
// this hears the click first, and a button that's marked data-uses-guess gets the order that's on
// screen.
fn keep_shown_order(click: Event) {
  move = copy (@shelf.planned else return)
  if click.target?.as<Element>()?.closest("[data-uses-guess]") is none { return }
  if move.from == move.to or session.move_bottle(move.from.index, move.to.index) {
    // Pressing its grip has a screen reader say that it was dropped, and not that it went back.
    Window.click_match(".shelf .lifted button", 0)
  } else {
    // This tab has just caught up with another, whose guess the player hasn't seen.
    click.stop_propagation()
  }
}

pub view Guess() {
  <section
    class="panel guess"
    aria-label="Your guess"
    on.mount={window.on_click(click => keep_shown_order(click), capture: true)}
  >
    <header class="panel-head">
      <h2>"Your guess"</h2>
      <button
        class.primary={session.guess is not none}
        disabled={session.guess is none}
        data-uses-guess
        on.click={lifting.lift_cloth()}
      >
        "Lift the cloth"
      </button>
    </header>
    <sortable.Column class="shelf" board={@shelf} index={0} label="Bottles" by_handle_only>
      view row(bottle) { <LevelPicker bottle={bottle}/> }
    </sortable.Column>
    // The bottles stand between this button and Lift the cloth, which can't be undone.
    <footer>
      <p id="advice" role="status">{advice.text()}</p>
      <button class="small" data-uses-guess on.click={sharing.pack_for_friend()}>
        <Icon name={icons.gift}/>
        "Pack for a friend"
      </button>
    </footer>
  </section>
}
