// The player's own crate, which they fill to match the one under the cloth.
import browser
import icons { Icon }
import extra/sortable
import ./bottle { Bottle }
import ./driving
import ./fit { fit_of }
import ./game { GuessBottle }
import ./known
import ./questions
import ./session
import ./shaking { Level }
import ./sharing
import ./speaker
import ./synth
import ./words

// The numbers of the crossings that rule the guess out.
live misfits = misfit_numbers()

fn misfit_numbers() -> List<Text> {
  guess = session.guess else return []
  var numbers = List<Text>()
  for index, crossing in session.game.heard {
    if known.crossings.has(crossing) and fit_of(guess, known.counts, crossing).is_misfit() {
      numbers.push("{index + 1}")
    }
  }

  numbers
}

fn advice() -> Text {
  empty = session.game.bottles.count(bottle => bottle.level is none)
  if empty == session.road.slots {
    return "Pick a level on each bottle. Either way around will do."
  }

  if empty > 0 {
    return "{empty.with_noun("bottle is", "bottles are")} still empty."
  }

  if known.crossings.is_empty() { return "There's no trace to check it against yet." }
  if @misfits.is_empty() {
    blanks = known.counts.count(count => count.number is none)
    if blanks > 0 {
      return "Nothing rules it out, but {blanks.with_noun("count is", "counts are")} blank."
    }

    return "It fits every {if session.is_counting { "count" } else { "trace" }} so far."
  }

  "It doesn't fit {words.crossings(@misfits)}."
}

// There's only one guess, so the player is warned if their own ledger has ruled it out.
action lift_cloth() {
  skip if running

  // A crossing that's still being heard counts in the verdict, so it has to count in the warning.
  driving.stop()
  if not @misfits.is_empty() {
    is_sure = await questions.ask(
      "Lift the cloth anyway?",
      detail: "You get one guess. {advice()}",
      accept: "Lift it",
      decline: "Keep thinking",
    )
    if not is_sure { return }
  }

  if not session.lift_cloth() { return }
  speaker.play(synth.melody(session.crate), delay: 0.3)
  Window.focus("verdict")
}

live shelf = sortable.board(
  [session.game.bottles],
  bottle => bottle.id,
  bottle => name_of(bottle),
  flow: :across,
  on.move: _ = session.move_bottle(value.from.index, value.to.index),
)

// A click anywhere else sends a held bottle back, before a button's own handler hears of it. So
// this hears the click first, and a button that's marked data-uses-guess gets the order that's on
// screen.
fn keep_shown_order(click: Event) {
  move = copy (@shelf.planned else return)
  if click.target?.as<Element>()?.closest("[data-uses-guess]") is none { return }
  if move.from == move.to or session.move_bottle(move.from.index, move.to.index) {
    // Pressing its grip has a screen reader say that it was dropped, and not that it went back.
    Window.click_match(".shelf .lifted button", 0)
  } else {
    // This tab has just caught up with another, whose guess the player hasn't seen.
    click.stop_propagation()
  }
}

pub view Guess() {
  <section
    class="panel guess"
    aria-label="Your guess"
    on.mount={window.on_click(click => keep_shown_order(click), capture: true)}
  >
    <header class="panel-head">
      <h2>"Your guess"</h2>
      <button
        class.primary={session.guess is not none}
        disabled={session.guess is none}
        data-uses-guess
        on.click={lift_cloth()}
      >
        "Lift the cloth"
      </button>
    </header>
    <sortable.Column class="shelf" board={@shelf} index={0} label="Bottles" by_handle_only>
      view row(bottle) { <LevelPicker bottle={bottle}/> }
    </sortable.Column>
    // The bottles stand between this button and Lift the cloth, which can't be undone.
    <footer>
      <p id="advice" role="status">{advice()}</p>
      <button class="small" data-uses-guess on.click={sharing.pack_for_friend()}>
        <Icon name={icons.gift}/>
        "Pack for a friend"
      </button>
    </footer>
  </section>
}

// Bottles are named by where they stand now.
fn name_of(bottle: GuessBottle) -> Text {
  slot = session.game.bottles.find_where(other => other.id == bottle.id) else 0
  "Bottle {slot + 1}"
}

fn fill(bottle: GuessBottle, level: Level) {
  session.fill(bottle.id, level)
  speaker.play(synth.melody([level]))
}

// The marks on the bottle's side are radio buttons. They're listed from the top, as they're drawn,
// since the up arrow goes to the one before.
view LevelPicker(bottle: GuessBottle) {
  <div class="picker">
    <svg viewBox="0 0 40 124" preserveAspectRatio="none" aria-hidden="true">
      <Bottle road={session.road} level={bottle.level}/>
    </svg>
    <div class="marks" role="radiogroup" aria-label={name_of(bottle)}>
      for level in session.road.all_levels().reversed() {
        <label class="mark level-{level}" class.under={level <= (bottle.level else 0)}>
          <input
            type="radio"
            name="bottle-{bottle.id}"
            aria-label="{name_of(bottle)}, level {level}"
            checked={bottle.level == level}
            on.change={fill(bottle, level)}
          />
          <span aria-hidden="true">{level}</span>
        </label>
      }
    </div>
  </div>
}
