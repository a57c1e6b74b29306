// The player's own crate, which they fill to match the one under the cloth.
import icons { Icon }
import ./advice
import ./lifting
import ./session
import ./sharing
import ./shelf { GuessButton, Shelf }

pub view Guess() {
  <section class="panel guess" aria-label="Your guess">
    <header class="panel-head">
      <h2>"Your guess"</h2>
      <GuessButton
        class.primary={session.guess is not none}
        disabled={session.guess is none}
        on.click={lifting.lift_cloth()}
      >
        "Lift the cloth"
      </GuessButton>
    </header>
    <Shelf/>
    // The bottles stand between this button and Lift the cloth, which can't be undone.
    <footer>
      <p id="advice" role="status">{advice.text()}</p>
      <GuessButton class="small" on.click={sharing.pack_for_friend()}>
        <Icon name={icons.gift}/>
        "Pack for a friend"
      </GuessButton>
    </footer>
  </section>
}
