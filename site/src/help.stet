// The rules, with a worked example that's drawn by the game's own code.
import widgets/dialog
import ./bottle { Bottle }
import ./crate { listen }
import ./score { compose }
import ./shaking { Crossing, Level }
import ./trace { Trace }

// This shakes levels 1 and 2.
const example = Crossing { speed: 90, spacing: :close }

pub view Help(on.close) {
  <dialog.Dialog class="help" aria-label="How to play" on.close={on.close()}>
    <h2 tabindex="-1" autofocus>"How to play"</h2>
    <p>
      <b>"Each level rattles most at its own rate. "</b>
      "Drive faster, or over closer bars, and the bumps come quicker. Wider bars jolt harder, so they shake more levels at once. The dial shows which."
    </p>
    <p>
      <b>"Every shaken bottle sounds its note once, "</b>
      "from the lowest level up, wherever it stands. That tells you what's in the crate."
    </p>
    <p>
      <b>"Then each pair of shaking neighbors clinks. "</b>
      "That tells you the order. Here levels 1 and 2 are shaken in two crates:"
    </p>
    <Example bottles={[1, 2, 3]} caption="The 1 and the 2 touch, so they clink."/>
    <Example bottles={[1, 3, 2]} caption="The 3 stands still between them."/>
    <p>
      <b>"You get one guess, "</b>
      "and a mirror image counts. Drag a bottle by its grip to move it. Every crate can be worked out. Replays and test drives are free, and there's a star for being certain within par."
    </p>
    <p>
      <b>"To learn the sounds, "</b>
      "press the keys under the controls. There's one for each level and one for the clink. They're free, and change nothing."
    </p>
    <p>
      <b>"To set a friend a crate of your own, "</b>
      "fill in every bottle of your guess and press Pack for a friend. It copies a link that puts those bottles under their cloth, as long as they can be worked out. It's free, and your own game stays as it is."
    </p>
    <ByEar/>
    <button class="primary" on.click={on.close()}>"Got it"</button>
  </dialog.Dialog>
}

view ByEar() {
  <h3>"Playing by ear"</h3>
  <p>
    <b>"Turn on By ear before your first crossing, "</b>
    "and only the sound tells you anything, so don't mute it. Test drives are still drawn. After a crossing the switch can only go off, and that's for good. A new game keeps the setting, and so does a link."
  </p>
  <p>
    <b>"Write the counts in the ledger: "</b>
    "the bottles at each level, which every row shares, and each crossing's clinks. Pick a number or type it. Pick \"?\" or press Delete to clear it. Changes are free until the cloth comes off."
  </p>
  <p>
    <b>"The page goes by what you write, right or wrong, "</b>
    "when it counts arrangements, checks your guess or gives a hint. A blank rules nothing out. If no arrangement fits, listen again. A hint is free if it only asks for a blank, or says that no crossing can help."
  </p>
  <p>
    <b>"Lifting the cloth marks your counts. "</b>
    "The stars go by what the crate really did. Be Certain, by ear to the end and with every count right, and that road keeps the Good Ear badge."
  </p>
}

view Example(bottles: List<Level>, caption: Str) {
  <figure class="panel">
    <svg
      viewBox="0 0 124 144"
      role="img"
      aria-label="Levels {bottles[0]}, {bottles[1]} and {bottles[2]}"
    >
      for slot, level in bottles key slot {
        <g transform="translate({slot * 42})">
          <Bottle road={:dairy} level={level}/>
          <text x="20" y="143">{level}</text>
        </g>
      }
    </svg>
    <Trace
      road={:dairy}
      crossing={example}
      strikes={compose(:dairy, example, listen(bottles, example))}
      until={none}
    />
    <figcaption>{caption}</figcaption>
  </figure>
}
