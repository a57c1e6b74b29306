// The traces of the crossings so far, with the newest first.
import icons { Icon }
import ./crate { listen }
import ./deduction
import ./driving
import ./score { compose }
import ./session
import ./shaking { Crossing }
import ./trace { Trace }
import ./words

live possible = deduction.count_possible(session.road, session.crate, driving.finished)
live heard = session.game.heard

pub view Logbook() {
  <section class="panel logbook" aria-label="Traces">
    <header class="panel-head">
      <h2>"Traces"</h2>
      <p id="tally" role="status">
        "{@heard.size.with_noun("crossing", "crossings")}, par {session.road.par} · "
        <b class.settled={@possible == 1}>
          if @possible == 1 {
            "only one arrangement fits"
          } else {
            "{@possible.with_commas()} arrangements fit"
          }
        </b>
      </p>
    </header>
    if @heard.is_empty() { <Instructions/> }
    <div class="cards">
      for index, crossing in reverse @heard key index {
        <Entry number={index + 1} crossing={crossing}/>
      }
    </div>
  </section>
}

view Instructions() {
  <div class="instructions">
    <p>
      "Under the cloth is a row of {session.road.slots} bottles, each filled to a level from 1 to {session.road.levels}. Levels can repeat."
    </p>
    <ol>
      <li><b>"Drive over the grid."</b>" Each level rattles most at its own rate."</li>
      <li><b>"Count the clinks."</b>" Neighbors clink only if both are shaking."</li>
      <li><b>"Fill in your guess,"</b>" and lift the cloth."</li>
    </ol>
  </div>
}

view Entry(number: Int, crossing: Crossing) {
  live strikes = compose(session.road, crossing, listen(session.crate, crossing))
  live is_playing = driving.present?.crossing == crossing

  <article class="entry" class.playing={@is_playing} aria-label="Crossing {number}">
    <header>
      <h3>"No. {number}"</h3>
      <span class="settings">
        "{words.speed(crossing.speed)}, {crossing.spacing.centimeters} cm"
      </span>
      <button
        class="ghost icon small"
        aria-label="Replay crossing {number}"
        on.click={driving.cross(crossing)}
      >
        <Icon name={icons.play}/>
      </button>
    </header>
    <Trace
      road={session.road}
      crossing={crossing}
      strikes={@strikes}
      until={if @is_playing { driving.time } else { none }}
    />
  </article>
}
