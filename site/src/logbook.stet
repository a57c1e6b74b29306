// The trace of the latest run, and what every crossing so far has told.
import ./deduction
import ./driving { Run }
import ./known
import ./ledger { Ledger }
import ./session
import ./trace { Trace }
import ./words

live possible = deduction.count_possible(session.road, known.counts)
live heard = session.game.heard

live shown = if driving.latest is none {
  @heard.last().map(it => driving.plan_run(:replay, it, session.crate))
} else {
  driving.latest
}

pub view Logbook() {
  <section class="panel logbook" aria-label="Traces">
    <header class="panel-head">
      <h2>"Traces"</h2>
      <p id="tally" role="status">
        "{@heard.size.with_noun("crossing", "crossings")}, par {session.road.par} · "
        <b class.settled={@possible == 1} class.impossible={@possible == 0}>
          if @possible == 0 {
            "no arrangement fits your counts. Try listening again."
          } else if @possible == 1 {
            "only one arrangement fits"
          } else {
            "{@possible.with_commas()} arrangements fit"
          }
        </b>
      </p>
    </header>
    if @shown is some(run) { <RunTrace run={run}/> } else { <Instructions/> }
    if not @heard.is_empty() { <Ledger/> }
  </section>
}

view Instructions() {
  <div class="instructions">
    <p>
      "Under the cloth is a row of {session.road.slots} bottles, each filled to a level from 1 to {session.road.levels}. Levels can repeat."
    </p>
    <ol>
      <li><b>"Drive over the grid."</b>" Each level rattles most at its own rate."</li>
      <li><b>"Count the clinks."</b>" Neighbors clink only if both are shaking."</li>
      <li><b>"Fill in your guess,"</b>" and lift the cloth."</li>
    </ol>
  </div>
}

fn title_of(run: Run) -> Text {
  if run.errand == :test_drive {
    return "Test drive of {run.bottles.map(level => "{level}").join(" ")}"
  }

  index = @heard.find(run.crossing) else return "With the cloth off"
  "Crossing {index + 1}"
}

view RunTrace(run: Run) {
  live title = title_of(run)
  live strikes = if driving.may_draw(run) { run.strikes } else { none }

  <article class="run" class.test={run.errand == :test_drive} aria-label={@title}>
    <header>
      <h3>{@title}</h3>
      <span class="settings">"{words.settings(run.crossing)}, {words.rate(run.crossing)}"</span>
    </header>
    <Trace
      road={session.road}
      crossing={run.crossing}
      strikes={@strikes}
      until={if driving.present is none { none } else { driving.time }}
    />
  </article>
}
