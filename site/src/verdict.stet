// What the player is told once the cloth is off.
import icons { Icon }
import ./bottle { Bottle }
import ./deduction
import ./driving
import ./game { Verdict }
import ./road { Road }
import ./session
import ./shaking { Level }
import ./words

pub view VerdictPanel(verdict: Verdict, guess: List<Level>) {
  <section id="verdict" class="panel" tabindex="-1" aria-label="Result">
    <header class="panel-head">
      <h2>
        if verdict.is_right { "That's the crate!" } else { "Not this time" }
      </h2>
      if verdict.is_right and guess != session.crate {
        <p>"You had it from the other side of the truck."</p>
      }
    </header>
    <div class="outcome">
      <div class="rows">
        <Row name="Under the cloth" levels={session.crate}/>
        <Row name="Your guess" levels={guess}/>
      </div>
      if verdict.is_right { <Stars verdict={verdict}/> } else { <Giveaway guess={guess}/> }
    </div>
    if session.game.is_by_ear { <EarReport has_good_ear={verdict.has_good_ear}/> }
    <WhatNext is_right={verdict.is_right}/>
  </section>
}

view Row(name: Str, levels: List<Level>) {
  <figure>
    <figcaption>{name}</figcaption>
    <div class="bottles" style.--slots={levels.size}>
      for slot, level in levels key slot {
        <div>
          <svg viewBox="0 0 40 124" aria-hidden="true">
            <Bottle road={session.road} level={level}/>
          </svg>
          {level}
        </div>
      }
    </div>
  </figure>
}

view Stars(verdict: Verdict) {
  <ul class="stars">
    <Star is_won={verdict.is_right} name="Right" meaning="Every level in its place"/>
    <Star is_won={verdict.is_certain} name="Certain" meaning="Nothing else fit the traces"/>
    <Star
      is_won={verdict.is_thrifty}
      name="Thrifty"
      meaning="Certain in {session.road.par} crossings or fewer, with no hint"
    />
  </ul>
}

view Star(is_won: Bool, name: Str, meaning: Str) {
  <li class.won={is_won}>
    <span class="star" role="img" aria-label={if is_won { "Won" } else { "Missed" }}>
      <Icon name={icons.star}/>
    </span>
    <div><b>{name}</b><small>{meaning}</small></div>
  </li>
}

view EarReport(has_good_ear: Bool) {
  counts = session.game.written_counts()

  if counts.is_empty() { return }

  right = counts.count(count => count.is_right_for(session.crate))

  <div class="ear-report">
    <p id="counts-right">"{right} of {counts.size.with_noun("count", "counts")} right"</p>
    if has_good_ear { <p class="good-ear"><Icon name={icons.ear}/>"Good Ear"</p> }
  </div>
}

// A fair crate always has a crossing that would have ruled the guess out.
view Giveaway(guess: List<Level>) {
  crossing = deduction.giveaway(session.road, session.crate, guess) else return

  <div class="giveaway">
    <p>"Shaking {words.levels(session.road.shaken_by(crossing))} tells the two apart."</p>
    <button
      class="small"
      on.click={
        session.choose(crossing)
        driving.cross(crossing)
      }
    >
      <Icon name={icons.play}/>
      "Hear the crate"
    </button>
  </div>
}

view WhatNext(is_right: Bool) {
  live next_road = if is_right { Road.all.get(Int(session.road) + 1) } else { none }

  <div class="row">
    if @next_road is some(road) {
      <button class="primary" on.click={session.move_on_to(road)}>
        "On to {road.title}"<Icon name={icons.arrow_right}/>
      </button>
    }
    <button class.primary={@next_road is none} on.click={session.take_new_crate()}>
      "Another crate"
    </button>
  </div>
}
