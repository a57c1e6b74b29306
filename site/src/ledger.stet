// A row for each crossing, so that they can all be compared at a glance.
import fields
import icons { Icon }
import extra/data_table
import ./count_field { CountField }
import ./counts { Count, Subject }
import ./crate { listen }
import ./driving
import ./fit { fit_of }
import ./known
import ./session
import ./shaking { Crossing, Level }
import ./words

data Entry { number: Int, settings: Text }

Entry is fields.Fields

live entries = List.filled_by(session.game.heard.size, index => Entry {
  number: index + 1,
  settings: words.settings(session.game.heard[index]),
})

// A level's column has that level's number as its field.
live columns = [
  data_table.column("number", "No.", sortable: false),
  data_table.column("settings", "Crossing", sortable: false),
].list()
  + session.road.all_levels()
    .map(level => data_table.column("{level}", "L{level}", has_data: false))
  + [
    data_table.column("clinks", "Clinks", has_data: false),
    data_table.column("fit", "Your guess", has_data: false),
  ]

// No road offers more crossings than this, so the table needs no way to turn its pages.
const one_page = data_table.Query { page_size: 50 }

pub view Ledger() {
  live table =
    data_table.table(@entries.reversed(), entry => "{entry.number}", @columns, query: one_page)

  <data_table.Table class="ledger" table={@table} label="Crossings" cards={false}>
    view cell(entry, field) { <Cell entry={entry} field={field}/> }
  </data_table.Table>
  if session.is_counting {
    <p class="legend">"Write how many bottles you hear at each level, and how many clinks."</p>
  } else if session.game.is_by_ear {
    <p class="legend">"What you wrote is under each true count."</p>
  }
}

view Cell(entry: Entry, field: Str) {
  crossing = session.game.heard.get(entry.number - 1) else return
  is_told = known.crossings.has(crossing)

  match field {
    "number" => <Replay number={entry.number} crossing={crossing}/>
    "settings" => "{entry.settings}"
    "clinks" => <Clinks number={entry.number} crossing={crossing} is_told={is_told}/>
    "fit" => if is_told { <GuessFit crossing={crossing}/> }
    else => {
      level = Level.of(field.to_int() else 0) else panic("every other column is a level's")
      <Rattles number={entry.number} crossing={crossing} level={level} is_told={is_told}/>
    }
  }
}

view Replay(number: Int, crossing: Crossing) {
  <button
    class="ghost small replay"
    aria-label="Replay crossing {number}"
    on.click={driving.cross(crossing)}
  >
    <Icon name={icons.play}/>
    {number}
  </button>
}

// A level that the crossing didn't shake gets no count, which isn't the same as a count of zero.
view Rattles(number: Int, crossing: Crossing, level: Level, is_told: Bool) {
  if not crossing.shakes(level) {
    <span class="still" role="img" aria-label="not shaken">"·"</span>
  } else if session.is_counting {
    <div class="level-{level}">
      <CountField subject={:bottles(level)} label="Level {level} bottles, crossing {number}"/>
    </div>
  } else {
    count = listen(session.crate, crossing).rattles_at(level)
    <span class="count level-{level}" class.some={is_told and count > 0}>
      if is_told { "×{count}" } else { "…" }
    </span>
    <Marked subject={:bottles(level)}/>
  }
}

view Clinks(number: Int, crossing: Crossing, is_told: Bool) {
  if session.is_counting {
    <CountField subject={:clinks(crossing)} label="Clinks, crossing {number}"/>
  } else {
    <b>
      if is_told { "{listen(session.crate, crossing).clinks}" } else { "…" }
    </b>
    <Marked subject={:clinks(crossing)}/>
  }
}

// Once the cloth is off, what the player wrote goes under the true count.
view Marked(subject: Subject) {
  if not session.game.is_by_ear { return }

  count = Count { subject, number: session.game.written.get(subject) }
  is_right = count.is_right_for(session.crate)
  wrote = count.number.map(number => "{number}")

  <span
    class="marked"
    class.wrong={not is_right}
    role="img"
    aria-label="You wrote {wrote else "nothing"}: {if is_right { "right" } else { "wrong" }}"
  >
    {wrote else "?"}
    <Icon name={if is_right { icons.check } else { icons.x }}/>
  </span>
}

view GuessFit(crossing: Crossing) {
  guess = session.guess else return
  fit = fit_of(guess, known.counts, crossing)

  <span class="fit" class.misfit={fit.is_misfit()} class.undecided={fit == :undecided}>
    if fit != :undecided {
      <Icon name={if fit == :fits { icons.check } else { icons.x }}/>
    }
    match fit {
      :fits => "fits"
      :undecided => "can't tell"
      :wrong_bottles => "bottles"
      :wrong_clinks(count) => "{count.with_noun("clink", "clinks")}"
    }
  </span>
}
