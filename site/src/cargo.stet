// The crate on the truck, with its cloth and the sounds that rise from it. The origin is the middle
// of its base.
import ./bottle { Bottle }
import ./cues { Cue, counted, place_cues }
import ./driving { Run }
import ./road { Road }
import ./shaking { Level }

const slot_width = 44.0
const note_seconds = 1.0

fn x_of(place: F64, road: Road) -> F64 { slot_width * (place - F64(road.slots - 1) / 2.0) }

// `bottles` is none while the cloth is on, so nothing that's drawn then can give the crate away.
pub view Cargo(road: Road, bottles: List<Level>?, run: Run?, time: F64, judder: F64) {
  live half = slot_width * F64(road.slots) / 2.0 + 8.0
  live cues = cues_of(run, bottles, road)

  <rect class="back" x={-@half} y="-88" width={2.0 * @half} height="88" rx="3"/>
  <path class="slats" d="M {-@half} -64 H {@half} M {-@half} -40 H {@half}"/>
  if bottles is some(levels) {
    for slot, level in levels key slot {
      is_shaking = @cues.any(cue => cue.place == F64(slot) and cue.strike.at <= time)
      lean = if slot % 2 == 0 { judder } else { -judder }
      <Slot road={road} slot={slot} level={level} lean={if is_shaking { lean } else { none }}/>
    }
  }
  <path class="frame" d="M {2.0 - @half} -90 V 0 M {@half - 2.0} -90 V 0"/>
  if run?.errand != :test_drive {
    <Cloth road={road} is_lifted={bottles is not none} judder={judder}/>
  }
  for index, cue in @cues key index {
    age = (time - cue.strike.at) / note_seconds
    if 0.0 <= age < 1.0 { <Note cue={cue} x={x_of(cue.place, road)} age={age}/> }
  }
}

// Under the cloth, every sound rises from the middle.
fn cues_of(run: Run?, bottles: List<Level>?, road: Road) -> List<Cue> {
  present = run else return []
  if bottles is some(levels) { return place_cues(present.strikes, levels, present.crossing) }
  counted(present.strikes).map(strike => Cue { strike, place: F64(road.slots - 1) / 2.0 })
}

// `lean` is from -1 to 1, or none if the bottle is still.
view Slot(road: Road, slot: Int, level: Level, lean: F64?) {
  <g
    class="slot"
    class.shaking={lean is not none}
    transform="translate({x_of(F64(slot), road)} -18)"
  >
    <g class="rocking" transform="rotate({3.0 * (lean else 0.0)})">
      <g transform="translate(-20 -122)"><Bottle road={road} level={level}/></g>
    </g>
    <rect class="board" x={-slot_width / 2.0 - 5.0} width={slot_width + 10.0} height="18"/>
    <text y="14">{level}</text>
  </g>
}

view Cloth(road: Road, is_lifted: Bool, judder: F64) {
  live outline = cloth_outline(road)

  <pattern id="gingham" width="22" height="22" patternUnits="userSpaceOnUse">
    <rect width="22" height="22" fill="#fff6e6"/>
    <rect class="check" width="11" height="22"/>
    <rect class="check" width="22" height="11"/>
  </pattern>
  <g class="cloth" class.lifted={is_lifted}>
    <g class="rocking" transform="skewX({0.8 * judder})">
      <path class="fabric" d={@outline} fill="url(#gingham)"/>
      for slot in 1..road.slots {
        <path class="fold" d="M {x_of(F64(slot) - 0.5, road)} -134 q -5 60 2 {112 + slot % 2 * 8}"/>
      }
      <g class="tag" transform="translate(0 -70) rotate({-7.0 + 5.0 * judder})">
        <path d="M -19 -16 l 9 -12 h 20 l 9 12 v 42 h -38 z"/>
        <circle cy="-20" r="2.5"/>
        <text y="17">"?"</text>
      </g>
    </g>
  </g>
}

// The cloth rises over each bottle's neck, and has a wavy hem.
fn cloth_outline(road: Road) -> Text {
  half = slot_width * F64(road.slots) / 2.0
  necks = " q {slot_width / 2.0} -20 {slot_width} 0".repeat(road.slots)
  wave = (2.0 * half + 28.0) / F64(road.slots)
  hem = " q {-wave / 2.0} 12 {-wave} 0".repeat(road.slots)
  "M {-half - 14.0} -9 Q {-half - 16.0} -100 {-half} -136{necks} Q {half + 16.0} -100 {half + 14.0} -9{hem} z"
}

// A note or a clink floats up and is left behind, as `age` goes from 0 to 1.
view Note(cue: Cue, x: F64, age: F64) {
  <g
    class="note"
    opacity={min(1.0, 3.0 - 3.0 * age)}
    transform="translate({x - 120.0 * age * age} {-150.0 - 75.0 * age.sqrt()})"
  >
    if cue.strike.voice is :start(level) {
      <g class="level-{level}">
        <path class="stem" d="M 12 0 V -30 q 3 8 11 11"/>
        <circle r="13"/>
        <text y="5.5">{level}</text>
      </g>
    } else {
      <path
        class="spark"
        d="M 0 -20 l 8 8 l 17 -7 l -1 11 l 14 8 l -14 7 l 2 12 l -18 -7 l -8 9 l -8 -9 l -18 7 l 2 -12 l -14 -7 l 14 -8 l -1 -11 l 17 7 z"
      />
      <text y="5">"clink"</text>
    }
  </g>
}
