// Ties a score's notes and clinks to the slots that they came from, for a crate that's in view.
import ./crate { clinks_after }
import ./score { Strike }
import ./shaking { Crossing, Level }

// `place` counts slots from the left. A clink's is halfway between two of them.
pub data Cue { strike: Strike, place: F64 }

// The strikes that a listener counts.
pub fn counted(strikes: [Strike]) -> List<Strike> {
  strikes.filter(strike => strike.voice is :start(_) | :clink)
}

// Among bottles of one level, and among the clinks, the leftmost sounds first.
pub fn place_cues(strikes: [Strike], bottles: [Level], crossing: Crossing) -> List<Cue> {
  slots = List.filled_by(bottles.size, slot => slot)
  rattling = slots.filter(slot => crossing.shakes(bottles[slot])).sorted_by(slot => bottles[slot])
  clinking = slots.filter(slot => clinks_after(bottles, slot, crossing))
  places = rattling.map(slot => F64(slot)) + clinking.map(slot => F64(slot) + 0.5)
  notes = counted(strikes)
  List.filled_by(notes.size, index => Cue { strike: notes[index], place: places[index] })
}
