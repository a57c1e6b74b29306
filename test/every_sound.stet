// Crates are proved solvable from their readings, but a listener gets samples. So this synthesizes
// every sound that a crossing can make, on every road, and reads it back from the samples alone.
import math { tau }
import parallel
import /site/src/crate { Reading, listen }
import /site/src/road { Road }
import /site/src/score { Strike, compose, grid_seconds }
import /site/src/shaking { Crossing }
import /site/src/synth { render, sample_rate }

// The listener has its own tempo and pitches, so that it shares no mistake with the synthesizer.
const beat = 0.32

const pitches = [
  ("1", 329.6), ("2", 392.0), ("3", 493.9), ("4", 587.3), ("5", 740.0), ("!", 2637.0),
]

// A separate model of the rules counts this many pairs of a crossing and a reading.
const sounds_in_all = 8657

// How loud one pitch is in these samples, by Goertzel's algorithm.
fn loudness_of(hertz: F64, samples: [F32]) -> F64 {
  feedback = 2.0 * (tau * hertz / F64(sample_rate)).cos()
  var latest = 0.0, before = 0.0
  for sample in samples {
    (latest, before) = (F64(sample) + feedback * latest - before, latest)
  }

  2.0 * (latest * latest + before * before - feedback * latest * before).sqrt() / F64(samples.size)
}

// What stands out in the first tenth of a second of each beat: a level's note, a clink or nothing.
fn transcribe(samples: [F32], beats: Size) -> List<Text> {
  List.filled_by(beats, index => {
    from = (beat * F64(index + 1) * F64(sample_rate)).to_int() else panic("a beat has a time")
    window = samples[from..from + sample_rate / 10]
    heard = pitches.filter(((_, hertz)) => loudness_of(hertz, window) > 0.09)
    if heard.is_empty() { "." } else { heard.map(pitch => pitch.0).join("") }
  })
}

// There's a beat for each slot, and then one for each pair of neighbors.
fn beats_of(road: Road, reading: Reading) -> List<Text> {
  var beats = List<Text>()
  for level in road.all_levels() { beats.grow_by(reading.rattles_at(level), "{level}") }
  beats.grow_by(road.slots - beats.size, ".")
  beats.grow_by(reading.clinks, "!")
  beats.grow_by(road.slots - 1 - reading.clinks, ".")
  beats
}

// A muted player goes by the trace, which counts the notes and clinks that come on the grid.
fn traced(road: Road, strikes: [Strike]) -> List<Text> {
  var marks = List<Text>()
  for strike in strikes.filter(it => it.at < grid_seconds(road)) {
    if strike.voice is :start(level) { marks.push("{level}") }
    if strike.voice == :clink { marks.push("!") }
  }

  marks
}

fn fault_in(road: Road, crossing: Crossing, reading: Reading) -> Text? {
  strikes = compose(road, crossing, reading)
  meant = beats_of(road, reading)
  drawn = traced(road, strikes)
  if drawn != meant.filter(it => it != ".") {
    return "{meant.join(" ")} is scored as {drawn.join(" ")}"
  }

  samples = render(strikes)
  heard = transcribe(samples, meant.size)
  if heard != meant { return "{meant.join(" ")} sounds like {heard.join(" ")}" }
  if samples.any(sample => F64(sample).abs() > 0.9) { return "{meant.join(" ")} distorts" }
  none
}

fn main() -> u8 {
  var sounds = 0
  for road in Road.all {
    crates = road.arrangements()
    for crossing in road.crossings() {
      readings = Set.of(crates.map(crate => listen(crate, crossing))).keys()
      sounds += readings.size
      for outcome in parallel.map(readings, reading => fault_in(road, crossing, reading)) {
        fault = outcome else continue
        Log.line("{road.name}, {crossing.speed} cm/s, {crossing.spacing.name} bars: {fault}")
        return 1
      }
    }
  }

  Console.print("{sounds} of {sounds_in_all} sounds were read back")
  if sounds == sounds_in_all { 0 } else { 1 }
}
