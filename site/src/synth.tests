import ./crate { listen }
import ./road { Road }
import ./score { compose }
import ./shaking { Crossing }

fn sound_of(road: Road, bottles: [Level], crossing: Crossing) -> List<F32> {
  render(compose(road, crossing, listen(bottles, crossing)))
}

// How loud one pitch is, in the tenth of a second that begins at `from`.
fn loudness_of(hertz: F64, samples: [F32], from: F64) -> F64 {
  var sine = 0.0, cosine = 0.0
  for index, sample in samples[sample_count(from)..sample_count(from + 0.1)] {
    angle = tau * hertz * F64(index) / F64(sample_rate)
    sine += F64(sample) * angle.sin()
    cosine += F64(sample) * angle.cos()
  }

  (sine * sine + cosine * cosine).sqrt() / 1600.0
}

// What stands out on each beat: a level's note, a clink or nothing.
fn transcribe(samples: [F32], beats: Size) -> Text {
  pitches = [("1", 329.6), ("2", 392.0), ("3", 493.9), ("4", 587.3), ("5", 740.0), ("!", 2637.0)]
  List
    .filled_by(beats, beat => {
      heard =
        pitches.filter(((_, hertz)) => loudness_of(hertz, samples, 0.32 * F64(beat + 1)) > 0.09)
      if heard.is_empty() { "." } else { heard.map(pitch => pitch.0).join("") }
    })
    .join(" ")
}

test "the bottles and the clinks can be counted from the sound alone" {
  expect transcribe(sound_of(:orchard, [3, 3, 2, 1], Crossing { speed: 150, spacing: :close }), 7)
    == "2 3 3 . ! ! ."
  expect transcribe(
    sound_of(:night, [5, 2, 1, 4, 3, 5], Crossing { speed: 420, spacing: :wide }),
    11,
  ) == "2 3 4 5 5 . ! ! ! . ."
  expect transcribe(sound_of(:dairy, [1, 3, 1], Crossing { speed: 60, spacing: :close }), 5)
    == "1 1 . . ."
  expect transcribe(sound_of(:dairy, [1, 3, 1], Crossing { speed: 120, spacing: :close }), 5)
    == ". . . . ."
}

test "the lowest note can be told from those that sound with it" {
  expect transcribe(sound_of(:orchard, [4, 1, 2, 3], Crossing { speed: 300, spacing: :wide }), 7)
    == "1 2 3 4 ! ! !"
}

test "the busiest crossing is loud enough to hear, and doesn't distort" {
  samples = sound_of(:night, [4, 4, 3, 3, 5, 5], Crossing { speed: 480, spacing: :wide })
  peak = samples.map(sample => F64(sample).abs()).max() else 0.0
  expect 0.4 < peak < 0.9
}

test "a melody has the crate's notes in order" {
  samples = render(melody([5, 1, 3]))
  expect loudness_of(740.0, samples, 0.0) > 0.15
  expect loudness_of(329.6, samples, 0.0) < 0.02 and loudness_of(329.6, samples, 0.18) > 0.15
  expect loudness_of(493.9, samples, 0.18) < 0.02 and loudness_of(493.9, samples, 0.36) > 0.15
}
