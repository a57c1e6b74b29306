// Turns a score into samples. Each voice is a few fading sine waves, as struck glass or steel is.
import math { tau }
import random
import ./score { Strike, Voice }
import ./shaking { Level }

pub const sample_rate = 32_000

// A fuller bottle holds less air, so it hoots higher. The notes are E, G, B, D and F sharp. They
// rise in thirds, so any run of levels that a crossing shakes makes a chord.
const notes = [329.6, 392.0, 493.9, 587.3, 740.0]

// `fade` is how many seconds it takes to fall to about a third.
data Partial { hertz: F64, volume: F64, fade: F64 }

fn partials(voice: Voice) -> List<Partial> {
  match voice {
    :bar => overtones(74.0, 0.1, 0.022, [1.0, 1.6, 2.5, 12.4])
    :start(level) => overtones(notes[level - 1], 0.42, 0.17, [1.0, 2.0, 4.1])
    :rattle(level) => overtones(notes[level - 1], 0.13, 0.016, [1.0, 2.76, 4.1])
    :clink => overtones(2637.0, 0.3, 0.085, [1.0, 1.19, 1.87, 2.53])
  }
}

// Each overtone is quieter than the one below it, and dies sooner.
fn overtones(hertz: F64, volume: F64, fade: F64, ratios: [F64]) -> List<Partial> {
  ratios.map(ratio => Partial {
    hertz: hertz * ratio,
    volume: volume / ratio,
    fade: fade / ratio.sqrt(),
  })
}

fn sample_count(seconds: F64) -> Size {
  (seconds * F64(sample_rate)).to_int() else panic("a sound has a finite length")
}

// One strike of a voice, until it's too quiet to hear.
fn waveform(voice: Voice) -> List<F64> {
  parts = partials(voice)
  List.filled_by(sample_count(6.0 * parts[0].fade), index => {
    time = F64(index) / F64(sample_rate)
    parts.sum(part => part.volume * (-time / part.fade).exp() * (tau * part.hertz * time).sin())
  })
}

// Mixes the strikes into samples from -1 to 1.
pub fn render(strikes: [Strike]) -> List<F32> {
  var mix = List<F64>(), waveforms = Map<Voice, List<F64>>(), rng = random.new(1)
  for strike in strikes {
    if not waveforms.has(strike.voice) { waveforms[strike.voice] = waveform(strike.voice) }
    wave = waveforms.get(strike.voice) else panic("the waveform was just made")

    // Perfectly even strikes would fuse into a buzz, and some rates would cancel a bottle's note.
    from = sample_count(strike.at + 0.004 * rng.float())
    if mix.size < from + wave.size { mix.grow_by(from + wave.size - mix.size, 0.0) }
    for index, sample in wave { mix[from + index] += strike.force * sample }
  }

  mix.map(sample => F32(sample.tanh()))
}

// Rings these bottles one after another.
pub fn melody(levels: [Level]) -> List<Strike> {
  List.filled_by(levels.size, slot => Strike {
    at: 0.18 * F64(slot),
    voice: :start(levels[slot]),
    force: 0.7,
  })
}
