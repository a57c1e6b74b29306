import ./crate { listen }
import ./score { compose }

test "each note comes from a bottle of its level, and each clink from between two that shake" {
  bottles: List<Level> = [3, 2, 1, 3, 3]
  crossing = Crossing { speed: 150, spacing: :close }
  cues = place_cues(compose(:moor, crossing, listen(bottles, crossing)), bottles, crossing)
  expect cues.map(cue => cue.place) == [1.0, 0.0, 3.0, 4.0, 0.5, 3.5]
  expect cues.map(cue => cue.strike.voice)
    == [:start(2), :start(3), :start(3), :start(3), :clink, :clink]
}
