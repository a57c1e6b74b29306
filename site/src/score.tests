import ./crate { listen }
import ./packing { Seed, pack }

fn times(strikes: [Strike], voice: Voice) -> List<Text> {
  strikes.filter(strike => strike.voice == voice).map(strike => strike.at.to_fixed(2))
}

test "the bottles start from the lowest, and the clinks come after them all" {
  crossing = Crossing { speed: 150, spacing: :close }
  strikes = compose(:orchard, crossing, listen([3, 3, 2, 1], crossing))
  expect times(strikes, :start(1)).is_empty() and times(strikes, :rattle(1)).is_empty()
  expect times(strikes, :start(2)) == ["0.32"]
  expect times(strikes, :start(3)) == ["0.64", "0.96"]
  expect times(strikes, :clink) == ["1.60", "1.92"]

  // The grid lasts 2.88 seconds, at 15 bumps a second.
  expect times(strikes, :bar).size == 44
  expect times(strikes, :rattle(3)).first() == "0.67"
}

test "a bottle is loudest at its own rate" {
  expect loudness(Crossing { speed: 120, spacing: :close }, 2) == 1.0
  expect 0.6 < loudness(Crossing { speed: 150, spacing: :close }, 2) < 0.7
}

test "a score has the whole reading in it, and ends on the grid" (seed: Seed, choice: u8) {
  road = Road.moor
  crossings = road.crossings()
  crossing = crossings[Int(choice) % crossings.size]
  reading = listen(pack(road, seed), crossing)
  strikes = compose(road, crossing, reading)
  expect times(strikes, :clink).size == reading.clinks
  for level in road.all_levels() {
    expect times(strikes, :start(level)).size == reading.rattles_at(level)
    expect times(strikes, :rattle(level)).is_empty() == (reading.rattles_at(level) == 0)
  }

  expect strikes.all(strike => 0.0 <= strike.at < grid_seconds(road) and 0.0 < strike.force <= 1.0)
}
