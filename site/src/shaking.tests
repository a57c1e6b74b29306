fn strengths(speed: Speed, spacing: Spacing) -> List<Int> {
  levels: List<Level> = [1, 2, 3, 4, 5]
  levels.map(level => Int(Crossing { speed, spacing }.strength(level)))
}

// At 1.8 m/s, bars that are 15 cm apart come 12 times a second.
expect Crossing { speed: 180, spacing: :medium }.rate() == 120
expect Crossing { speed: 90, spacing: :wide }.rate() == 45

test "close bars shake one level, or the two on either side of their rate" {
  expect strengths(120, :close) == [0, 100, 0, 0, 0]
  expect strengths(150, :close) == [0, 43, 43, 0, 0]
}

test "wider bars shake more levels" {
  expect strengths(270, :medium) == [0, 26, 100, 26, 0]
  expect strengths(300, :wide) == [19, 91, 91, 19, 0]
}

test "a crossing can be too fast to shake anything" {
  expect strengths(480, :close) == [0, 0, 0, 0, 0]
}
