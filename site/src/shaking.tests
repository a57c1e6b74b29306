fn strengths(speed: Speed, spacing: Spacing) -> List<Int> {
  levels: List<Level> = [1, 2, 3, 4, 5]
  levels.map(level => Int(Crossing { speed, spacing }.strength(level)))
}

// At 1.8 m/s, bars that are 15 cm apart come 12 times a second.
expect Crossing { speed: 180, spacing: :medium }.rate() == 120
expect Crossing { speed: 90, spacing: :wide }.rate() == 45

test "close bars shake one level, or the two on either side of their rate" {
  expect strengths(120, :close) == [0, 100, 0, 0, 0]
  expect strengths(150, :close) == [0, 43, 43, 0, 0]
}

test "wider bars shake more levels" {
  expect strengths(270, :medium) == [0, 26, 100, 26, 0]
  expect strengths(300, :wide) == [19, 91, 91, 19, 0]
}

test "a crossing can be too fast to shake anything" {
  expect strengths(480, :close) == [0, 0, 0, 0, 0]
}

// The levels that each speed shakes, from 0.6 to 4.8 m/s, by a separate model of the rules. A saved
// game holds only its crossings' settings, so a change here would rewrite its traces.
table shaken_at_each_speed(spacing: Spacing) -> Str {
  :close  => "1 12 2 23 3 34 4 45 5 5 - - - - -"
  :medium => "1 12 12 12 123 23 23 234 34 34 345 45 45 45 5"
  :wide   => "12 12 12 12 123 123 123 123 1234 234 234 234 2345 345 345"
}

test "every crossing shakes the levels that it always has" {
  spacing = each(Spacing.all)
  var shaken = List<Text>()
  for speed in 60..=480 by 30 {
    var levels = ""
    for level in 1..=5 {
      if Crossing { speed, spacing }.shakes(level) { levels.add("{level}") }
    }

    shaken.push(if levels.is_empty() { "-" } else { levels })
  }

  expect shaken.join(" ") == shaken_at_each_speed(spacing)
}
