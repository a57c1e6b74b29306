// The phrases that several views share.
import ./shaking { Crossing, Level, Speed }

fn tenths(count: Int) -> Text { "{count / 10}.{count % 10}" }

pub fn speed(speed: Speed) -> Text { "{tenths(speed / 10)} m/s" }

pub fn settings(crossing: Crossing) -> Text {
  "{speed(crossing.speed)}, {crossing.spacing.centimeters} cm"
}

pub fn rate(crossing: Crossing) -> Text {
  rate = crossing.rate()
  number = if rate % 10 == 0 { "{rate / 10}" } else { tenths(rate) }
  "{number} bumps a second"
}

// Joins the items as in "1, 2 and 3".
pub fn listed(items: [Text]) -> Text {
  last = items.last() else return ""
  if items.size == 1 { last } else { "{items[..items.size - 1].join(", ")} and {last}" }
}

pub fn levels(levels: [Level]) -> Text {
  noun = if levels.size == 1 { "level" } else { "levels" }
  "{noun} {listed(levels.map(level => "{level}"))}"
}

pub fn crossings(numbers: [Text]) -> Text {
  "{if numbers.size == 1 { "crossing" } else { "crossings" }} {listed(numbers)}"
}

expect speed(90) == "0.9 m/s" and speed(300) == "3.0 m/s"
expect rate(Crossing { speed: 90, spacing: :wide }) == "4.5 bumps a second"
expect levels([2]) == "level 2" and levels([1, 2, 3]) == "levels 1, 2 and 3"
