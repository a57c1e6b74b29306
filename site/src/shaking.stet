// How a cattle grid shakes one bottle. Rates are in tenths of a bump a second, which keeps every
// rate that the truck can reach a whole number.

pub const top_level = 5
pub const full_strength = 100

// How full a bottle is.
pub type Level = Int where 1 <= it <= top_level

// The truck's speed, in centimeters a second.
pub type Speed = Int where 60 <= it <= 480

pub type Strength = Int where 0 <= it <= full_strength

// A wheel drops further between bars that are further apart. The harder jolt reaches bottles whose
// own rate is further from the grid's.
pub table Spacing | label: Str | centimeters: Int | reach: Int {
  close           | "Close"    | 10               | 40
  medium          | "Medium"   | 15               | 70
  wide            | "Wide"     | 20               | 100
}

pub data Crossing { speed: Speed, spacing: Spacing }

// The rate at which this level rattles most.
pub fn own_rate(level: Level) -> Int { level * 60 }

// The rate at which the wheels meet the bars.
pub fn Crossing.rate(self) -> Int { @speed * 10 / @spacing.centimeters }

fn Crossing.distance_from(self, level: Level) -> Int { (@rate() - own_rate(level)).abs() }

pub fn Crossing.shakes(self, level: Level) -> Bool { @distance_from(level) < @spacing.reach }

// How hard a bottle rattles. It falls away on either side of the bottle's own rate, in a parabola.
pub fn Crossing.strength(self, level: Level) -> Strength {
  claim (result == full_strength) == (@rate() == own_rate(level))
  claim (result > 0) == @shakes(level)

  if not @shakes(level) { return 0 }
  distance = @distance_from(level)
  full_strength - (full_strength * distance * distance).ceil_div(@spacing.reach * @spacing.reach)
}

// No two levels rattle most at the same rate.
pub proof fn each_level_has_its_own_rate(crossing: Crossing, a: Level, b: Level) {
  claim if crossing.strength(a) == full_strength and crossing.strength(b) == full_strength {
    a == b
  }
}
