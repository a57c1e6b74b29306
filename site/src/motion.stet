// Where the truck is during a run. Distances are in the scene's units. Times are in seconds from
// the first bar, so the run-up is before zero.
import math { tau }
import ./road { Road }
import ./score { grid_seconds }
import ./shaking { Crossing }

pub const run_up_seconds = 0.5
const run_off_seconds = 0.9

// The front wheel starts this far from the grid.
pub const run_up = 110.0

// The rear wheel stops this far past the grid, which is then out of sight.
const run_off = 300.0
pub const wheelbase = 260.0

// When the truck comes to rest.
pub fn end_time(road: Road) -> F64 { grid_seconds(road) + run_off_seconds }

// This isn't to scale. At their real rate, the bars would seem to stand still between frames.
fn pace(crossing: Crossing) -> F64 { 200.0 + 0.8 * F64(crossing.speed) }

// The grid is as long as it takes to keep a wheel on it for the whole of the score.
pub fn grid_length(road: Road, crossing: Crossing) -> F64 {
  pace(crossing) * grid_seconds(road) - wheelbase
}

// How far the truck goes in a whole run.
pub fn run_length(road: Road, crossing: Crossing) -> F64 {
  run_up + grid_length(road, crossing) + wheelbase + run_off
}

// How far the truck has gone since it set off.
pub fn distance(road: Road, crossing: Crossing, time: F64) -> F64 {
  if time < 0.0 {
    return from_rest(time + run_up_seconds, run_up_seconds, run_up, pace(crossing))
  }

  if time < grid_seconds(road) { return run_up + pace(crossing) * time }

  // Braking is setting off, played backward.
  run_length(road, crossing)
    - from_rest(end_time(road) - time, run_off_seconds, run_off, pace(crossing))
}

// A cubic that starts at rest, covers `length` in `seconds`, and is then going at `final_pace`.
fn from_rest(time: F64, seconds: F64, length: F64, final_pace: F64) -> F64 {
  part = (time / seconds).clamp(0.0, 1.0)
  part * part * (length * (3.0 - 2.0 * part) + final_pace * seconds * (part - 1.0))
}

// A wobble from -1 to 1 while the truck is on the grid. It's quicker for a quicker rate, but slow
// enough for a screen to show.
pub fn judder(road: Road, crossing: Crossing, time: F64) -> F64 {
  if time < 0.0 or time > grid_seconds(road) { return 0.0 }
  (tau * time * (4.0 + F64(crossing.rate()) / 40.0)).sin()
}

test "the truck goes smoothly from one stop to the next" (road: Road, crossing: Crossing) {
  var before = 0.0
  for step in 0..600 {
    now = distance(road, crossing, F64(step) / 100.0 - run_up_seconds)
    expect 0.0 <= now - before < 7.0
    before = now
  }

  expect before == run_length(road, crossing)
}
