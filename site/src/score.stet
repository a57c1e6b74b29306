// What sounds when, on one crossing. The sound, the trace and the picture are all made from this.
// It's made from a Reading and not from the crate, so it can't give away the bottles' order.
import ./crate { Reading }
import ./road { Road }
import ./shaking { Crossing, Level }

// The time between one bottle's start and the next, or one clink and the next. It's slow enough for
// a listener to count them. Like every time here, it's in seconds.
const beat = 0.32

pub type Voice =
  | bar            // A wheel meets a bar.
  | start(Level)   // One more bottle starts to rattle.
  | rattle(Level)  // The bottles of this level that have started go on rattling.
  | clink

// `at` counts from the first bar, and `force` is from 0 to 1.
pub data Strike { at: F64, voice: Voice, force: F64 }

// There's a beat for each bottle and each pair of neighbors, and a spare one at each end.
pub fn grid_seconds(road: Road) -> F64 { F64(2 * road.slots + 1) * beat }

// The bottles start one at a time, from the lowest level, and then come the clinks.
pub fn compose(road: Road, crossing: Crossing, reading: Reading) -> List<Strike> {
  bumps = bump_times(road, crossing)
  var strikes = bumps.map(at => Strike { at, voice: :bar, force: 1.0 })
  var beats = 0
  for level in road.all_levels() {
    var starts = List<F64>()
    for _ in 0..reading.rattles_at(level) {
      beats += 1
      starts.push(F64(beats) * beat)
    }

    strikes.append(level_strikes(level, loudness(crossing, level), starts, bumps))
  }

  for index in 0..reading.clinks {
    strikes.push(Strike { at: F64(road.slots + 1 + index) * beat, voice: :clink, force: 1.0 })
  }

  strikes.sorted_by(strike => strike.at)
}

fn bump_times(road: Road, crossing: Crossing) -> List<F64> {
  per_second = F64(crossing.rate()) / 10.0
  count = (grid_seconds(road) * per_second).ceil().to_int() else panic("a grid has a finite length")
  List.filled_by(count, bump => F64(bump) / per_second)
}

// Even a bottle that's barely shaken has to be heard.
fn loudness(crossing: Crossing, level: Level) -> F64 {
  0.45 + 0.55 * F64(crossing.strength(level)) / 100.0
}

// Each start is struck once. After that the level rattles at every bump, and a little louder for
// each bottle that has joined in.
fn level_strikes(level: Level, force: F64, starts: [F64], bumps: [F64]) -> List<Strike> {
  var strikes = starts.map(at => Strike { at, voice: :start(level), force })
  for at in bumps {
    joined = starts.count(start => start < at)
    if joined == 0 { continue }
    strikes.push(Strike { at, voice: :rattle(level), force: force * (0.4 + 0.1 * F64(joined)) })
  }

  strikes
}
