// The truck's runs over the grid.
import ./crate { listen }
import ./motion
import ./score { Strike, compose }
import ./session
import ./shaking { Crossing, Level }
import ./speaker { Speaker }

// Why the truck is out. In a test drive it carries the player's guess, with no cloth.
pub type Errand = first_hearing | replay | test_drive

pub data Run { errand: Errand, crossing: Crossing, bottles: List<Level>, strikes: List<Strike> }

// By ear, a run with the covered crate is only heard.
pub fn may_draw(run: Run) -> Bool { run.errand == :test_drive or not session.is_counting }

pub fn plan_run(errand: Errand, crossing: Crossing, bottles: [Level]) -> Run {
  Run {
    errand,
    crossing,
    bottles,
    strikes: compose(session.road, crossing, listen(bottles, crossing)),
  }
}

// The last run with this crate. It's also the present one, until the truck stops.
pub var latest: Run? = none
var is_moving = false
pub live present = if @is_moving { @latest } else { none }

// The present run's time, in seconds from the first bar.
pub var time = 0.0

// How far the truck has gone on this run, and on all those before it.
pub live distance = if @present is some(run) {
  motion.distance(session.road, run.crossing, @time)
} else {
  0.0
}

pub var earlier_distance = 0.0

// The crossings that have been heard to the end. A run is saved as it starts, so that a reload
// can't take it back, but nothing should tell its result early.
pub live finished = session.game.heard.filter(crossing => not is_first_hearing(crossing))

fn is_first_hearing(crossing: Crossing) -> Bool {
  @present is some(run) and run.errand == :first_hearing and run.crossing == crossing
}

pub fn cross(crossing: Crossing) {
  errand: Errand = if @finished.has(crossing) { :replay } else { :first_hearing }
  if session.note_crossing(crossing) { drive(plan_run(errand, crossing, session.crate)) }
}

// This costs nothing, since it tells nothing about the covered crate.
pub fn test_drive(crossing: Crossing) {
  if session.guess is some(guess) { drive(plan_run(:test_drive, crossing, guess)) }
}

// The picture goes by the clock and not by frames, so a hidden tab doesn't fall behind its sound.
action drive(run: Run) {
  restart if running

  park()
  @latest = run
  @is_moving = true
  @time = -motion.run_up_seconds
  Speaker.hush()
  speaker.play(run.strikes, delay: motion.run_up_seconds)
  started = await Window.next_frame()
  while @time < motion.end_time(session.road) {
    now = await Window.next_frame()
    @time = (now - started) / 1000.0 - motion.run_up_seconds
  }

  park()
}

fn park() {
  @earlier_distance += @distance
  @is_moving = false
}

// A run belongs to one crate, which this tab or another may swap at any moment.
task stop_for_new_crate {
  restart on session.road, session.packing

  stop()
  @latest = none
}

// Once the traces may be drawn, the last crossing's takes the place of a finished test drive's.
task uncover_traces {
  run while not session.is_counting

  if @present is none and @latest?.errand == :test_drive and not session.game.heard.is_empty() {
    @latest = none
  }
}

pub fn stop() {
  drive.stop()
  Speaker.hush()
  park()
}
