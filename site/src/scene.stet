// The picture of the truck, the grid and the country around them.
import ./cargo { Cargo }
import ./driving
import ./landscape { CattleGrid, Landscape }
import ./motion
import ./session
import ./shaking { Level }
import ./truck { Truck, front_wheel_x }
import ./words

const grid_x = front_wheel_x + motion.run_up

live crossing = driving.present?.crossing else session.chosen

live judder = if driving.present is none {
  0.0
} else {
  motion.judder(session.road, @crossing, driving.time)
}

live is_test_drive = driving.present?.errand == :test_drive

live drawn_run = if driving.present is some(run) and driving.may_draw(run) { run } else { none }

// The bottles on the truck, unless they're under the cloth.
live in_view: List<Level>? = if session.game.is_lifted or @is_test_drive {
  driving.present?.bottles else session.crate
} else {
  none
}

fn description() -> Text {
  bottles = @in_view else return "A truck with a covered crate"
  "A truck with bottles at {words.levels(bottles)}"
}

pub view Scene() {
  live traveled = driving.earlier_distance + driving.distance

  <div class="scene road-{session.road.name}">
    <svg
      viewBox="0 0 {landscape.width} {landscape.height}"
      preserveAspectRatio="xMidYMid slice"
      role="img"
      aria-label={description()}
    >
      <Landscape traveled={@traveled}/>
      <Grids/>
      <Truck traveled={@traveled} bounce={@judder * F64(@crossing.spacing.centimeters) / 10.0}>
        <Cargo
          road={session.road}
          bottles={@in_view}
          run={@drawn_run}
          time={driving.time}
          judder={@judder}
        />
      </Truck>
    </svg>
    if @is_test_drive {
      <p class="banner">"Test drive: this is your guess"</p>
    } else if session.game.heard.is_empty() and not session.game.is_lifted {
      <p class="banner">"What's under the cloth? Drive, and listen."</p>
    }
  </div>
}

// A run ends in front of the next grid, just as far from it as the run began from this one.
view Grids() {
  live x = grid_x - driving.distance
  live length = motion.grid_length(session.road, @crossing)

  <CattleGrid x={@x} length={@length} spacing={@crossing.spacing}/>
  if driving.present is not none {
    <CattleGrid
      x={@x + motion.run_length(session.road, @crossing)}
      length={@length}
      spacing={session.chosen.spacing}
    />
  }
}
