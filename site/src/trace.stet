// The trace of one crossing. It has a lane for each level that was shaken, and one for the clinks.
import ./road { Road }
import ./score { Strike, Voice, grid_seconds }
import ./shaking { Crossing }

const lane_width = 200.0

// `until` is how far the pen has got, in seconds, or none if it has finished. With no `strikes`,
// there are just the lanes and the pen.
pub view Trace(road: Road, crossing: Crossing, strikes: List<Strike>?, until: F64?) {
  live length = grid_seconds(road)

  <ul class="lanes">
    for level in road.shaken_by(crossing) {
      <Lane
        class="level-{level}"
        name="Level {level}"
        noun="bottle"
        voice={:start(level)}
        strikes={strikes}
        length={@length}
        until={until}
      />
    }
    <Lane
      class="clinks"
      name="Clinks"
      noun="pair"
      voice={:clink}
      strikes={strikes}
      length={@length}
      until={until}
    />
  </ul>
}

// The lane draws a tall spike for each strike of `voice`, and counts them.
view Lane(
  name: Str,
  noun: Str,
  voice: Voice,
  strikes: List<Strike>?,
  length: F64,
  until: F64?,
  ...li,
) {
  live drawn = strikes else []
  live line = pen_line(@drawn.filter(strike => is_in_lane(strike.voice, voice)), length)
  live now = (until else length).clamp(0.0, length)
  live count = @drawn.count(strike => strike.voice == voice and strike.at <= @now)

  <li ...>
    <span class="name">{name}</span>
    <span class="strip">
      <svg
        viewBox="0 -12 {lane_width} 24"
        preserveAspectRatio="none"
        aria-hidden="true"
        style.clip-path="inset(0 {100.0 - 100.0 * @now / length}% 0 0)"
      >
        <path d={@line}/>
      </svg>
      if until is not none {
        <span class="pen" style.left="{100.0 * @now / length}%"></span>
      }
    </span>
    if strikes is not none {
      <span class="count" class.zero={@count == 0}>
        if @count > 0 {
          {@count.with_noun(noun, "{noun}s")}
        } else if @now < length {
          "…"
        } else {
          "none"
        }
      </span>
    }
  </li>
}

fn is_in_lane(voice: Voice, lane: Voice) -> Bool {
  if voice is :rattle(level) { lane == :start(level) } else { voice == lane }
}

// A flat line, with a stroke up and down for each strike.
fn pen_line(strikes: [Strike], length: F64) -> Text {
  var line = "M 0 0 H {lane_width}"
  for strike in strikes {
    x = lane_width * strike.at / length
    if strike.voice is :rattle(_) {
      height = (4.0 * strike.force).round_to(1)
      line.add(" M {x.round_to(1)} {-height} V {height}")
    } else {
      height = (5.0 + 6.0 * strike.force).round_to(1)
      line.add(" M {x.round_to(1)} {-height} l 2.5 {height} l -2.5 {height} l -1 {-height} z")
    }
  }

  line
}
