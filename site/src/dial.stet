// A hump for each level shows how hard it rattles at each rate, and a needle shows the chosen rate.
import ./road { Road }
import ./shaking { Crossing, Level, own_rate }

const width = 600.0
const floor = 88.0
const hump_height = 62.0

// The dial runs from a standstill to a little past the top level's rate.
fn top_rate(road: Road) -> Int { own_rate(road.levels) + 70 }

fn x_of(rate: Int, road: Road) -> F64 { width * F64(rate) / F64(top_rate(road)) }

pub view Dial(road: Road, crossing: Crossing) {
  // A rate that's off the dial pins the needle at its end.
  live needle_x = min(x_of(crossing.rate(), road), width - 6.0)

  <svg
    class="dial"
    viewBox="0 0 {width} 108"
    role="img"
    aria-label="How hard each level rattles at each rate"
  >
    for level in road.all_levels() { <Hump road={road} crossing={crossing} level={level}/> }
    <path class="axis" d="M 0 {floor} H {width}"/>
    <g class="needle" style.translate="{@needle_x.round_to(1)}px">
      <path d="M 0 2 V {floor} m -5 7 l 5 -8 l 5 8 z"/>
      for level in road.shaken_by(crossing) {
        <circle
          class="level-{level}"
          r="4.5"
          cy={floor - hump_height * F64(crossing.strength(level)) / 100.0}
        />
      }
    </g>
    for level in road.all_levels() {
      <g
        class="label level-{level}"
        class.shaken={crossing.shakes(level)}
        transform="translate({x_of(own_rate(level), road)})"
      >
        <rect x="-30" y="1" width="60" height="19" rx="9.5"/>
        <text y="15">"Level {level}"</text>
        <text class="rate" y="106">"{own_rate(level) / 10}/s"</text>
      </g>
    }
  </svg>
}

// Strength is a parabola, which one quadratic curve draws exactly.
view Hump(road: Road, crossing: Crossing, level: Level) {
  live middle = x_of(own_rate(level), road)
  live reach = x_of(crossing.spacing.reach, road)

  <path
    class="hump level-{level}"
    class.shaken={crossing.shakes(level)}
    d="M {@middle - @reach} {floor} Q {@middle} {floor - 2.0 * hump_height} {@middle + @reach} {floor}"
  />
}
