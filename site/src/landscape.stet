// The country that the truck drives through. Its colors depend on the road, and are in scene.css.
import ./shaking { Spacing }

pub const width = 800.0
pub const height = 370.0
pub const ground = 325.0

// `traveled` is how far the truck has gone. Things that are further away slide by more slowly.
pub view Landscape(traveled: F64) {
  <linearGradient id="sky" x2="0" y2="1">
    <stop class="sky-top"/>
    <stop class="sky-low" offset="0.7"/>
  </linearGradient>
  <rect width={width} height={height} fill="url(#sky)"/>
  <g class="stars">
    for star in 0..46 {
      <circle cx={star * 173 % 797} cy={8 + star * star * 37 % 170} r={0.7 + F64(star % 3) * 0.4}/>
    }
  </g>
  <circle class="halo" cx="665" cy="84" r="48"/>
  <circle class="sun" cx="665" cy="84" r="29"/>
  <Layer shift={traveled * 0.02}>
    <path class="cloud" d="M 70 78 a 17 17 0 0 1 19 -22 a 25 25 0 0 1 47 -4 a 18 18 0 0 1 28 26 z"/>
    <path class="cloud" d="M 470 58 a 13 13 0 0 1 16 -16 a 19 19 0 0 1 36 0 a 12 12 0 0 1 18 16 z"/>
  </Layer>
  <Layer shift={traveled * 0.06}>
    <path
      class="far"
      d="M 0 190 C 60 170 110 135 190 150 S 320 205 420 180 S 560 130 640 165 S 740 210 801 190 V 330 H 0 z"
    />
  </Layer>
  <Layer shift={traveled * 0.18}>
    <Tree x={48} y={232}/>
    <Tree x={88} y={228}/>
    <Tree x={575} y={236}/>
    <path
      class="near"
      d="M 0 232 C 90 212 170 214 280 234 S 470 246 570 230 S 710 252 801 232 V 330 H 0 z"
    />
  </Layer>
  <rect class="field" y="278" width={width} height="50"/>
  <Cow x={900.0 - wrapped(826.0 + traveled * 0.5, 1100.0)}/>
  <Layer shift={traveled * 0.5}>
    <path class="wire" d="M 0 296 H 801 M 0 308 H 801"/>
    for post in 0..8 {
      <rect class="post" x={18 + post * 100} y="286" width="5" height="40" rx="2"/>
    }
  </Layer>
  <Layer shift={traveled}>
    <rect class="earth" y={ground} width={width + 1.0} height={height - ground}/>
    <rect class="tarmac" y={ground} width={width + 1.0} height="11"/>
    for stone in 0..16 {
      <ellipse
        class="stone"
        cx={20 + stone * 49}
        cy={345 + stone * 7 % 19}
        rx={3 + stone % 4}
        ry="2.2"
      />
    }
  </Layer>
}

fn wrapped(distance: F64, period: F64) -> F64 { distance - period * (distance / period).floor() }

// Draws its children twice, side by side, so that they can slide for ever.
view Layer(shift: F64, children: view()) {
  live offset = wrapped(shift, width)

  for tile in 0..2 {
    <g transform="translate({F64(tile) * width - @offset})">children()</g>
  }
}

view Tree(x: Int, y: Int) {
  <g class="tree" transform="translate({x} {y})">
    <rect x="-2" y="-24" width="4" height="24"/>
    <circle cy="-36" r="15"/>
    <circle cx="-10" cy="-27" r="10"/>
    <circle cx="10" cy="-27" r="11"/>
  </g>
}

// The reason for the grid.
view Cow(x: F64) {
  <g transform="translate({x} 292) scale(-1 1)">
    <path class="cow-limbs" d="M -13 -14 V 0 M -5 -14 V 0 M 17 -14 V 0 M 25 -14 V 0"/>
    <path class="cow-tail" d="M 29 -36 q 8 4 6 22"/>
    <rect class="cow" x="-20" y="-42" width="52" height="31" rx="12"/>
    <path class="horns" d="M -42 -56 q 2 11 19 10 q 17 1 19 -10"/>
    <ellipse class="fringe" cx="-23" cy="-42" rx="16" ry="3.5"/>
    <rect class="cow" x="-33" y="-49" width="20" height="26" rx="8"/>
    <path
      class="fringe"
      d="M -34 -36 q -1 -15 11 -15 q 12 0 11 15 l -4 -3 l -3 4 l -4 -4 l -4 4 l -3 -4 z"
    />
    <rect class="muzzle" x="-31" y="-31" width="16" height="10" rx="5"/>
    <path class="nostrils" d="M -26 -26.5 v 1 M -20 -26.5 v 1"/>
  </g>
}

// A pit in the road with bars across it, seen from their ends, and a sign to warn of it.
pub view CattleGrid(x: F64, length: F64, spacing: Spacing) {
  live gap = 2.2 * F64(spacing.centimeters)

  <g class="grid" transform="translate({x} {ground})">
    <rect class="gatepost" x="-7" y="-104" width="5" height="104"/>
    <path class="sign" d="M -4.5 -138 l 23 39 h -46 z"/>
    <path class="sign-bars" d="M -11.5 -105 v -8 m 7 8 v -14 m 7 14 v -8"/>
    <rect class="pit" width={length} height="33"/>
    <path class="concrete" d="M 0 0 V 33 H {length} V 0"/>
    <path class="beam" d="M 0 13 H {length}"/>
    // Each bar is a dash of no length, with round ends.
    <path class="bars" d="M 12 6 H {length - 8.0}" stroke-dasharray="0 {@gap}"/>
  </g>
}
