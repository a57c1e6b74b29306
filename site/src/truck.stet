// The flatbed truck, which stays in the middle of the scene while the country slides by.
import math { tau }
import ./landscape { ground }
import ./motion { wheelbase }

pub const front_wheel_x = 545.0
const wheel_radius = 29.0

// `bounce` is how far the body has sunk on its springs. The children stand on the middle of the
// bed.
pub view Truck(traveled: F64, bounce: F64, children: view()) {
  <g class="body" transform="translate(0 {bounce})">
    <path class="headlight" d="M 622 246 L 800 214 V 325 H 770 L 622 260 z"/>
    <rect class="chassis" x="175" y="268" width="440" height="24" rx="5"/>
    <g transform="translate(305 254)">children()</g>
    <rect class="paint" x="150" y="254" width="312" height="20" rx="4"/>
    <path class="stripe" d="M 160 264 H 452"/>
    <path
      class="paint"
      d="M 464 290 V 188 q 0 -14 14 -14 h 44 q 13 0 18 12 l 16 41 l 48 6 q 18 3 18 21 V 290 z"
    />
    <path class="window" d="M 478 228 V 192 q 0 -6 6 -6 h 36 q 7 0 10 7 l 13 35 z"/>
    <Driver/>
    <path class="stripe" d="M 478 240 h 13 M 580 246 v 13 m 9 -12 v 12 m 9 -11 v 11"/>
    <rect class="lamp" x="616" y="244" width="10" height="17" rx="5"/>
    <rect class="bumper" x="600" y="281" width="32" height="11" rx="5"/>
    <path class="fender" d="M {front_wheel_x - 42.0} 294 a 42 40 0 0 1 84 0 z"/>
    <path class="fender" d="M {front_wheel_x - wheelbase - 40.0} 294 a 41 40 0 0 1 80 0 z"/>
  </g>
  <Wheel x={front_wheel_x - wheelbase} traveled={traveled}/>
  <Wheel x={front_wheel_x} traveled={traveled}/>
}

view Driver() {
  <path class="coat" d="M 488 228 q 2 -11 14 -11 q 12 0 14 11 z"/>
  <circle class="face" cx="503" cy="208" r="10"/>
  <path class="coat" d="M 492 205 q 0 -11 12 -10 q 8 1 15 10 z"/>
  <circle class="chassis" cx="508" cy="209" r="1.3"/>
}

view Wheel(x: F64, traveled: F64) {
  <g transform="translate({x} {ground - wheel_radius}) rotate({360.0 * traveled / (tau * wheel_radius)})">
    <circle class="tire" r={wheel_radius}/>
    <circle class="hub" r="16"/>
    <path class="spokes" d="M 0 -11 V 11 M -11 0 H 11"/>
    <circle class="paint" r="5"/>
  </g>
}
