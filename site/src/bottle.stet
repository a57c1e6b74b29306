// One bottle, drawn in a box that's 40 wide and 124 high.
import ./road { Road }
import ./shaking { Level }

const outline =
  "M 15 8 V 22 C 15 31 2 31 2 44 V 115 q 0 7 7 7 H 31 q 7 0 7 -7 V 44 C 38 31 25 31 25 22 V 8 z"

// A bottle with no level is drawn empty. The road's top level reaches the shoulder.
pub view Bottle(road: Road, level: Level?) {
  <path class="glass" d={outline}/>
  if level is some(filled) {
    surface = 122.0 - 80.0 * F64(filled) / F64(road.levels)
    <path
      class="liquid level-{filled}"
      d="M 3.5 {surface.round_to(1)} V 115 q 0 5.5 5.5 5.5 H 31 q 5.5 0 5.5 -5.5 V {surface.round_to(1)} z"
    />
  }
  <path class="shine" d="M 7.5 48 V 108"/>
  <rect class="lip" x="13" y="3" width="14" height="6" rx="2.5"/>
}
