// Where the truck is during a run. Distances are in the scene's units. Times are in seconds from
// the first bar, so the run-up is before zero.
import ./road { Road }
import ./score { grid_seconds }

pub const run_up_seconds = 0.5
const run_off_seconds = 0.9

// When the truck comes to rest.
pub fn end_time(road: Road) -> F64 { grid_seconds(road) + run_off_seconds }
