// The game that's being played, and the settings for its next crossing.
import ./game { Game }
import ./packing { Seed }
import ./shaking { Crossing, Spacing, Speed }

pub var game = Game(:dairy, new_seed())
pub live road = @game.road

// The crossing that the controls are set to.
pub var chosen = Crossing { speed: 90, spacing: :close }

fn new_seed() -> Seed { Random.below(1_000_000) }

pub fn set_speed(speed: Speed) { @chosen.speed = speed }

pub fn set_spacing(spacing: Spacing) { @chosen.spacing = spacing }
