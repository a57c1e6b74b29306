// What the page goes by when it counts arrangements, checks a guess or gives a hint.
import ./driving
import ./session

// The page keeps its own counts back until the truck stops. A player's can't tell anything early.
pub live crossings = if session.is_counting { session.game.heard } else { driving.finished }
pub live counts = session.game.counts_to_go_by(session.crate, @crossings)
