// What the page goes by when it counts arrangements, checks a guess or gives a hint.
import ./counts { true_counts }
import ./driving
import ./session

pub live crossings = driving.finished
pub live counts = true_counts(session.road, session.crate, @crossings)
