// What the page says of the player's guess, going by what they've been told or have counted.
import ./fit { fit_of }
import ./known
import ./session
import ./words

// The numbers of the crossings that rule the guess out.
live misfits = misfit_numbers()
pub live is_ruled_out = not @misfits.is_empty()

fn misfit_numbers() -> List<Text> {
  guess = session.guess else return []
  var numbers = List<Text>()
  for index, crossing in session.game.heard {
    if known.crossings.has(crossing) and fit_of(guess, known.counts, crossing).is_misfit() {
      numbers.push("{index + 1}")
    }
  }

  numbers
}

pub fn text() -> Text {
  empty = session.game.bottles.count(bottle => bottle.level is none)
  if empty == session.road.slots {
    return "Pick a level on each bottle. Either way around will do."
  }

  if empty > 0 {
    return "{empty.with_noun("bottle is", "bottles are")} still empty."
  }

  if known.crossings.is_empty() { return "There's no trace to check it against yet." }
  if not @is_ruled_out {
    blanks = known.counts.count(count => count.number is none)
    if blanks > 0 {
      return "Nothing rules it out, but {blanks.with_noun("count is", "counts are")} blank."
    }

    return "It fits every {if session.is_counting { "count" } else { "trace" }} so far."
  }

  "It doesn't fit {words.crossings(@misfits)}."
}
