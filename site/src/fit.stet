// How a guess compares with what's been counted. It uses nothing that the player hasn't been told.
import ./counts { Count, no_subject_is_missed, reading_is_its_counts, true_counts }
import ./crate { listen }
import ./road { Road }
import ./shaking { Crossing, Level }

// The count of bottles comes first, since the clinks can't be judged until that's right.
// A row is undecided if nothing in it rules the guess out, but it has a blank.
pub type Fit = fits | undecided | wrong_bottles | wrong_clinks(in_guess: Int)

pub fn Fit.is_misfit(self) -> Bool { self is :wrong_bottles | :wrong_clinks(_) }

pub fn fit_of(guess: [Level], counts: [Count], crossing: Crossing) -> Fit {
  // A blank rules nothing out, but its row never fits.
  claim result.is_misfit() == any count in counts {
    count.subject.is_heard_on(crossing)
      and count.number is not none
      and count.number != count.subject.number_in(guess)
  }

  claim (result == :fits) == every count in counts {
    if count.subject.is_heard_on(crossing) { count.number == count.subject.number_in(guess) }
  }

  claim (result == :wrong_bottles) == any count in counts {
    count.subject is :bottles(_) and count.subject.is_heard_on(crossing) and count.rules_out(guess)
  }

  claim if result is :wrong_clinks(in_guess) { in_guess == listen(guess, crossing).clinks }

  row = counts.filter(count => count.subject.is_heard_on(crossing))
  broken = row.filter(count => count.rules_out(guess))
  if broken.any(count => count.subject is :bottles(_)) { return :wrong_bottles }
  if not broken.is_empty() { return :wrong_clinks(listen(guess, crossing).clinks) }
  if row.any(count => count.number is none) { :undecided } else { :fits }
}

// By the true counts, a guess fits a crossing exactly if it would have sounded as the crate did.
pub proof fn fit_follows_the_reading(
  road: Road,
  guess: [Level],
  crate: [Level],
  heard: [Crossing],
  crossing: Crossing,
) {
  require road.allows(guess) and road.allows(crate) and heard.has(crossing)

  claim (fit_of(guess, true_counts(road, crate, heard), crossing) == :fits)
    == (listen(guess, crossing) == listen(crate, crossing))

  no_subject_is_missed(road, guess, crate, heard, crossing)
}

// Trying guesses against a crossing tells no more about the crate than its reading did.
pub proof fn fit_gives_nothing_away(
  road: Road,
  guess: [Level],
  crate: [Level],
  other: [Level],
  heard: [Crossing],
  crossing: Crossing,
) {
  require listen(crate, crossing) == listen(other, crossing)

  claim fit_of(guess, true_counts(road, crate, heard), crossing)
    == fit_of(guess, true_counts(road, other, heard), crossing)

  reading_is_its_counts(crate, other, crossing)
}

test "a guess can have the wrong bottles, or the right ones in the wrong order" {
  crossing = Crossing { speed: 90, spacing: :close }
  counts = true_counts(:dairy, [2, 1, 3], [crossing])
  expect fit_of([1, 2, 3], counts, crossing) == :fits
  expect fit_of([1, 1, 3], counts, crossing) == :wrong_bottles
  expect fit_of([1, 3, 2], counts, crossing) == :wrong_clinks(0)
}
