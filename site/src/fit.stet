// How a guess compares with what's been heard. It uses nothing that the player hasn't been told.
import ./crate { listen }
import ./shaking { Crossing, Level }

// The count of bottles comes first, since the clinks can't be judged until that's right.
pub type Fit = fits | wrong_bottles | wrong_clinks(in_guess: Int)

pub fn fit_of(guess: [Level], crate: [Level], crossing: Crossing) -> Fit {
  claim (result == :fits) == (listen(guess, crossing) == listen(crate, crossing))

  (guessed, heard) = (listen(guess, crossing), listen(crate, crossing))
  if guessed.rattles != heard.rattles { return :wrong_bottles }
  if guessed.clinks != heard.clinks { return :wrong_clinks(guessed.clinks) }
  :fits
}

// Trying guesses against a crossing tells no more about the crate than its reading did.
pub proof fn fit_gives_nothing_away(
  guess: [Level],
  crate: [Level],
  other: [Level],
  crossing: Crossing,
) {
  require listen(crate, crossing) == listen(other, crossing)

  claim fit_of(guess, crate, crossing) == fit_of(guess, other, crossing)
}

test "a guess can have the wrong bottles, or the right ones in the wrong order" {
  crossing = Crossing { speed: 90, spacing: :close }
  expect fit_of([1, 2, 3], [2, 1, 3], crossing) == :fits
  expect fit_of([1, 1, 3], [2, 1, 3], crossing) == :wrong_bottles
  expect fit_of([1, 3, 2], [2, 1, 3], crossing) == :wrong_clinks(0)
}
