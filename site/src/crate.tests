// This shakes levels 2 and 3.
const between_two_and_three = Crossing { speed: 150, spacing: :close }

test "neighbors clink only when both are shaking" {
  expect listen([2, 3, 1], between_two_and_three) == Reading { rattles: [0, 1, 1, 0, 0], clinks: 1 }
  expect listen([2, 1, 4], between_two_and_three) == Reading { rattles: [0, 1, 0, 0, 0], clinks: 0 }
}

test "bottles don't clink across a still one, or around the ends of the crate" {
  expect listen([2, 1, 3], between_two_and_three) == Reading { rattles: [0, 1, 1, 0, 0], clinks: 0 }
}

test "a bottle can clink with both of its neighbors, even at its own level" {
  expect listen([3, 3, 2, 5, 3], between_two_and_three)
    == Reading { rattles: [0, 1, 3, 0, 0], clinks: 2 }
}

test "a crate sounds like its mirror image" (crate: List<Level>, crossing: Crossing) {
  expect listen(crate.reversed(), crossing) == listen(crate, crossing)
}

expect is_same_or_mirrored([1, 2, 3], [1, 2, 3])
expect is_same_or_mirrored([1, 2, 3], [3, 2, 1])
expect not is_same_or_mirrored([1, 2, 3], [2, 3, 1])
