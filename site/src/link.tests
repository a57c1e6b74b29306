import random

// These are the disguises of 1 2 3 and 2 3 1 on Dairy Lane.
const one_two_three = 19_720
const two_three_one = 768_730

test "a packed crate's code reads back, with or without a stamp" (stamp: Stamp?) {
  packing = Packing.by_hand(one_two_three, stamp)
  expect read_code(code_of(:dairy, packing)) == some((Road.dairy, packing))
}

test "a stamped code has ten letters, and no digit to show a level" (
  disguise: Disguise,
  stamp: Stamp,
) {
  label = label_of(disguise, stamp)
  expect label.size == 10 and label.bytes.all(letter => letter is 'a'..='z')
}

test "a stamped code that's cut short, too long, out of range or another road's is broken" {
  expect read_code("moor-packed-jddvhvkktb") == some((Road.moor, Packing.by_hand(316_343, 421_700)))
  label = each("jddvhvkkt", "jddvhvkktbb", "jddvhvkkta", "vvvvvvvvvv", "kgjpkcpqpr", "jddvhvkké")
  expect read_code("moor-packed-{label}") is none
}

test "a right guess's code shares no more letters with the one that was sent than a wrong one's" {
  sent = label_of(one_two_three, each(0, 421_700, 999_999))
  var rng = random.new(1), lead = [0; 10]
  for _ in 0..4000 {
    stamp = rng.below(1_000_000)
    (right, wrong) = (label_of(one_two_three, stamp), label_of(two_three_one, stamp))
    for at in 0..10 {
      if right[at] == sent[at] { lead[at] += 1 }
      if wrong[at] == sent[at] { lead[at] -= 1 }
    }
  }

  // Each matches about 250 times by chance, and the two then differ by about 22.
  expect lead.all(count => count.abs() < 90)
}

expect fresh_stamp(999_999, :by_hand(one_two_three, 999_999)) == 0
