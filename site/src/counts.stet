// What a listener counts. The page's advice is worked out from these counts and not from the crate,
// so it can't tell more than they do.
import json { Json }
import ./crate { listen }
import ./packing { sound_alike }
import ./road { Road }
import ./shaking { Crossing, Level }

// A level has as many bottles on one crossing as on any other, so they all share its count.
pub type Subject = bottles(Level) | clinks(Crossing)

pub Subject is Json

// `number` is none while the count is blank.
pub data Count { subject: Subject, number: Int? }

// What a perfect listener would count, if this were the crate.
pub fn Subject.number_in(self, crate: [Level]) -> Int {
  match self {
    :bottles(level) => crate.count(it => it == level)
    :clinks(crossing) => listen(crate, crossing).clinks
  }
}

// The highest number that can be written for it.
pub fn Subject.most_on(self, road: Road) -> Int {
  if self is :bottles(_) { road.slots } else { road.slots - 1 }
}

pub fn Subject.is_heard_on(self, crossing: Crossing) -> Bool {
  match self {
    :bottles(level) => crossing.shakes(level)
    :clinks(counted) => counted == crossing
  }
}

// All that there is to count on these crossings, with the levels first.
pub fn subjects_of(road: Road, heard: [Crossing]) -> List<Subject> {
  claim every level: Level {
    result.has(:bottles(level)) == (level <= road.levels and heard.any(it => it.shakes(level)))
  }

  claim every crossing: Crossing { result.has(:clinks(crossing)) == heard.has(crossing) }

  shaken = road.all_levels().filter(level => heard.any(it => it.shakes(level)))
  shaken.map(level => Subject.bottles(level)) + heard.map(crossing => Subject.clinks(crossing))
}

pub fn true_counts(road: Road, crate: [Level], heard: [Crossing]) -> List<Count> {
  subjects_of(road, heard).map(subject => Count { subject, number: subject.number_in(crate) })
}

// A blank rules nothing out.
pub fn Count.rules_out(self, row: [Level]) -> Bool {
  @number is some(number) and number != @subject.number_in(row)
}

// A blank isn't right.
pub fn Count.is_right_for(self, crate: [Level]) -> Bool { @number == @subject.number_in(crate) }

pub fn agrees_with(row: [Level], counts: [Count]) -> Bool {
  not counts.any(count => count.rules_out(row))
}

// The true counts say just what the crossings' readings do, no more and no less.
pub proof fn counts_tell_what_was_heard(
  road: Road,
  crate: [Level],
  other: [Level],
  heard: [Crossing],
) {
  require road.allows(crate) and road.allows(other)

  claim agrees_with(other, true_counts(road, crate, heard)) == sound_alike(other, crate, heard)
  claim if sound_alike(other, crate, heard) {
    true_counts(road, other, heard) == true_counts(road, crate, heard)
  }
}

test "a level is counted once however often it's shaken, and each crossing's clinks on their own" {
  (low, high) = (Crossing { speed: 90, spacing: :close }, Crossing { speed: 150, spacing: :close })
  expect true_counts(:orchard, [2, 2, 1, 4], [high, low]) == [
    Count { subject: :bottles(1), number: 1 },
    Count { subject: :bottles(2), number: 2 },
    Count { subject: :bottles(3), number: 0 },
    Count { subject: :clinks(high), number: 1 },
    Count { subject: :clinks(low), number: 2 },
  ]
}
