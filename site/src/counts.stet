// What a listener counts. The page's advice is worked out from these counts and not from the crate,
// so it can't tell more than they do.
import json { Json }
import ./crate { listen }
import ./packing { sound_alike }
import ./road { Road }
import ./shaking { Crossing, Level }

// A level has as many bottles on one crossing as on any other, so they all share its count.
pub type Subject = bottles(Level) | clinks(Crossing)

pub Subject is Json

// `number` is none while the count is blank.
pub data Count { subject: Subject, number: Int? }

// What a perfect listener would count, if this were the crate.
pub fn Subject.number_in(self, crate: [Level]) -> Int {
  match self {
    :bottles(level) => crate.count(it => it == level)
    :clinks(crossing) => listen(crate, crossing).clinks
  }
}

// The highest number that can be written for it.
pub fn Subject.most_on(self, road: Road) -> Int {
  if self is :bottles(_) { road.slots } else { road.slots - 1 }
}

pub fn Subject.is_heard_on(self, crossing: Crossing) -> Bool {
  match self {
    :bottles(level) => crossing.shakes(level)
    :clinks(counted) => counted == crossing
  }
}

// Each level shaken so far has a count, and so do each crossing's clinks.
pub spec fn is_counted(subject: Subject, road: Road, heard: [Crossing]) -> Bool {
  match subject {
    :bottles(level) => level <= road.levels and heard.any(crossing => crossing.shakes(level))
    :clinks(crossing) => heard.has(crossing)
  }
}

// All that there is to count on these crossings, with the levels first.
pub fn subjects_of(road: Road, heard: [Crossing]) -> List<Subject> {
  claim every subject: Subject { result.has(subject) == is_counted(subject, road, heard) }

  shaken = road.all_levels().filter(level => heard.any(it => it.shakes(level)))
  shaken.map(level => Subject.bottles(level)) + heard.map(crossing => Subject.clinks(crossing))
}

// These are the counts for those crossings, and each has the crate's own number.
pub spec fn are_true(counts: [Count], road: Road, crate: [Level], heard: [Crossing]) -> Bool {
  every count in counts {
    is_counted(count.subject, road, heard) and count.number == count.subject.number_in(crate)
  }
    and every subject: Subject {
      if is_counted(subject, road, heard) {
        any count in counts { count.subject == subject }
      }
    }
}

pub fn true_counts(road: Road, crate: [Level], heard: [Crossing]) -> List<Count> {
  claim are_true(result, road, crate, heard)

  subjects_of(road, heard).map(subject => Count { subject, number: subject.number_in(crate) })
}

// A blank rules nothing out.
pub fn Count.rules_out(self, row: [Level]) -> Bool {
  @number is some(number) and number != @subject.number_in(row)
}

// A blank isn't right.
pub fn Count.is_right_for(self, crate: [Level]) -> Bool { @number == @subject.number_in(crate) }

pub fn agrees_with(row: [Level], counts: [Count]) -> Bool {
  not counts.any(count => count.rules_out(row))
}

// Two crates sound the same on a crossing exactly if they agree on all that's counted on it.
pub proof fn reading_is_its_counts(a: [Level], b: [Level], crossing: Crossing) {
  claim (listen(a, crossing) == listen(b, crossing)) == every subject: Subject {
    if subject.is_heard_on(crossing) { subject.number_in(a) == subject.number_in(b) }
  }

  prove Subject.clinks(crossing).is_heard_on(crossing)
  prove every level: Level {
    (listen(a, crossing).rattles_at(level) == listen(b, crossing).rattles_at(level))
      == (not Subject.bottles(level).is_heard_on(crossing)
        or Subject.bottles(level).number_in(a) == Subject.bottles(level).number_in(b))
  }
}

// Nothing that's heard on a crossing goes uncounted.
pub proof fn no_subject_is_missed(
  road: Road,
  a: [Level],
  b: [Level],
  heard: [Crossing],
  crossing: Crossing,
) {
  require road.allows(a) and road.allows(b) and heard.has(crossing)

  claim (listen(a, crossing) == listen(b, crossing)) == every subject: Subject {
    if is_counted(subject, road, heard) and subject.is_heard_on(crossing) {
      subject.number_in(a) == subject.number_in(b)
    }
  }

  // A level that the road doesn't have has no count, but neither crate has a bottle at it.
  reading_is_its_counts(a, b, crossing)
}

// The true counts say just what the crossings' readings do, no more and no less.
pub proof fn counts_tell_what_was_heard(
  counts: [Count],
  road: Road,
  crate: [Level],
  other: [Level],
  heard: [Crossing],
) {
  require road.allows(crate) and road.allows(other) and are_true(counts, road, crate, heard)

  claim agrees_with(other, counts) == sound_alike(other, crate, heard)

  spec is_same = every subject: Subject {
    if is_counted(subject, road, heard) { subject.number_in(other) == subject.number_in(crate) }
  }

  prove every crossing in heard {
    (listen(other, crossing) == listen(crate, crossing)) == every subject: Subject {
      if is_counted(subject, road, heard) and subject.is_heard_on(crossing) {
        subject.number_in(other) == subject.number_in(crate)
      }
    }
  } by {
    no_subject_is_missed(road, other, crate, heard, crossing)
  }

  prove is_same == agrees_with(other, counts)
}

test "a level is counted once however often it's shaken, and each crossing's clinks on their own" {
  (low, high) = (Crossing { speed: 90, spacing: :close }, Crossing { speed: 150, spacing: :close })
  expect true_counts(:orchard, [2, 2, 1, 4], [high, low]) == [
    Count { subject: :bottles(1), number: 1 },
    Count { subject: :bottles(2), number: 2 },
    Count { subject: :bottles(3), number: 0 },
    Count { subject: :clinks(high), number: 1 },
    Count { subject: :clinks(low), number: 2 },
  ]
}
