// Refuses a file for `add --test` unless all its new records can be tested.
import ./dataset { Record }
import ./divide { Divide }
import ./leaks { Leak }
import ./links { are_linked, find_groups }

pub type Problem =
  | linked_to_training(count: Size, nearest: Leak)
  | untrained_labels(count: Size, first: Record)

pub fn Problem.message(self) -> Text {
  match self {
    :linked_to_training(count, nearest) =>
      "--test can't be used, as {count.with_noun("new record is", "new records are")} linked to "
        + "training: {nearest.chain}; leave {nearest.id} out, or correct the links"
    :untrained_labels(count, first) =>
      "--test would leave {count.with_noun("label", "labels")} with nothing to train on, starting "
        + "with '{first.label}' on {first.id}; leave that label's records out, or train on others first"
  }
}

// `after` is the version that follows `before`, with every arrival on the test side. What can't be
// tested is refused and not trained on, since one picture would cost its whole group for good.
pub fn check(before: Divide, after: Divide) {
  proved require before.standings.size <= after.standings.size
  proved require every number, record in after.dataset.records {
    if number >= before.standings.size { record.side == :test }
  }

  claim succeeds == tests_arrivals(after, before.standings.size)

  known = before.standings.size
  linked = after.list(:withdrawn).filter(number => number >= known)
  if not linked.is_empty() {
    fail Problem.linked_to_training(linked.size, leaks.nearest(before, after.dataset, linked))
  }

  untrained = find_untrained(after, known).map(number => after.dataset.records[number])
  if untrained.first() is some(first) {
    fail Problem.untrained_labels(Set.of(untrained.map(record => record.label)).size, first)
  }
}

// Returns the records whose label isn't trained on, in the groups that have no `known` record.
fn find_untrained(divide: Divide, known: Size) -> List<Size> {
  proved require known <= divide.standings.size
  claim every number in result { known <= number < divide.standings.size }
  claim every number, record in divide.dataset.records {
    result.has(number)
      == (is_in_new_group(divide, known, number) and not is_trained_on(divide, record.label))
  }

  records = divide.dataset.records
  trained = Set.of(divide.list(:train).map(number => records[number].label[..]))
  prove every number, record in records {
    if record.side == :train {
      divide.list(:train).has(number) and trained.has(record.label)
    }
  }

  prove every record in records {
    trained.has(record.label) == is_trained_on(divide, record.label)
  }

  groups = find_groups(records.size, divide.dataset.tags)
  var untrained = List<Size>()
  for number, record in records {
    if groups[number] >= known and not trained.has(record.label) { untrained.push(number) }
  }

  untrained
}

// Says that all but the first `known` records are on the test list, and that each label in a new
// group is trained on.
pub spec fn tests_arrivals(divide: Divide, known: Int) -> Bool {
  every number, record in divide.dataset.records {
    if number >= known {
      divide.standings[number] == :test
        and (is_trained_on(divide, record.label) or not is_in_new_group(divide, known, number))
    }
  }
}

// Says that a record has no link to any of the first `known` to arrive, and isn't one of them.
spec fn is_in_new_group(divide: Divide, known: Int, number: Int) -> Bool {
  every other in 0..known { not are_linked(divide.dataset.tags, number, other) }
}

spec fn is_trained_on(divide: Divide, label: Text) -> Bool {
  any record in divide.dataset.records { record.side == :train and record.label == label }
}
