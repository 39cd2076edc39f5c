// Finds the new records that have to be held back, if a file isn't to cost any test records.
part proofs/screening

import ./dataset { Dataset, Record }
import ./divide { Divide, find_exposed, is_exposed }
import ./leaks { Leak }
import ./links { Tag, keeps_tags_together, share_a_tag }

pub data Screening {
  held: List<Size>,     // The records' numbers, which are in order of id.
  averted: List<Leak>,  // A leak that each of them would cause.
  remaining: Int,       // How many test records the known records' new links withdraw.
  spared: Int,          // How many more the whole file would withdraw.
}

// Says that a record is linked to one of the `known` training records by those records' links
// alone.
spec fn leaks_anyway(dataset: Dataset, known: Int, number: Int) -> Bool {
  is_exposed(dataset.records, dataset.tags.filter(tag => tag.record < known), number, known)
}

// Says that a new record shares a link value with a test record that doesn't leak anyway.
spec fn is_doubtful(dataset: Dataset, known: Int, number: Int) -> Bool {
  opaque
  number >= known and any tested in 0..known {
    not leaks_anyway(dataset, known, tested) and share_a_tag(dataset.tags, number, tested)
  }
}

// Says that a record is linked to a training record with no help from the doubtful ones.
spec fn leaks_beyond_doubt(dataset: Dataset, known: Int, number: Int) -> Bool {
  opaque
  tags = dataset.tags.filter(tag => not is_doubtful(dataset, known, tag.record))
  is_exposed(dataset.records, tags, number, known)
}

spec fn is_held(dataset: Dataset, known: Int, number: Int) -> Bool {
  opaque
  is_doubtful(dataset, known, number) and any other in 0..dataset.records.size {
    share_a_tag(dataset.tags, number, other) and leaks_beyond_doubt(dataset, known, other)
  }
}

// Says that a record is linked to a training record if all but those that are left out have their
// links.
spec fn leaks_without(dataset: Dataset, known: Int, left_out: [Size], number: Int) -> Bool {
  tags = dataset.tags.filter(tag => not left_out.has(tag.record))
  is_exposed(dataset.records, tags, number, known)
}

// Says that keeping this one of the held-back records would withdraw another test record.
spec fn costs_another(dataset: Dataset, known: Int, held: [Size], one: Int) -> Bool {
  opaque
  any number, record in dataset.records {
    number < known
      and record.side == :test
      and not leaks_without(dataset, known, held, number)
      and leaks_without(dataset, known, held.filter(other => other != one), number)
  }
}

// `after` is the version that the whole file would make from `before`.
pub fn screen(before: Divide, after: Divide) -> Screening {
  require before.standings.size <= after.standings.size

  claim every number in result.held { before.standings.size <= number < after.standings.size }
  claim every number in 0..after.standings.size {
    result.held.has(number) == is_held(after.dataset, before.standings.size, number)
  }

  // The kept records cost no test record that the known ones' links alone wouldn't.
  claim every number in 0..before.standings.size {
    leaks_without(after.dataset, before.standings.size, result.held, number)
      == leaks_anyway(after.dataset, before.standings.size, number)
  }

  // Any one held-back record would cost another.
  claim every one in result.held {
    costs_another(after.dataset, before.standings.size, result.held, one)
  }

  // The counts are of the test records that the kept records withdraw, and that the whole file
  // does.
  claim result.remaining == before.list(:test).count(number => {
    leaks_without(after.dataset, before.standings.size, result.held, number)
  })

  claim result.remaining + result.spared
    == before.list(:test).count(number => after.standings[number] == :withdrawn)

  dataset = after.dataset
  known = before.standings.size

  // The known records' new links count first.
  leaked = find_exposed_among(dataset, known, number => number < known)

  // This and the three like it tie each list of marks to its rule above.
  prove every number, each in leaked { each == leaks_anyway(dataset, known, number) }
  tested = List.filled_by(leaked.size, number => number < known and not leaked[number])
  doubts = find_shared(dataset.tags, tested, List.filled_by(tested.size, number => number >= known))
  prove every number, doubt in doubts { (doubt is not none) == is_doubtful(dataset, known, number) }

  exposed = find_exposed_among(dataset, known, number => doubts[number] is none)
  prove every number, each in exposed { each == leaks_beyond_doubt(dataset, known, number) }
  dangers = find_shared(dataset.tags, exposed, doubts.map(doubt => doubt is not none))
  prove every number, danger in dangers { (danger is not none) == is_held(dataset, known, number) }
  var held = List<Size>()
  for number, danger in dangers {
    if danger is not none { held.push(number) }
  }

  proof kept_records_cost_nothing(dataset, known, held)
  prove every one in held { costs_another(dataset, known, held, one) } by {
    held_record_costs_another(dataset, known, held, one)
  }

  active = before.list(:test)
  remaining = active.count(number => leaked[number])
  spared = active.count(number => after.standings[number] == :withdrawn) - remaining
  Screening { averted: leaks.foresee(before, dataset, doubts, held), held, remaining, spared }
}

// Marks what's linked to a known training record, if only the included records have any links.
fn find_exposed_among(dataset: Dataset, known: Size, is_included: fn(Size) -> Bool) -> List<Bool> {
  find_exposed(dataset.records, dataset.tags.filter(tag => is_included(tag.record)), known)
}

// For each candidate that shares a link value with a marked record, finds that record's tag.
fn find_shared(tags: [Tag], marked: [Bool], candidates: [Bool]) -> List<Size?> {
  require candidates.size == marked.size, every tag in tags { tag.record < marked.size }

  claim result.size == marked.size
  claim every number, found in result {
    (found is not none)
      == (candidates[number]
        and any other, is_marked in marked { is_marked and share_a_tag(tags, number, other) })
  }

  var marked_tags = Map<(Text, Text), Size>()
  for at, tag in tags {
    invariant every done in tags[..at] {
      if marked[done.record] { marked_tags.has((done.column, done.value)) }
    }

    invariant every key, _ in marked_tags {
      any other in tags {
        marked[other.record] and other.column == key.0 and other.value == key.1
      }
    }

    if marked[tag.record] { _ = marked_tags.get_or_insert((tag.column, tag.value), at) }
  }

  var shared = List<Size?>.filled(marked.size, none)
  for count, tag in tags {
    invariant shared.size == marked.size and every number, found in shared {
      (found is not none)
        == (candidates[number] and any done in tags[..count] {
          done.record == number and marked_tags.has((done.column, done.value))
        })
    }

    if candidates[tag.record] and marked_tags.get((tag.column, tag.value)) is some(at) {
      shared[tag.record] = at
    }
  }

  shared
}
