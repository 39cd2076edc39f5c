// Finds the test records on which the models of two versions can fairly be compared.
import ./dataset { assignments_are_permanent, keeps_assignments }
import ./divide { Divide, find_exposed, is_exposed }
import ./ledger { Ledger }
import ./links { are_linked }

pub data Comparison {
  known: Divide,  // The version whose links and labels were used.
  fair: List<Size>,
  leaked: Int,  // How many are on both test lists, but have since been linked to their training.
  unshared: Int,  // How many are on just one of the two.
  new_labels: Int,  // How many of the fair ones have a label that only one of them was trained on.
}

// `as_of` is the version whose knowledge counts. A link that's found late shows that a record was
// unfair all along. But a record that was withdrawn only for what arrived after both versions is
// still unseen by their models, so it stays.
pub fn compare(ledger: Ledger, earlier: Int, later: Int, as_of: Int) -> Comparison {
  require earlier <= later <= as_of

  // Each record is on both test lists, and isn't linked to one that's on either training list.
  claim if succeeds
      and ledger.divide_at(earlier) returns first
      and ledger.divide_at(later) returns second
      and ledger.divide_at(as_of) returns known {
    every number in result.fair {
      first.list(:test).has(number)
        and second.list(:test).has(number)
        and (every trained in first.list(:train) {
          not are_linked(known.dataset.tags, number, trained)
        })
        and (every trained in second.list(:train) {
          not are_linked(known.dataset.tags, number, trained)
        })
    }
  }

  // No fair record is left out, and versions that can be rebuilt are never refused.
  claim if ledger.divide_at(earlier) returns first
      and ledger.divide_at(later) returns second
      and ledger.divide_at(as_of) returns known {
    succeeds and identical(result.known, known) and every number in first.list(:test) {
      result.fair.has(number)
        or not second.list(:test).has(number)
        or any trained in second.list(:train) { are_linked(known.dataset.tags, number, trained) }
    }
  }

  // None is listed twice.
  claim if succeeds { result.fair.all_distinct(number => number) }

  first = ledger.divide_at(earlier)
  second = ledger.divide_at(later)
  known = ledger.divide_at(as_of)
  prove keeps_assignments(first.dataset.records, second.dataset.records) by {
    assignments_are_permanent(ledger.changes, earlier, later)
  }

  prove keeps_assignments(second.dataset.records, known.dataset.records) by {
    assignments_are_permanent(ledger.changes, later, as_of)
  }

  shared = first.list(:test).filter(number => second.standings[number] == :test)

  // Training only grows, so the later version's covers the earlier one's.
  exposed = find_exposed(known.dataset.records, known.dataset.tags, second.standings.size)
  fair = shared.filter(number => not exposed[number])
  prove shared.all_distinct(number => number)
  prove fair.all_distinct(number => number)
  prove every number in fair {
    not is_exposed(known.dataset.records, known.dataset.tags, number, second.standings.size)
  }

  prove every trained in first.list(:train) {
    trained < second.standings.size and known.dataset.records[trained].side == :train
  }

  prove every trained in second.list(:train) {
    trained < second.standings.size and known.dataset.records[trained].side == :train
  }

  prove every number in shared {
    fair.has(number)
      or any trained in second.list(:train) { are_linked(known.dataset.tags, number, trained) }
  }

  first_labels = trained_labels(first)
  second_labels = trained_labels(second)
  new_labels = fair.count(number => {
    label = known.dataset.records[number].label
    first_labels.has(label) != second_labels.has(label)
  })

  unshared = first.list(:test).size + second.list(:test).size - 2 * shared.size
  Comparison { leaked: shared.size - fair.size, unshared, new_labels, fair, known }
}

fn trained_labels(divide: Divide) -> Set<Text> {
  Set.of(divide.list(:train).map(number => divide.dataset.records[number].label))
}
