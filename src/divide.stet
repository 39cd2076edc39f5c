// Decides which list each record is on. A withdrawal is never stored. It follows from the links, so
// no mistake in placing records can leave a leak on the test list.
import ./dataset { Change, Dataset, Record }
import ./links { Tag, are_linked, find_groups }

pub type Standing = train | test | withdrawn

// Says that a record is linked to a training record that's among the first `count` to arrive.
pub spec fn is_exposed(records: [Record], tags: [Tag], number: Int, count: Int) -> Bool {
  any other, record in records {
    other < count and record.side == :train and are_linked(tags, number, other)
  }
}

pub fn find_exposed(records: [Record], tags: [Tag], count: Size) -> List<Bool> {
  require count <= records.size, every tag in tags { tag.record < records.size }

  claim result.size == records.size
  claim every number, exposed in result { exposed == is_exposed(records, tags, number, count) }

  groups = find_groups(records.size, tags)
  has_training = find_trained_groups(records[..count], groups)
  groups.map(group => has_training[group])
}

// Marks each group that has one of these records in training. `groups` may go on past them.
pub fn find_trained_groups(records: [Record], groups: [Size]) -> List<Bool> {
  claim result.size == groups.size and every group, has in result {
    has == any number, record in records { record.side == :train and groups.get(number) == group }
  }

  var has_training = List.filled(groups.size, false)
  for number, record in records {
    if record.side == :train { has_training[groups[number]] = true }
  }

  has_training
}

// One version's dataset, with the list that each of its records is on.
pub type Divide { pub readonly dataset: Dataset, pub readonly standings: List<Standing> }
  claim @standings.size == @dataset.records.size
  // The training list has just the records that were placed in training.
  claim every number, record in @dataset.records {
    (@standings[number] == :train) == (record.side == :train)
  }
  // A test record is withdrawn exactly if it's linked to a training record.
  claim every number, record in @dataset.records {
    (@standings[number] == :withdrawn)
      == (record.side == :test
        and is_exposed(@dataset.records, @dataset.tags, number, @dataset.records.size))
  }

pub fn Divide.after(changes: [Change]) -> Divide {
  claim if succeeds { identical(result.dataset, Dataset.after(changes)) }

  dataset = Dataset.after(changes)
  exposed = find_exposed(dataset.records, dataset.tags, dataset.records.size)
  standings =
    List.filled_by(exposed.size, number => standing(dataset.records[number], exposed[number]))
  Divide { dataset, standings }
}

pub fn standing(record: Record, is_linked_to_training: Bool) -> Standing {
  if record.side == :train { :train } else if is_linked_to_training { :withdrawn } else { :test }
}

// Returns the numbers of the records on a list, in their order of arrival.
pub fn Divide.list(self, wanted: Standing) -> List<Size> {
  claim every number in result { number < @standings.size and @standings[number] == wanted }
  claim every number, each in @standings {
    if each == wanted { result.has(number) }
  }

  claim result.all_distinct(number => number)

  var numbers = List<Size>()
  for number, each in @standings {
    if each == wanted { numbers.push(number) }
  }

  numbers
}

// No active test record is linked, directly or through others, to a training record.
pub proof fn test_list_has_no_leak(divide: Divide) {
  claim every tested in divide.list(:test) {
    every trained in divide.list(:train) { not are_linked(divide.dataset.tags, tested, trained) }
  }
}

// An id that's on the training list of one version isn't on the test list of any other.
pub proof fn trained_is_never_tested(changes: [Change], a: Size, b: Size) {
  require a <= changes.size, b <= changes.size

  claim if Divide.after(changes[..a]) returns first and Divide.after(changes[..b]) returns second {
    every trained in first.list(:train) {
      every tested in second.list(:test) {
        first.dataset.records[trained].id != second.dataset.records[tested].id
      }
    }
  }
}
