// All that's known about the records at one version, and the change that each version makes to it.
import ./links { Tag }

// Where a record was placed when it arrived. It never changes.
pub type Side = train | test

pub data Record { id: Text, label: Text, side: Side }

pub data Correction { record: Size, label: Text }

// What one version adds. Its tags may be about its own arrivals, or about earlier records.
pub data Change {
  arrivals: List<Record> = [],
  tags: List<Tag> = [],
  corrections: List<Correction> = [],
}

pub fn Change.is_empty(self) -> Bool {
  @arrivals.is_empty() and @tags.is_empty() and @corrections.is_empty()
}

pub type InvalidChange = repeated_id | unknown_record

pub type Dataset {
  pub readonly records: List<Record> = [],
  pub readonly tags: List<Tag> = [],
  pub readonly numbers: Map<Text, Size> = Map(),  // Each record's position, by its id.
}
  // No two records have the same id.
  claim every number, record in @records { @numbers.get(record.id) == number }
  claim every id, number in @numbers { number < @records.size and @records[number].id == id }
  claim every tag in @tags { tag.record < @records.size }

// Says that `later` begins with the records of `earlier`, each with the same id on the same side.
pub spec fn keeps_assignments(earlier: [Record], later: [Record]) -> Bool {
  earlier.size <= later.size and every number, record in earlier {
    later[number].id == record.id and later[number].side == record.side
  }
}

pub fn Dataset.after(changes: [Change]) -> Dataset {
  // Every record is where it was first placed, and no link is forgotten.
  claim if succeeds {
    result.records.size == changes.flat_map(change => change.arrivals).size
      and keeps_assignments(changes.flat_map(change => change.arrivals), result.records)
      and result.tags == changes.flat_map(change => change.tags)
  }

  var records = List<Record>(), tags = List<Tag>()
  for change in changes {
    records.extend(change.arrivals)
    tags.extend(change.tags)
  }

  var numbers = Map<Text, Size>()
  numbers.reserve(records.size)
  for number, record in records {
    if numbers.has(record.id) { fail InvalidChange.repeated_id }
    numbers[record.id] = number
  }

  if tags.any(tag => tag.record >= records.size) { fail InvalidChange.unknown_record }
  for change in changes {
    if change.corrections.any(each => each.record >= records.size) {
      fail InvalidChange.unknown_record
    }

    records = corrected(records, change.corrections)
  }

  Dataset { records, tags, numbers }
}

pub fn corrected(take records: List<Record>, corrections: [Correction]) -> List<Record> {
  claim result.size == (old records).size and keeps_assignments(old records, result)

  for correction in corrections { records[correction.record].label = correction.label }
  records
}

// A later version has every record of an earlier one, with the same number, id and side.
pub proof fn assignments_are_permanent(changes: [Change], earlier: Int, later: Int) {
  require 0 <= earlier <= later <= changes.size

  claim if Dataset.after(changes[..earlier]) returns was
      and Dataset.after(changes[..later]) returns now {
    keeps_assignments(was.records, now.records)
  }
}
