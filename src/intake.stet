// Works out the change that a batch of descriptions makes to the dataset.
import ./dataset { Change, Dataset, Record }
import ./descriptions { Description }
import ./links { Tag, find_groups }
import ./placement { Group, Percent, Tally }

// A row gives a record another label than it has, in the dataset or in an earlier row.
pub data LabelConflict { line: Size, id: Text, label: Text, other_label: Text }

// The result doesn't depend on the order of the rows, and is empty if they say nothing new.
pub fn plan(known: Dataset, rows: [Description], test_percent: Percent) -> Change {
  var change = find_news(known, rows)
  place_arrivals(known, edit change, test_percent)
  change
}

// Returns the new records and tags. The records are all in training until they've been placed.
fn find_news(known: Dataset, rows: [Description]) -> Change {
  var change = Change {}, seen_tags = Set.of(known.tags)
  for same_id in rows.sorted_by(row => row.id[..]).chunks_by(row => row.id[..]) {
    first = same_id[0]
    for row in same_id { check_label(row, first.label) }

    number = known.numbers.get(first.id) else known.records.size + change.arrivals.size
    if number < known.records.size {
      check_label(first, known.records[number].label)
    } else {
      change.arrivals.push(Record { id: first.id, label: first.label, side: :train })
    }

    for (column, value) in same_id.flat_map(row => row.links).sorted() {
      tag = Tag { record: number, column, value }
      if seen_tags.add(tag) { change.tags.push(tag) }
    }
  }

  change
}

fn check_label(row: Description, other_label: Str) {
  if row.label != other_label {
    fail LabelConflict { line: row.line, id: row.id, label: row.label, other_label }
  }
}

// An arrival that's linked to training joins it, and one that's linked only to test records joins
// them. The rest form new groups, whose sides are open to choice.
fn place_arrivals(known: Dataset, edit change: Change, test_percent: Percent) {
  known_count = known.records.size
  groups = find_groups(known_count + change.arrivals.size, known.tags + change.tags)
  var has_training = List.filled(known_count, false)
  for number, record in known.records {
    if record.side == :train { has_training[groups[number]] = true }
  }

  var settled = Map<Text, Tally>()
  for number, record in known.records {
    is_withdrawn = record.side == :test and has_training[groups[number]]
    if not is_withdrawn {
      settled.get_or_insert(record.label, Tally {}).add(record.side, 1)
    }
  }

  var new_groups = Map<Size, Group>()
  for at, edit arrival in change.arrivals {
    group = groups[known_count + at]
    if group < known_count {
      arrival.side = if has_training[group] { :train } else { :test }
      settled.get_or_insert(arrival.label, Tally {}).add(arrival.side, 1)
    } else {
      edit new_group = new_groups.get_or_insert(group, Group { name: arrival.id, labels: Map() })
      new_group.labels.increment(arrival.label)
    }
  }

  sides = placement.place(new_groups.values(), settled, test_percent)
  var side_of_group = Map<Size, dataset.Side>()
  for at, group in new_groups.keys() { side_of_group[group] = sides[at] }
  for at, edit arrival in change.arrivals {
    if side_of_group.get(groups[known_count + at]) is some(side) { arrival.side = side }
  }
}
