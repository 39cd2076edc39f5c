// Works out the change that a batch of descriptions makes to the dataset.
import ./dataset { Change, Correction, Dataset, Record }
import ./descriptions { Description }
import ./links { Tag, find_groups }
import ./placement { Group, Percent, Tally }

pub type Problem =
  | two_labels(row: Description, other_label: Text)
  | changed_label(row: Description, old_label: Text)
  | has_test_records

pub fn Problem.message(self) -> Text {
  match self {
    :two_labels(row, other_label) =>
      "line {row.line}: {row.id} is labeled '{row.label}' here, and '{other_label}' above"
    :changed_label(row, old_label) =>
      "line {row.line}: {row.id} is labeled '{row.label}', but was '{old_label}'; "
        + "if that's a correction, use --relabel"
    :has_test_records => "--trained can only be used before the split has test records"
  }
}

pub data Policy {
  test_percent: Percent,
  // A changed label may mean that an id was reused for another picture, so it has to be asked for.
  may_relabel: Bool = false,
  is_trained: Bool = false,  // Models from before the split have been trained on the whole batch.
}

// The result doesn't depend on the order of the rows, and is empty if they say nothing new.
pub fn plan(known: Dataset, rows: [Description], policy: Policy) -> Change {
  claim if succeeds and policy.is_trained {
    every record in result.arrivals { record.side == :train }
  }

  // Only a link can withdraw a test record, so one in such a batch would stay on the list.
  if policy.is_trained and known.records.any(record => record.side == :test) {
    fail Problem.has_test_records
  }

  var change = find_news(known, rows, policy.may_relabel)
  if not policy.is_trained { place_arrivals(known, edit change, policy.test_percent) }
  change
}

// Returns the new records, tags and labels. The records are in training until they've been placed.
fn find_news(known: Dataset, rows: [Description], may_relabel: Bool) -> Change {
  var change = Change {}, seen_tags = Set.of(known.tags)
  for same_id in rows.sorted_by(row => row.id[..]).chunks_by(row => row.id[..]) {
    first = same_id[0]
    for row in same_id {
      if row.label != first.label { fail Problem.two_labels(row, first.label) }
    }

    number = known.numbers.get(first.id) else known.records.size + change.arrivals.size
    if number >= known.records.size {
      change.arrivals.push(Record { id: first.id, label: first.label, side: :train })
    } else if first.label != known.records[number].label {
      if not may_relabel {
        fail Problem.changed_label(first, known.records[number].label)
      }

      change.corrections.push(Correction { record: number, label: first.label })
    }

    for (column, value) in same_id.flat_map(row => row.links).sorted() {
      tag = Tag { record: number, column, value }
      if seen_tags.add(tag) { change.tags.push(tag) }
    }
  }

  change
}

// An arrival that's linked to training joins it, and one that's linked only to test records joins
// them. The rest form new groups, whose sides are open to choice.
fn place_arrivals(known: Dataset, edit change: Change, test_percent: Percent) {
  known_count = known.records.size
  groups = find_groups(known_count + change.arrivals.size, known.tags + change.tags)
  var has_training = List.filled(known_count, false)
  for number, record in known.records {
    if record.side == :train { has_training[groups[number]] = true }
  }

  var labels = known.records.map(record => record.label[..])
  for correction in change.corrections { labels[correction.record] = correction.label[..] }

  var settled = Map<Text, Tally>()
  for number, record in known.records {
    is_withdrawn = record.side == :test and has_training[groups[number]]
    if not is_withdrawn {
      settled.get_or_insert(labels[number], Tally {}).add(record.side, 1)
    }
  }

  var new_groups = Map<Size, Group>()
  for at, edit arrival in change.arrivals {
    group = groups[known_count + at]
    if group < known_count {
      arrival.side = if has_training[group] { :train } else { :test }
      settled.get_or_insert(arrival.label, Tally {}).add(arrival.side, 1)
    } else {
      edit new_group = new_groups.get_or_insert(group, Group { name: arrival.id, labels: Map() })
      new_group.labels.increment(arrival.label)
    }
  }

  sides = placement.place(new_groups.values(), settled, test_percent)
  var side_of_group = Map<Size, dataset.Side>()
  for at, group in new_groups.keys() { side_of_group[group] = sides[at] }
  for at, edit arrival in change.arrivals {
    if side_of_group.get(groups[known_count + at]) is some(side) { arrival.side = side }
  }
}
