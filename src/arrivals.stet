// Gives each new record its side. One that's linked to training joins it, and one that's linked
// only to test records joins them. The rest form new groups, whose sides placement.stet chooses.
import ./dataset { Change, Dataset, Record, Side, corrected }
import ./divide { find_trained_groups, is_exposed, standing }
import ./links { are_linked, find_groups }
import ./placement { Group, Percent, Tally }

// Says that the arrivals' sides cost no test record: one that's linked to an arrival in training is
// linked to a known training record too.
pub spec fn costs_no_test_record(known: Dataset, change: Change) -> Bool {
  (count, tags) = (known.records.size, known.tags + change.tags)
  every number, record in known.records {
    every at, arrival in change.arrivals {
      if record.side == :test and arrival.side == :train and are_linked(tags, number, count + at) {
        is_exposed(known.records, tags, number, count)
      }
    }
  }
}

pub fn place(known: Dataset, edit change: Change, test_percent: Percent) {
  // It changes nothing but their sides.
  claim change.tags == old change.tags and change.arrivals.size == old change.arrivals.size
  claim every at, was in old change.arrivals {
    change.arrivals[at].id == was.id and change.arrivals[at].label == was.label
  }

  claim costs_no_test_record(known, change)

  // A group goes by the number of its earliest record, so the new ones are from `known_count` on.
  known_count = known.records.size
  groups = find_groups(known_count + change.arrivals.size, known.tags + change.tags)
  has_training = find_trained_groups(known.records, groups)
  var side_of_group = has_training.map(has => if has { Side.train } else { Side.test })

  // Most files correct no label, and so need no copy of the records.
  var settled = if change.corrections.is_empty() {
    tally(known.records, groups, has_training)
  } else {
    tally(corrected(known.records, change.corrections), groups, has_training)
  }

  var new_groups = Map<Size, Group>()
  for at, arrival in change.arrivals {
    invariant every group, _ in new_groups { group >= known_count }

    group = groups[known_count + at]
    if group < known_count {
      settled.get_or_insert(arrival.label, Tally {}).add(side_of_group[group], 1)
    } else {
      edit new_group = new_groups.get_or_insert(group, Group { name: arrival.id, labels: Map() })
      new_group.labels.increment(arrival.label)
    }
  }

  chosen = placement.place(new_groups.values(), settled, test_percent)
  for at, group in new_groups.keys() {
    invariant side_of_group.size == groups.size and every known_group in 0..known_count {
      (side_of_group[known_group] == :train) == has_training[known_group]
    }

    side_of_group[group] = chosen[at]
  }

  for at, edit arrival in change.arrivals { arrival.side = side_of_group[groups[known_count + at]] }
}

// Counts the records that aren't withdrawn, by their labels.
fn tally(records: [Record], groups: [Size], has_training: [Bool]) -> Map<Text, Tally> {
  claim every _, each in result { each.train >= 0 and each.test >= 0 }

  var tallies = Map<Text, Tally>()
  for number, record in records {
    if standing(record, has_training[groups[number]]) != :withdrawn {
      tallies.get_or_insert(record.label, Tally {}).add(record.side, 1)
    }
  }

  tallies
}
