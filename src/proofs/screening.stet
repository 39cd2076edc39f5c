// Why the rule for holding records back spares every test record that it can, and holds back no
// more.
part of screening

spec fn holds_by_rule(dataset: Dataset, known: Int, held: [Size]) -> Bool {
  0 <= known <= dataset.records.size
    and (every number in held { known <= number < dataset.records.size })
    and every number in 0..dataset.records.size {
      held.has(number) == is_held(dataset, known, number)
    }
}

proof fn exposure_spreads(records: [Record], tags: [Tag], known: Int, a: Int, b: Int) {
  require share_a_tag(tags, a, b)
  claim is_exposed(records, tags, a, known) == is_exposed(records, tags, b, known)

  links.linked_directly(tags, a, b)  // A link goes both ways.
  links.linked_directly(tags, b, a)
  prove every other in 0..records.size {
    links.are_linked(tags, a, other) == links.are_linked(tags, b, other)
  } by {
    links.linked_through(tags, a, b, other)
    links.linked_through(tags, b, a, other)  // And the same from b.
  }
}

proof fn exposure_grows(records: [Record], tags: [Tag], more: [Tag], known: Int, number: Int) {
  require every tag in tags { more.has(tag) }
  claim if is_exposed(records, tags, number, known) { is_exposed(records, more, number, known) }
}

proof fn training_is_exposed(records: [Record], tags: [Tag], known: Int) {
  claim every number, record in records {
    if number < known and record.side == :train { is_exposed(records, tags, number, known) }
  }

  prove every number in 0..records.size { links.are_linked(tags, number, number) } by {
    links.linked_to_itself(tags, number)
  }
}

// If all of training is marked, and no link leaves the marked records, then only they are exposed.
proof fn exposure_stays_inside(records: [Record], tags: [Tag], known: Int, marks: [Bool]) {
  require marks.size == records.size, keeps_tags_together(marks, tags)
  require every number, record in records {
    if number < known and record.side == :train { marks[number] }
  }

  claim every number, is_marked in marks {
    if is_exposed(records, tags, number, known) { is_marked }
  }

  prove every number in 0..marks.size {
    every other in 0..marks.size {
      if links.are_linked(tags, number, other) { marks[number] == marks[other] }
    }
  } by {
    links.links_stay_in_group(marks, tags, number, other)
  }
}

spec fn is_apart_from_tests(dataset: Dataset, known: Int, number: Int) -> Bool {
  if number < known {
    leaks_anyway(dataset, known, number)
  } else {
    not is_doubtful(dataset, known, number)
  }
}

// Every link from a test record is to another, or to a doubtful record.
proof fn doubt_surrounds_tests(dataset: Dataset, known: Int) {
  require 0 <= known <= dataset.records.size
  claim every number in 0..dataset.records.size {
    if leaks_beyond_doubt(dataset, known, number) { is_apart_from_tests(dataset, known, number) }
  }

  known_tags = dataset.tags.filter(tag => tag.record < known)
  tags = dataset.tags.filter(tag => not is_doubtful(dataset, known, tag.record))
  marks = range_list(0, dataset.records.size).map(each => is_apart_from_tests(dataset, known, each))
  prove every x in tags {
    every y in tags {
      if x.column == y.column and x.value == y.value { marks.get(x.record) == marks.get(y.record) }
    }
  } by {
    prove share_a_tag(dataset.tags, x.record, y.record)
    prove share_a_tag(dataset.tags, y.record, x.record)
    if x.record < known and y.record < known {
      exposure_spreads(dataset.records, known_tags, known, x.record, y.record)
    }
  }

  training_is_exposed(dataset.records, known_tags, known)
  exposure_stays_inside(dataset.records, tags, known, marks)
}

// The doubtful records that are kept have no link to what's exposed without them.
proof fn kept_records_cost_nothing(dataset: Dataset, known: Int, held: [Size]) {
  require holds_by_rule(dataset, known, held)
  claim every number in 0..known {
    leaks_without(dataset, known, held, number) == leaks_anyway(dataset, known, number)
  }

  known_tags = dataset.tags.filter(tag => tag.record < known)
  sure_tags = dataset.tags.filter(tag => not is_doubtful(dataset, known, tag.record))
  tags = dataset.tags.filter(tag => not held.has(tag.record))
  marks = range_list(0, dataset.records.size).map(each => leaks_beyond_doubt(dataset, known, each))
  doubt_surrounds_tests(dataset, known)
  prove every x in tags {
    every y in tags {
      if x.column == y.column and x.value == y.value and marks[x.record] { marks[y.record] }
    }
  } by {
    prove not is_held(dataset, known, y.record)
    exposure_spreads(dataset.records, sure_tags, known, x.record, y.record)
  }

  training_is_exposed(dataset.records, sure_tags, known)
  exposure_stays_inside(dataset.records, tags, known, marks)
  prove every number in 0..known {
    if leaks_anyway(dataset, known, number) { leaks_without(dataset, known, held, number) }
  } by {
    exposure_grows(dataset.records, known_tags, tags, known, number)
  }
}

// It shares one value with a test record, and one with a record that's exposed without it.
proof fn held_record_costs_another(dataset: Dataset, known: Int, held: [Size], one: Int) {
  require holds_by_rule(dataset, known, held), 0 <= one < dataset.records.size
  require is_held(dataset, known, one)
  claim costs_another(dataset, known, held, one)

  others = held.filter(other => other != one)
  sure_tags = dataset.tags.filter(tag => not is_doubtful(dataset, known, tag.record))
  tags = dataset.tags.filter(tag => not others.has(tag.record))
  prove every tag in sure_tags { tags.has(tag) }
  prove every other in 0..dataset.records.size {
    if share_a_tag(dataset.tags, one, other) and leaks_beyond_doubt(dataset, known, other) {
      is_exposed(dataset.records, tags, one, known)
    }
  } by {
    exposure_grows(dataset.records, sure_tags, tags, known, other)
    exposure_spreads(dataset.records, tags, known, one, other)
  }

  prove is_exposed(dataset.records, tags, one, known)  // So keeping it links it to training.
  prove every tested in 0..known {
    if share_a_tag(dataset.tags, one, tested) { leaks_without(dataset, known, others, tested) }
  } by {
    // The test record that made it doubtful is now exposed through it.
    exposure_spreads(dataset.records, tags, known, one, tested)
  }

  training_is_exposed(dataset.records, dataset.tags.filter(tag => tag.record < known), known)
  kept_records_cost_nothing(dataset, known, held)
}
