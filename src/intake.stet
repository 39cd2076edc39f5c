// Finds what's new in a batch of descriptions, as a change to the dataset.
import ./arrivals { costs_no_test_record }
import ./dataset { Change, Correction, Dataset, Record, Side }
import ./descriptions { Description, Link }
import ./links { Tag }
import ./placement { Percent }
import ./spellings { Respelling, find_respelling, has_value, is_respelling }

pub type Problem =
  | two_labels(row: Description, other_label: Text)
  | changed_label(row: Description, old_label: Text)
  | has_test_records
  | respelled(Respelling)

pub fn Problem.message(self) -> Text {
  match self {
    :two_labels(row, other_label) =>
      "line {row.line}: {row.id} is labeled '{row.label}' here, and '{other_label}' above"
    :changed_label(row, old_label) =>
      "line {row.line}: {row.id} is labeled '{row.label}', but was '{old_label}'; "
        + "if that's a correction, use --relabel"
    :has_test_records => "--trained can only be used before the split has test records"
    :respelled(respelling) => respelling.message()
  }
}

pub data Policy {
  test_percent: Percent,
  // A changed label may mean that an id was reused for another picture, so it has to be asked for.
  may_relabel: Bool = false,
  // The side for every arrival, whatever its links and the share: training for --trained, when
  // models from before the split have seen the batch, and test for --test, which the caller then
  // has to pass through `testability.check`. With none, `arrivals.place` chooses.
  side: Side? = none,
}

// Says that one of the records has this row's id, and a tag for each of its links.
pub spec fn has_row(records: [Record], tags: [Tag], row: Description) -> Bool {
  any number, record in records {
    record.id == row.id and every link in row.links { has_link(tags, number, link) }
  }
}

pub spec fn has_link(tags: [Tag], number: Int, link: Link) -> Bool {
  any tag in tags {
    tag.record == number and tag.column == link.column and tag.value == link.value
  }
}

// Says that one of the rows gives this tag to its record.
pub spec fn is_described(records: [Record], tag: Tag, rows: [Description]) -> Bool {
  tag.record < records.size and any row in rows {
    row.id == records[tag.record].id
      and row.links.has(Link { column: tag.column, value: tag.value })
  }
}

// Says that the change leaves out no record or link of these rows, and makes none up.
pub spec fn takes_in(known: Dataset, change: Change, rows: [Description]) -> Bool {
  records = known.records + change.arrivals
  (every row in rows { has_row(records, known.tags + change.tags, row) })
    and (every tag in change.tags { is_described(records, tag, rows) })
    and (every record in change.arrivals {
      any row in rows { row.id == record.id and row.label == record.label }
    })
}

// Says that a column only has two spellings of a value after the change if it had both before.
spec fn respells_nothing(known: Dataset, change: Change) -> Bool {
  (records, tags) = (known.records + change.arrivals, known.tags + change.tags)
  every column: Text, value: Text, other: Text {
    if is_respelling(column, value, other)
        and has_value(records, tags, column, value)
        and has_value(records, tags, column, other) {
      has_value(known.records, known.tags, column, value)
    }
  }
}

// The result doesn't depend on the order of the rows, and is empty if they say nothing new.
pub fn plan(known: Dataset, rows: [Description], policy: Policy) -> Change {
  claim if succeeds { takes_in(known, result, rows) }
  claim if succeeds { respells_nothing(known, result) }
  claim if succeeds { costs_no_test_record(known, result) }
  claim if succeeds {
    find_news(known, rows, policy.may_relabel) returns news and result.tags == news.tags
  }

  claim if succeeds and policy.side is some(side) {
    every record in result.arrivals { record.side == side }
  }

  // Only a link can withdraw a test record, so one in such a batch would stay on the list.
  if policy.side == :train and known.records.any(record => record.side == :test) {
    fail Problem.has_test_records
  }

  var change = find_news(known, rows, policy.may_relabel)
  if find_respelling(known, rows) is some(found) { fail Problem.respelled(found) }
  if policy.side is some(side) {
    for edit arrival in change.arrivals { arrival.side = side }
  } else {
    arrivals.place(known, edit change, policy.test_percent)
  }

  change
}

// Returns the new records, tags and labels. The records are in training until they've been placed.
fn find_news(known: Dataset, rows: [Description], may_relabel: Bool) -> Change {
  claim if succeeds { takes_in(known, result, rows) }
  claim if succeeds {
    every record in result.arrivals { record.side == :train }
  }

  var change = Change {}, seen_tags = Set.of(known.tags)
  sorted = rows.sorted_by(row => row.id[..])
  runs = sorted.chunks_by(row => row.id[..])
  prove every row in rows { sorted.has(row) }
  prove every row in sorted { rows.has(row) }
  prove every row in sorted {
    any run in runs { run.has(row) }
  }

  prove every run in runs {
    every row in run { rows.has(row) }
  }

  prove every run in runs {
    every row in run { row.id == run[0].id }
  }

  for done, same_id in runs {
    invariant every tag in seen_tags { (known.tags + change.tags).has(tag) }
    invariant every run in runs[..done] {
      every row in run {
        has_row(known.records + change.arrivals, known.tags + change.tags, row)
      }
    }

    invariant every tag in change.tags { is_described(known.records + change.arrivals, tag, rows) }
    invariant every record in change.arrivals {
      record.side == :train
        and any row in rows { row.id == record.id and row.label == record.label }
    }

    first = same_id[0]
    for row in same_id {
      if row.label != first.label { fail Problem.two_labels(row, first.label) }
    }

    number = known.numbers.get(first.id) else known.records.size + change.arrivals.size
    if number >= known.records.size {
      change.arrivals.push(Record { id: first.id, label: first.label, side: :train })
    } else if first.label != known.records[number].label {
      if not may_relabel {
        fail Problem.changed_label(first, known.records[number].label)
      }

      change.corrections.push(Correction { record: number, label: first.label })
    }

    prove (known.records + change.arrivals)[number].id == first.id
    add_new_tags(edit change.tags, edit seen_tags, number, same_id)
    prove every row in same_id {
      every link in row.links { has_link(known.tags + change.tags, number, link) }
    }
  }

  change
}

// Tags a record with the links of its rows, except for those that have been seen.
fn add_new_tags(edit tags: List<Tag>, edit seen: Set<Tag>, record: Size, rows: [Description]) {
  claim (old tags).is_prefix_of(tags)
  claim every tag in seen { (old seen).has(tag) or tags.has(tag) }
  claim every row in rows {
    every link in row.links {
      seen.has(Tag { record, column: link.column, value: link.value })
    }
  }

  claim every at in (old tags).size..tags.size {
    tags[at].record == record and any row in rows {
      row.links.has(Link { column: tags[at].column, value: tags[at].value })
    }
  }

  for Link { column, value } in rows.flat_map(row => row.links).sorted() {
    tag = Tag { record, column, value }
    if seen.add(tag) { tags.push(tag) }
  }
}
