import ./descriptions

pub fn rows(text: Str) -> List<Description> {
  descriptions.parse("id,label,plant,visit\n{text}", ["plant", "visit"]).rows
}

// Record a, of plant p, is in training. Record b, from visit v, is tested.
pub fn two_oaks() -> Dataset {
  arrivals: List<Record> = [
    Record { id: "a", label: "oak", side: :train },
    Record { id: "b", label: "oak", side: :test },
  ]
  tags: List<Tag> = [
    Tag { record: 0, column: "plant", value: "p" },
    Tag { record: 1, column: "visit", value: "v" },
  ]
  Dataset.after([Change { arrivals, tags }])
}

pub fn placed(text: Str) -> Text {
  change = plan(two_oaks(), rows(text), Policy { test_percent: 20 })
  change.arrivals.map(record => "{record.id}={record.side.name}").join(" ")
}

test "rows that say nothing new change nothing" {
  expect plan(two_oaks(), rows("b,oak,,V\na,oak,,\nb,oak,,v"), Policy { test_percent: 20 })
    .is_empty()
}

test "a record that's described again gains links, and loses none" {
  change = plan(two_oaks(), rows("b,oak,r,\nb,oak,q,"), Policy { test_percent: 20 })
  expect change.arrivals.is_empty()
  expect change.tags.map(tag => "{tag.record} {tag.column} {tag.value}")
    == ["1 plant q", "1 plant r"]
}

test "a record can't have two labels" {
  expect placed("a,elm,,") fails :changed_label(Description { line: 2, id: "a", .. }, "oak")
  expect placed("c,elm,,\nc,ash,,") fails :two_labels(Description { line: 3, .. }, "elm")
}

test "two rows that disagree are refused even when labels may be corrected" {
  policy = Policy { test_percent: 20, may_relabel: true }
  expect plan(
    two_oaks(),
    rows(each("a,elm,,\na,oak,,", "c,elm,,\nc,ash,,")),
    policy,
  ) fails :two_labels(_, "elm")
}

type Few = Int where 0 <= it <= 7

test "the order of the rows doesn't matter" (drawn: List<(Few, Few, Few)>) {
  lines = drawn.map(((id, plant, visit)) => "r{id},l{id % 2},p{id + plant},v{id * visit}")
  forward = plan(two_oaks(), rows(lines.join("\n")), Policy { test_percent: 30 })
  expect forward == plan(two_oaks(), rows(lines.reversed().join("\n")), Policy { test_percent: 30 })
}
