import ./descriptions

pub fn rows(text: Str) -> List<Description> {
  descriptions.parse("id,label,plant,visit\n{text}", ["plant", "visit"]).rows
}

// Record a, of plant p, is in training. Record b, from visit v, is tested.
pub fn two_oaks() -> Dataset {
  arrivals: List<Record> = [
    Record { id: "a", label: "oak", side: :train },
    Record { id: "b", label: "oak", side: :test },
  ]
  tags: List<Tag> = [
    Tag { record: 0, column: "plant", value: "p" },
    Tag { record: 1, column: "visit", value: "v" },
  ]
  Dataset.after([Change { arrivals, tags }])
}

pub fn placed(text: Str) -> Text {
  change = plan(two_oaks(), rows(text), Policy { test_percent: 20 })
  change.arrivals.map(record => "{record.id}={record.side.name}").join(" ")
}

test "an arrival follows the records that it's linked to" {
  expect placed("c,oak,p,w\nd,oak,q,v\ne,oak,,w\nf,oak,q,") == "c=train d=test e=train f=test"
}

test "an arrival that's linked to both sides is trained on" {
  expect placed("c,oak,p,v\nd,oak,,v") == "c=train d=train"
}

test "a new group replaces the test records that the same batch withdraws" {
  expect placed("c,oak,p,\nd,oak,q,") == "c=train d=train"
  expect placed("c,oak,p,v\nd,oak,q,") == "c=train d=test"
}

test "arrivals that join training count toward their label's share" {
  joiners = List.filled_by(8, at => "j{at},oak,p,\n").join("")
  expect placed("c,oak,q,") == "c=train"
  expect placed("c,oak,q,\n{joiners}").starts_with("c=test j0=train")
}

test "an arrival that joins an earlier group gives its label that side" {
  expect placed("c,elm,p,\nd,elm,q,") == "c=train d=test"
  expect placed("c,elm,,v\nd,elm,q,\ne,elm,r,") == "c=test d=train e=train"
}

test "rows that say nothing new change nothing" {
  expect plan(two_oaks(), rows("b,oak,,V\na,oak,,\nb,oak,,v"), Policy { test_percent: 20 })
    .is_empty()
}

test "a record that's described again gains links, and loses none" {
  change = plan(two_oaks(), rows("b,oak,r,\nb,oak,q,"), Policy { test_percent: 20 })
  expect change.arrivals.is_empty()
  expect change.tags.map(tag => "{tag.record} {tag.column} {tag.value}")
    == ["1 plant q", "1 plant r"]
}

test "a record can't have two labels" {
  expect placed("a,elm,,") fails :changed_label(Description { line: 2, id: "a", .. }, "oak")
  expect placed("c,elm,,\nc,ash,,") fails :two_labels(Description { line: 3, .. }, "elm")
}

test "two rows that disagree are refused even when labels may be corrected" {
  policy = Policy { test_percent: 20, may_relabel: true }
  expect plan(
    two_oaks(),
    rows(each("a,elm,,\na,oak,,", "c,elm,,\nc,ash,,")),
    policy,
  ) fails :two_labels(_, "elm")
}

test "new groups are placed by the corrected labels" {
  policy = Policy { test_percent: 20, may_relabel: true }
  change = plan(two_oaks(), rows("b,elm,,\nc,oak,q,"), policy)
  expect change.corrections == [Correction { record: 1, label: "elm" }]
  expect change.arrivals == [Record { id: "c", label: "oak", side: :test }]
}

type Few = Int where 0 <= it <= 7

test "the order of the rows doesn't matter" (drawn: List<(Few, Few, Few)>) {
  lines = drawn.map(((id, plant, visit)) => "r{id},l{id % 2},p{id + plant},v{id * visit}")
  forward = plan(two_oaks(), rows(lines.join("\n")), Policy { test_percent: 30 })
  expect forward == plan(two_oaks(), rows(lines.reversed().join("\n")), Policy { test_percent: 30 })
}
