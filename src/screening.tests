import ./dataset { Change, Record }
import ./descriptions
import ./intake

// Record a is in training. Records b and c are tested, and w was withdrawn for a's visit.
fn start() -> Change {
  var change = Change {}
  for number, id in ["a", "b", "c", "w"] {
    change.arrivals.push(Record { id, label: "oak", side: if id == "a" { :train } else { :test } })
    change.tags.push(Tag { record: number, column: "plant", value: "p{id}" })
    change.tags.push(Tag { record: number, column: "visit", value: "v{id.replace("w", "a")}" })
  }

  change
}

fn screen_rows(rows: Str) -> (Screening, Divide) {
  before = Divide.after([start()])
  batch = descriptions.parse("id,label,plant,visit\n{rows}", ["plant", "visit"])
  change = intake.plan(before.dataset, batch.rows, intake.Policy { test_percent: 20 })
  after = Divide.after([start(), change])
  (screen(before, after), after)
}

// Returns the ids that are held back, and how many test records are spared and how many leak.
fn screened(rows: Str) -> (Text, Int, Int) {
  (found, after) = screen_rows(rows)
  ids = found.held.map(number => after.dataset.records[number].id[..])
  (ids.join(" "), found.spared, found.remaining)
}

test "only a record that's linked to both sides is held back" {
  expect screened("") == ("", 0, 0)
  expect screened("x,oak,pa,v1\ny,oak,pb,v2\nz,oak,,") == ("", 0, 0)
  expect screened("x,oak,pa,vb") == ("x", 1, 0)
}

test "a value only counts in its own column" {
  expect screened("x,oak,vb,va\ny,oak,pb,pa") == ("", 0, 0)
}

test "the way to training may be through withdrawn records and new ones" {
  expect screened("x,oak,pw,vb") == ("x", 1, 0)
  expect screened("x,oak,pb,v1\ny,oak,p1,v1\nz,oak,p1,va") == ("x", 1, 0)
}

test "a record whose only way to training is through a doubtful one is kept" {
  expect screened("x,oak,pa,vb\ny,oak,p1,vb") == ("x", 1, 0)
  expect screened("x,oak,pb,va\nx,oak,,v1\ny,oak,pc,v1") == ("x", 2, 0)
  expect screened("x,oak,pb,va\nx,oak,,v1\ny,oak,pc,v2\nz,oak,p1,v1\nz,oak,,v2") == ("x", 2, 0)
}

test "a new group that add would train on isn't training yet" {
  expect screened("x,elm,p1,v1\ny,oak,pb,v1") == ("", 0, 0)
}

test "each of several records that would cost one test record is held back" {
  expect screened("y,oak,pa,vb\nx,oak,pb,va") == ("x y", 1, 0)
}

test "the known records' new links count first" {
  expect screened("b,oak,pa,\nx,oak,pb,va") == ("", 0, 1)
  expect screened("b,oak,pa,\nx,oak,pc,vb") == ("x", 1, 1)
  expect screened("b,oak,p1,\na,oak,,v1\nx,oak,p1,v1") == ("x", 1, 0)
}

fn chains(rows: Str) -> List<Text> { screen_rows(rows).0.averted.map(leak => leak.chain) }

test "each held-back record has its own chain, in order of its id" {
  expect chains("y,oak,pa,vb\nx9,oak,pb,va\nx10,oak,pw,vc") == [
    "c -[visit=vc]- x10 -[plant=pw]- w -[visit=va]- a",
    "b -[plant=pb]- x9 -[visit=va]- a",
    "b -[visit=vb]- y -[plant=pa]- a",
  ]
}

test "a chain doesn't go through a doubtful record, though that would be shorter" {
  expect chains("x,oak,pa,vb\ny,oak,p1,vb\nz1,oak,p1,v1\nz2,oak,pw,v1")[1]
    == "b -[visit=vb]- y -[plant=p1]- z1 -[visit=v1]- z2 -[plant=pw]- w -[visit=va]- a"
}

// Links b to a by x, and then by `count` other new records in a row.
fn long_way(count: Size) -> Text {
  var rows = "x,oak,pb,v{count}\n"
  for at in 1..=count {
    rows.add("n{at},oak,,v{at}\nn{at},oak,,{if at == 1 { "va" } else { "v{at - 1}" }}\n")
  }

  rows
}

test "a chain is cut short after eight links, counting the one from the test record" {
  expect chains(long_way(6))[0].ends_with("n1 -[visit=va]- a")
  expect chains(long_way(7))[0].ends_with("n2 -[visit=v1]- n1 -[1 more]- a")
  expect chains(long_way(9))[0].ends_with("n3 -[3 more]- a")
}
