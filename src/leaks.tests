import ./dataset { Change, Record, Side }
import ./links { Tag }

fn oak(id: Str, side: Side) -> Record { Record { id, label: "oak", side } }
fn visit(record: Size, value: Str) -> Tag { Tag { record, column: "visit", value } }

fn start() -> Change {
  Change { arrivals: [oak("a", :train), oak("b", :test)], tags: [visit(0, "0"), visit(1, "end")] }
}

// Arrivals that link a to b, through `count` records in a row.
fn bridge(count: Size) -> Change {
  var change = Change {}
  for at in 0..count {
    change.arrivals.push(oak("n{at}", :train))
    change.tags.push(visit(2 + at, "{at}"))
    change.tags.push(visit(2 + at, if at + 1 == count { "end" } else { "{at + 1}" }))
  }

  change
}

fn chains(changes: [Change]) -> List<Text> {
  find(Divide.after(changes[..changes.size - 1]), Divide.after(changes)).map(leak => leak.chain)
}

test "a chain goes past the new arrival, to what was already trained on" {
  expect chains([start(), bridge(1)]) == ["b -[visit=end]- n0 -[visit=0]- a"]
}

test "the shortest chain is the one that's shown" {
  var change = bridge(3)
  change.tags.push(visit(1, "0"))
  expect chains([start(), change]) == ["b -[visit=0]- a"]
}

test "a long chain is cut short" {
  expect chains([start(), bridge(7)])[0].ends_with("n0 -[visit=0]- a")
  expect chains([start(), bridge(9)])[0].ends_with("n1 -[2 more]- a")
}

test "a leak is reported only by the version that finds it" {
  expect chains([start(), bridge(1), Change { arrivals: [oak("c", :test)] }]).is_empty()
}
