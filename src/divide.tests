import ./dataset { Side }
import ./links { Tag }

fn oak(id: Str, side: Side) -> Record { Record { id, label: "oak", side } }
fn plant(record: Size, value: Str) -> Tag { Tag { record, column: "plant", value } }
fn visit(record: Size, value: Str) -> Tag { Tag { record, column: "visit", value } }

fn first_month() -> Change {
  Change {
    arrivals: [oak("a", :train), oak("b", :test), oak("c", :test), oak("d", :test)],
    tags: [plant(0, "p"), visit(1, "v"), plant(1, "q"), plant(2, "q")],
  }
}

test "without a link to training, each record is where it was placed" {
  divide = Divide.after([first_month()])
  expect divide.list(:train) == [0] and divide.list(:test) == [1, 2, 3]
}

test "an arrival that bridges the divide withdraws the whole test group" {
  bridge = Change { arrivals: [oak("e", :train)], tags: [plant(4, "p"), visit(4, "v")] }
  divide = Divide.after([first_month(), bridge])
  expect divide.standings == [:train, :withdrawn, :withdrawn, :test, :train]
}

test "a link that's found between two old records withdraws too" {
  expect Divide.after([first_month(), Change { tags: [plant(3, "p")] }]).list(:withdrawn) == [3]
}

test "a record that's wrongly placed beside training never reaches the test list" {
  misplaced = Change { arrivals: [oak("e", :test)], tags: [plant(4, "p")] }
  expect Divide.after([first_month(), misplaced]).list(:test) == [1, 2, 3]
}
