fn plant(record: Size, value: Str) -> Tag { Tag { record, column: "plant", value } }
fn visit(record: Size, value: Str) -> Tag { Tag { record, column: "visit", value } }

test "records without tags are each a group" {
  expect find_groups(0, []).is_empty()
  expect find_groups(3, []) == [0, 1, 2]
}

test "links are followed through other records" {
  tags = [plant(0, "p"), visit(1, "v"), plant(2, "q"), plant(3, "p"), visit(3, "v")]
  expect find_groups(4, tags) == [0, 0, 2, 0]
}

test "the same value in two different columns is no link" {
  expect find_groups(2, [plant(0, "7"), visit(1, "7")]) == [0, 1]
}
