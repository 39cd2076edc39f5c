fn oak(id: Str, side: Side) -> Record { Record { id, label: "oak", side } }

test "changes add up in order, and the latest correction wins" {
  tag = Tag { record: 0, column: "plant", value: "p" }
  dataset = Dataset.after([
    Change { arrivals: [oak("b", :train)] },
    Change { arrivals: [oak("a", :test)], corrections: [Correction { record: 0, label: "ash" }] },
    Change { tags: [tag], corrections: [Correction { record: 0, label: "elm" }] },
  ])

  expect dataset.records == [Record { id: "b", label: "elm", side: :train }, oak("a", :test)]
  expect dataset.tags == [tag]
  expect dataset.numbers.get("a") == 1
}

test "a record can't arrive twice" {
  changes = [Change { arrivals: [oak("a", :train)] }, Change { arrivals: [oak("a", :test)] }]
  expect Dataset.after(changes) fails :repeated_id
}

test "a tag or a correction has to be about a record" {
  tag = Tag { record: 0, column: "plant", value: "p" }
  expect Dataset.after([Change { tags: [tag] }]) fails :unknown_record
  correction = Correction { record: 0, label: "elm" }
  expect Dataset.after([Change { corrections: [correction] }]) fails :unknown_record
}
