fn group(name: Str, labels: [(Text, Int)]) -> Group { Group { name, labels: Map.of_pairs(labels) } }

fn singles(label: Str, count: Size) -> List<Group> {
  List.filled_by(count, at => group("{label}{at}", [(label, 1)]))
}

test "a label with one group is trained on" {
  expect place([group("a", [("orchid", 5)])], Map(), each(1, 99)) == [:train]
}

test "a label with two groups is tested on the smaller, whatever the share" {
  groups = [group("a", [("orchid", 9)]), group("b", [("orchid", 2)])]
  expect place(groups, Map(), each(1, 20, 99)) == [:train, :test]
}

test "a group stays in training if it has all of some other label" {
  groups = [group("a", [("orchid", 9)]), group("b", [("orchid", 1), ("fern", 1)])]
  expect place(groups, Map(), 20) == [:test, :train]
}

test "the rarest label chooses first" {
  // Testing ash on its smallest group, a, would leave the yew with no group to spare.
  groups = [
    group("a", [("ash", 1), ("elm", 1)]),
    group("b", [("yew", 1), ("elm", 1)]),
    group("c", [("yew", 1), ("fern", 1)]),
    group("d", [("ash", 5)]),
    group("e", [("ash", 6)]),
  ]
  expect place(groups, Map(), 1) == [:train, :test, :train, :test, :train]
}

test "each label gets its share" {
  sides = place(singles("oak", 200) + singles("elm", 10), Map(), 20)
  expect sides[..200].count(side => side == :test) == 40
  expect sides[200..].count(side => side == :test) == 2
}

test "a common label doesn't drown out a rare one" {
  // Testing on the group would take the oak from 10 short to 5, and the yew from its share to 2
  // over.
  settled: Map<Text, Tally> =
    Map.of_pairs([("oak", Tally { train: 805, test: 190 }), ("yew", Tally { train: 6, test: 2 })])
  expect place([group("a", [("oak", 5), ("yew", 2)])], settled, 20) == [:train]
}

test "new groups make up for what earlier versions lack" {
  short: Map<Text, Tally> = Map.of_pairs([("oak", Tally { train: 40 })])
  expect place(singles("oak", 10), short, 20).all(side => side == :test)
  over: Map<Text, Tally> = Map.of_pairs([("oak", Tally { train: 20, test: 20 })])
  expect place(singles("oak", 10), over, 20).all(side => side == :train)
}

type Label = oak | elm | ash | yew | fern
type Few = Int where 0 <= it <= 3

test "every label is trained on, and is tested unless none of its groups can be spared" (
  drawn: List<(Label, List<Label>)>,
  earlier: List<(Label, Few, Few)>,
  percent: Percent,
) {
  var settled = Map<Text, Tally>(), groups = List<Group>()
  for (label, train, test) in earlier { settled[label.name] = Tally { train, test } }
  for at, (first, others) in drawn {
    var labels = Map<Text, Int>()
    for label in others.first_items(2) + [first] { labels.increment(label.name) }
    groups.push(Group { name: "g{at}", labels })
  }

  sides = place(groups, settled, percent)
  var totals = copy settled
  for at, each in groups {
    for label, count in each.labels {
      edit total = totals.get_or_insert(label, Tally {})
      if sides[at] == :train { total.train += count } else { total.test += count }
    }
  }

  for each in groups {
    is_needed = each.labels.any((label, count) => totals[label].train == count)
    for label, _ in each.labels {
      expect totals[label].train > 0
      expect totals[label].test > 0 or is_needed
    }
  }

  expect place(groups.reversed(), settled, percent) == sides.reversed()
}
