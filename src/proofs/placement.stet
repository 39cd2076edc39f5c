// Lemmas about moving groups from training to test.
part of placement

// Says that the tallies are what the sides make them.
spec fn Draft.adds_up(self, groups: [Group], settled: Map<Text, Tally>) -> Bool {
  @sides.size == groups.size and every label: Text {
    count_in(@tallies, label, :train) == total(groups, @sides, settled, label, :train)
      and count_in(@tallies, label, :test) == total(groups, @sides, settled, label, :test)
  }
}

spec fn Draft.trains_on_all(self, groups: [Group]) -> Bool {
  every group in groups {
    every label, _ in group.labels { count_in(@tallies, label, :train) > 0 }
  }
}

spec fn Draft.spares(self, group: Group) -> Bool {
  every label, count in group.labels { count_in(@tallies, label, :train) > count }
}

spec fn Draft.needs(self, groups: [Group], needed: Set<Size>) -> Bool {
  every at in needed { at < groups.size and not @spares(groups[at]) }
}

// Says that a label is tested, or that none of its groups can be spared.
spec fn Draft.has_tried(self, groups: [Group], label: Text) -> Bool {
  count_in(@tallies, label, :test) > 0 or every group in groups {
    if group.labels.has(label) { not @spares(group) }
  }
}

spec fn Draft.follows(self, was: Draft) -> Bool {
  every label: Text {
    count_in(@tallies, label, :train) <= count_in(was.tallies, label, :train)
      and count_in(@tallies, label, :test) >= count_in(was.tallies, label, :test)
  }
}

spec fn Draft.has_moved(self, was: Draft, at: Size, group: Group) -> Bool {
  at < was.sides.size and @sides == was.sides.with_item_at(at, :test) and every label: Text {
    count_in(@tallies, label, :train) == count_in(was.tallies, label, :train) - group.count(label)
      and count_in(@tallies, label, :test)
        == count_in(was.tallies, label, :test) + group.count(label)
  }
}

proof fn untested_is_in_training(
  draft: Draft,
  groups: [Group],
  settled: Map<Text, Tally>,
  label: Text,
  at: Size,
) {
  require are_counts(groups, settled), draft.adds_up(groups, settled)
  require at < groups.size and groups[at].labels.has(label)
  claim count_in(draft.tallies, label, :test) >= 0
  claim if count_in(draft.tallies, label, :test) == 0 { draft.sides[at] == :train }
}

proof fn move_adds_up(
  was: Draft,
  now: Draft,
  groups: [Group],
  settled: Map<Text, Tally>,
  at: Size,
) {
  require are_counts(groups, settled), was.adds_up(groups, settled), was.trains_on_all(groups)
  require at < groups.size and was.sides[at] == :train and was.spares(groups[at])
  require now.has_moved(was, at, groups[at])
  claim now.adds_up(groups, settled) and now.trains_on_all(groups) and now.follows(was)
}
