// Chooses a side for each new group that has no link to an earlier record.
//
// Every group starts in training. Labels that have no test records then get a group each, starting
// with the one that has the fewest records. After that more groups move while they bring their
// labels closer to the test share. No move ever takes a label's last training records.
part proofs/placement

import xxh
import ./dataset { Side }

pub type Percent = Int where 1 <= it <= 99

// How many of a label's records are on each list. Withdrawn ones don't count, so they get replaced.
pub data Tally { train: Int = 0, test: Int = 0 }

fn Tally.size(self) -> Int { @train + @test }

pub fn Tally.add(edit self, side: Side, count: Int) {
  match side {
    :train => @train += count
    :test => @test += count
  }
}

// `name` is the id of one of its records, and `labels` counts its records of each label.
pub data Group { name: Text, labels: Map<Text, Int> }

pub spec fn Group.count(self, label: Text) -> Int { @labels.get(label) else 0 }

pub spec fn count_in(tallies: Map<Text, Tally>, label: Text, side: Side) -> Int {
  tally = tallies.get(label) else return 0
  if side == :train { tally.train } else { tally.test }
}

// How many of a label's records are on this side, once the groups are on theirs.
pub spec fn total(
  groups: [Group],
  sides: [Side],
  settled: Map<Text, Tally>,
  label: Text,
  side: Side,
) -> Int {
  count_in(settled, label, side) + range_list(0, groups.size)
    .sum(at => if sides.get(at) == side { groups[at].count(label) } else { 0 })
}

// Says that a group lists only the labels that it has, and that no tally is negative.
pub spec fn are_counts(groups: [Group], settled: Map<Text, Tally>) -> Bool {
  (every group in groups {
    every _, count in group.labels { count > 0 }
  }) and every _, tally in settled { tally.train >= 0 and tally.test >= 0 }
}

// Returns each group's side. `settled` counts the records whose side isn't open to choice.
pub fn place(groups: [Group], settled: Map<Text, Tally>, test_percent: Percent) -> List<Side> {
  proved require are_counts(groups, settled)
  claim result.size == groups.size

  // Each label of a new group is trained on.
  claim every group in groups {
    every label, _ in group.labels { total(groups, result, settled, label, :train) > 0 }
  }

  // It's tested too, unless the group has all that some label is trained on.
  claim every group in groups {
    (every label, _ in group.labels { total(groups, result, settled, label, :test) > 0 })
      or any label, count in group.labels { total(groups, result, settled, label, :train) <= count }
  }

  var draft = Draft.all_in_training(groups, settled)
  order = shuffled(groups)
  holders = find_holders(groups, smallest_first(groups, order))
  labels = holders.keys().sorted_by(label => (draft.tallies[label].size(), label[..]))
  prove every at in order {
    every label, _ in groups[at].labels { labels.has(label) }
  }

  var needed = Set<Size>()
  for done, label in labels {
    invariant draft.adds_up(groups, settled) and draft.trains_on_all(groups)
    invariant draft.needs(groups, needed)
    invariant every earlier in labels[..done] { draft.has_tried(groups, earlier) }

    draft.test_on(label, holders[label], edit needed, groups, proof_only(settled))
  }

  prove every label: Text { draft.has_tried(groups, label) }
  for at in order {
    invariant draft.adds_up(groups, settled) and draft.trains_on_all(groups)
    invariant every label: Text { draft.has_tried(groups, label) }

    if draft.sides[at] == :train
        and draft.can_spare(groups[at])
        and draft.is_closer_with(groups[at], test_percent) {
      spec was = draft
      draft.move_to_test(at, groups[at])
      proof move_adds_up(was, draft, groups, settled, at)
    }
  }

  draft.sides
}

// Returns the groups that have each label, in this order.
fn find_holders(groups: [Group], order: [Size]) -> Map<Text, List<Size>> {
  claim every at in order {
    every label, _ in groups[at].labels { result.get(label) is some(holders) and holders.has(at) }
  }

  claim every label, holders in result {
    every at in holders { at < groups.size and groups[at].labels.has(label) }
  }

  var by_label = Map<Text, List<Size>>()
  for at in order {
    for label, _ in groups[at].labels { by_label.get_or_insert(label, []).push(at) }
  }

  by_label
}

// Orders the groups by a hash of their names. Ids often follow the date or the place, and the test
// set shouldn't. A hash also gives the same answer in a dry run as in the real one.
fn shuffled(groups: [Group]) -> List<Size> {
  claim every at in result { at < groups.size }
  claim every at in 0..groups.size { result.has(at) }

  var order = List<Size>.filled_by(groups.size, at => at)
  hashes = groups.map(group => xxh.xxh64(group.name))
  order.sort_by(at => (hashes[at], groups[at].name[..]))
  order
}

// The smallest group costs the least training material. Groups of one size stay in this order.
fn smallest_first(groups: [Group], order: [Size]) -> List<Size> {
  claim every at in order { result.has(at) }

  sizes = groups.map(group => group.labels.values().sum())
  order.sorted_by(at => sizes[at])
}

type Draft { sides: List<Side>, tallies: Map<Text, Tally> }

fn Draft.all_in_training(groups: [Group], settled: Map<Text, Tally>) -> Draft {
  proved require are_counts(groups, settled)
  claim result.adds_up(groups, settled) and result.trains_on_all(groups)

  var tallies = copy settled
  for done, group in groups {
    // The groups so far are counted in training, and the test counts are untouched.
    invariant every label: Text {
      count_in(tallies, label, :train)
          == count_in(settled, label, :train)
            + range_list(0, done).sum(at => groups[at].count(label))
        and count_in(tallies, label, :test) == count_in(settled, label, :test)
    }

    invariant every label: Text { count_in(tallies, label, :train) >= 0 }

    add_to_training(edit tallies, group)
  }

  Draft { sides: List.filled(groups.size, Side.train), tallies }
}

fn add_to_training(edit tallies: Map<Text, Tally>, group: Group) {
  claim every label: Text {
    count_in(tallies, label, :train) == count_in(old tallies, label, :train) + group.count(label)
      and count_in(tallies, label, :test) == count_in(old tallies, label, :test)
  }

  for label, count in group.labels { tallies.get_or_insert(label, Tally {}).train += count }
}

// If a label has no test group, gives it the first of its holders that can be spared. Training only
// shrinks, so one that can't is `needed` for good, and isn't weighed again for each of its labels.
fn Draft.test_on(
  edit self,
  label: Text,
  holders: [Size],
  edit needed: Set<Size>,
  groups: [Group],
  settled: ProofOnly<Map<Text, Tally>>,
) {
  proved require are_counts(groups, settled)
    and @adds_up(groups, settled)
    and @trains_on_all(groups)
    and @needs(groups, needed)
  proved require every at in holders { at < groups.size and groups[at].labels.has(label) }
  proved require every at, group in groups {
    if group.labels.has(label) { holders.has(at) }
  }

  claim @adds_up(groups, settled) and @trains_on_all(groups) and @has_tried(groups, label)
  claim @follows(old self) and @needs(groups, needed)

  if @tallies[label].test > 0 { return }

  for done, at in holders {
    invariant @needs(groups, needed) and every tried in holders[..done] { needed.has(tried) }

    if not needed.has(at) and @can_spare(groups[at]) {
      spec was = self
      proof untested_is_in_training(self, groups, settled, label, at)
      @move_to_test(at, groups[at])
      proof move_adds_up(was, self, groups, settled, at)
      return
    }

    _ = needed.add(at)
  }
}

fn Draft.can_spare(self, group: Group) -> Bool {
  claim result == @spares(group)

  group.labels.all((label, count) => @tallies[label].train > count)
}

// Whether testing on this group would bring its labels closer to the share. Each label's squared
// miss is divided by its size, so that a common label doesn't drown out a rare one.
fn Draft.is_closer_with(self, group: Group, test_percent: Percent) -> Bool {
  var growth = 0.0
  for label, count in group.labels {
    tally = @tallies[label]
    total = F64(tally.train + tally.test)
    miss = F64(tally.test) - total * F64(test_percent) / 100.0
    growth += ((miss + F64(count)).powi(2) - miss.powi(2)) / total
  }

  growth < 0.0
}

fn Draft.move_to_test(edit self, at: Size, group: Group) {
  claim at < (old @sides).size and @has_moved(old self, at, group)

  @sides[at] = :test
  for label, count in group.labels {
    edit tally = @tallies[label]
    tally.train -= count
    tally.test += count
  }
}
