// Chooses a side for each new group that has no link to an earlier record.
//
// Every group starts in training. Labels that have no test records then get a group each, rarest
// first, and after that more groups move while they bring their labels closer to the test share. No
// move ever takes a label's last training records.
import xxh
import ./dataset { Side }

pub type Percent = Int where 1 <= it <= 99

// How many of a label's records are on each list. Withdrawn ones don't count, so they get replaced.
pub data Tally { train: Int = 0, test: Int = 0 }

pub fn Tally.add(edit self, side: Side, count: Int) {
  match side {
    :train => @train += count
    :test => @test += count
  }
}

// `name` is the id of one of its records, and `labels` counts its records of each label.
pub data Group { name: Text, labels: Map<Text, Int> }

// Returns each group's side. `settled` counts the records whose side isn't open to choice.
pub fn place(groups: [Group], settled: Map<Text, Tally>, test_percent: Percent) -> List<Side> {
  var draft = Draft { sides: List.filled(groups.size, Side.train), tallies: settled }
  var holders = Map<Text, List<Size>>()
  order = shuffled(groups)
  for at in order {
    for label, count in groups[at].labels {
      draft.tallies.get_or_insert(label, Tally {}).train += count
      holders.get_or_insert(label, []).push(at)
    }
  }

  for label in holders.keys().sorted_by(label => (holders[label].size, label[..])) {
    if draft.tallies[label].test > 0 { continue }

    // The smallest group costs the least training material.
    movable = holders[label].filter(at => draft.can_spare(groups[at]))
    if movable.min_by(at => groups[at].labels.values().sum()) is some(at) {
      draft.move_to_test(at, groups[at])
    }
  }

  for at in order {
    if draft.sides[at] == :train
        and draft.can_spare(groups[at])
        and draft.is_closer_with(groups[at], test_percent) {
      draft.move_to_test(at, groups[at])
    }
  }

  draft.sides
}

// Orders the groups by a hash of their names. Ids often follow the date or the place, and the test
// set shouldn't. A hash also gives the same answer in a dry run as in the real one.
fn shuffled(groups: [Group]) -> List<Size> {
  var order = List<Size>.filled_by(groups.size, at => at)
  hashes = groups.map(group => xxh.xxh64(group.name))
  order.sort_by(at => (hashes[at], groups[at].name[..]))
  order
}

type Draft { sides: List<Side>, tallies: Map<Text, Tally> }

fn Draft.can_spare(self, group: Group) -> Bool {
  group.labels.all((label, count) => @tallies[label].train > count)
}

// Whether testing on this group would bring its labels closer to the share. Each label's squared
// miss is divided by its size, so that a common label doesn't drown out a rare one.
fn Draft.is_closer_with(self, group: Group, test_percent: Percent) -> Bool {
  var growth = 0.0
  for label, count in group.labels {
    tally = @tallies[label]
    total = F64(tally.train + tally.test)
    miss = F64(tally.test) - total * F64(test_percent) / 100.0
    growth += ((miss + F64(count)).powi(2) - miss.powi(2)) / total
  }

  growth < 0.0
}

fn Draft.move_to_test(edit self, at: Size, group: Group) {
  @sides[at] = :test
  for label, count in group.labels {
    edit tally = @tallies[label]
    tally.train -= count
    tally.test += count
  }
}
