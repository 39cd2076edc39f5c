// What it means for records to be linked, and the groups that links form. A record is known here by
// its number, which is its position in the order of arrival.
part proofs/links

import graph

// Says that a record has this value in a link column, as in: record 7 has the plant "p12".
pub data Tag { record: Size, column: Text, value: Text }

// Two records are linked directly if they have the same value in the same column.
pub spec fn share_a_tag(tags: [Tag], a: Int, b: Int) -> Bool {
  any x in tags {
    any y in tags {
      x.record == a and y.record == b and x.column == y.column and x.value == y.value
    }
  }
}

pub spec data Chain { records: List<Int> }

pub spec fn leads(tags: [Tag], chain: [Int], a: Int, b: Int) -> Bool {
  chain.size > 0
    and chain[0] == a
    and chain[chain.size - 1] == b
    and every i in 1..chain.size { share_a_tag(tags, chain[i - 1], chain[i]) }
}

// Linked directly or through any number of others. A record is linked to itself.
pub spec fn are_linked(tags: [Tag], a: Int, b: Int) -> Bool {
  opaque
  any chain: Chain { leads(tags, chain.records, a, b) }
}

// Returns each record's group, which is named by the number of its earliest record.
pub fn find_groups(record_count: Size, tags: [Tag]) -> List<Size> {
  require every tag in tags { tag.record < record_count }

  claim result.size == record_count and every group in result { group < record_count }

  claim every number, group in result { group <= number and result[group] == group }

  // Two records are in the same group exactly if they're linked.
  claim every a in 0..record_count {
    every b in 0..record_count { (result[a] == result[b]) == are_linked(tags, a, b) }
  }

  var sets = graph.UnionFind.new(), first_holders = Map<(Text, Text), Size>()
  prove every a in 0..record_count { are_linked(tags, a, a) } by { linked_to_itself(tags, a) }
  for at, tag in tags {
    invariant joins_only_linked(sets, tags, record_count)
    invariant every key, holder in first_holders {
      any held in tags {
        held.record == holder and held.column == key.0 and held.value == key.1
      }
    }

    invariant every done in tags[..at] {
      first_holders.get((done.column, done.value)) is some(holder)
        and sets.smallest_in_set(holder) == sets.smallest_in_set(done.record)
    }

    first = first_holders.get_or_insert((tag.column, tag.value), tag.record)
    proof linked_directly(tags, first, tag.record)
    proof linked_directly(tags, tag.record, first)

    // The new link joins a chain that ends at one of its records to a chain that starts at the
    // other.
    prove every a in 0..record_count {
      every b in 0..record_count {
        if are_linked(tags, a, first) and are_linked(tags, tag.record, b) { are_linked(tags, a, b) }
      }
    } by {
      linked_through(tags, a, first, tag.record)
      linked_through(tags, a, tag.record, b)  // And on from the new link to b.
    }

    // The same, in the other direction.
    prove every a in 0..record_count {
      every b in 0..record_count {
        if are_linked(tags, a, tag.record) and are_linked(tags, first, b) { are_linked(tags, a, b) }
      }
    } by {
      linked_through(tags, a, tag.record, first)  // From a, across the new link.
      linked_through(tags, a, first, b)           // And on from there to b.
    }

    _ = sets.union(first, tag.record)
  }

  groups = sets.labels(record_count)
  prove every a in 0..record_count {
    every b in 0..record_count {
      if are_linked(tags, a, b) { groups[a] == groups[b] }
    }
  } by {
    links_stay_in_group(groups, tags, a, b)
  }

  groups
}
