// Lemmas about chains of links.
part of links

proof fn chain_links(tags: [Tag], chain: Chain, a: Int, b: Int) {
  require leads(tags, chain.records, a, b)
  claim are_linked(tags, a, b)
}

pub proof fn linked_to_itself(tags: [Tag], a: Int) {
  claim are_linked(tags, a, a)

  chain_links(tags, Chain { records: [a] }, a, a)
}

pub proof fn linked_directly(tags: [Tag], a: Int, b: Int) {
  require share_a_tag(tags, a, b)
  claim are_linked(tags, a, b)

  chain_links(tags, Chain { records: [a, b] }, a, b)
}

pub proof fn linked_through(tags: [Tag], a: Int, b: Int, c: Int) {
  claim if are_linked(tags, a, b) and are_linked(tags, b, c) { are_linked(tags, a, c) }

  prove every first: Chain {
    every second: Chain {
      if leads(tags, first.records, a, b) and leads(tags, second.records, b, c) {
        are_linked(tags, a, c)
      }
    }
  } by {
    chain_links(tags, Chain { records: first.records + second.records[1..] }, a, c)
  }
}

pub spec fn keeps_tags_together<T: Exact>(groups: [T], tags: [Tag]) -> Bool {
  every x in tags {
    every y in tags {
      if x.column == y.column and x.value == y.value {
        groups.get(x.record) == groups.get(y.record)
      }
    }
  }
}

proof fn chain_stays_in_group<T: Exact>(groups: [T], tags: [Tag], chain: [Int], a: Int, b: Int) {
  require keeps_tags_together(groups, tags), leads(tags, chain, a, b)
  claim groups.get(a) == groups.get(b)

  if chain.size > 1 {
    chain_stays_in_group(groups, tags, chain[..chain.size - 1], a, chain[chain.size - 2])
  }
}

pub proof fn links_stay_in_group<T: Exact>(groups: [T], tags: [Tag], a: Int, b: Int) {
  require keeps_tags_together(groups, tags)
  claim if are_linked(tags, a, b) { groups.get(a) == groups.get(b) }

  prove every chain: Chain {
    if leads(tags, chain.records, a, b) { groups.get(a) == groups.get(b) }
  } by {
    chain_stays_in_group(groups, tags, chain.records, a, b)
  }
}

spec fn joins_only_linked(sets: graph.UnionFind, tags: [Tag], count: Int) -> Bool {
  every a in 0..count {
    every b in 0..count {
      if sets.smallest_in_set(a) == sets.smallest_in_set(b) { are_linked(tags, a, b) }
    }
  }
}
