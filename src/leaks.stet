// Explains each withdrawal by a shortest chain of links to a record that was already in training.
import csv
import ./dataset { Dataset }
import ./divide { Divide }

pub data Leak {
  id: Text,
  label: Text,
  training_id: Text,
  chain: Text,  // As in "b1 -[visit=v2]- e1 -[plant=p2]- a3".
}

// The middle of a longer chain is left out, or a report could grow with the square of the dataset.
const max_links_shown = 8

// The records that `after` withdraws, and that `before` hadn't.
fn newly_withdrawn(before: Divide, after: Divide) -> List<Size> {
  claim every number, standing in after.standings {
    result.has(number) == (standing == :withdrawn and before.standings.get(number) != :withdrawn)
  }

  after.list(:withdrawn).filter(number => before.standings.get(number) != :withdrawn)
}

// `after` is the version that follows `before`.
pub fn find(before: Divide, after: Divide) -> List<Leak> {
  // There's one for each record that has just been withdrawn.
  claim result.size == newly_withdrawn(before, after).size
  claim every at, number in newly_withdrawn(before, after) {
    result[at].id == after.dataset.records[number].id
  }

  withdrawn = newly_withdrawn(before, after)
  if withdrawn.is_empty() { return [] }

  // The search doesn't start from the new training records, which are only there because of a link.
  routes = find_routes(after.dataset, before.list(:train), _ => true)
  withdrawn.map(number => explain(after.dataset, routes, number, first_step(routes, number)))
}

// Explains a leak that each of the `held` records would cause. For each doubtful record, `doubts`
// has the position of a test record's tag that it shares.
pub fn foresee(before: Divide, dataset: Dataset, doubts: [Size?], held: [Size]) -> List<Leak> {
  if held.is_empty() { return [] }

  routes = find_routes(dataset, before.list(:train), number => doubts[number] is none)
  held.map(number => {
    tag = doubts[number] else panic("a held-back record is doubtful")
    rest = first_step(routes, number)
    first = Step { tag, next: number, end: rest.end, length: rest.length + 1 }
    explain(dataset, routes, dataset.tags[tag].record, first)
  })
}

// Explains whichever of the `linked` records is nearest to training, or the first if several are.
pub fn nearest(before: Divide, dataset: Dataset, linked: [Size]) -> Leak {
  routes = find_routes(dataset, before.list(:train), _ => true)
  number = linked.min_by(each => first_step(routes, each).length) else panic("a record is linked")
  explain(dataset, routes, number, first_step(routes, number))
}

// A way to the training record `end`. Its first link is by the tag at `tag`, to the record `next`.
type Route = arrived | onward(Step)
data Step { tag: Size, next: Size, end: Size, length: Int }

// A breadth-first search from all of `ends` at once. A route can start at any record, but only goes
// through those that it can pass.
fn find_routes(dataset: Dataset, ends: [Size], can_pass: fn(Size) -> Bool) -> List<Route?> {
  var tags_of = List.filled(dataset.records.size, List<Size>())
  var holders = Map<(Text, Text), List<Size>>()
  for at, tag in dataset.tags {
    tags_of[tag.record].push(at)
    holders.get_or_insert((tag.column, tag.value), []).push(tag.record)
  }

  var routes = List<Route?>.filled(dataset.records.size, none), queue = Deque<(Size, Size, Int)>()
  for end in ends {
    routes[end] = :arrived
    queue.push_back((end, end, 0))
  }

  while queue.pop_front() is some((next, end, length)) {
    for at in tags_of[next] {
      // A value's holders are visited just once, however many share it.
      key = (dataset.tags[at].column, dataset.tags[at].value)
      for holder in holders.swap_remove(key) else continue {
        if routes[holder] is not none { continue }
        routes[holder] = :onward(Step { tag: at, next, end, length: length + 1 })
        if can_pass(holder) { queue.push_back((holder, end, length + 1)) }
      }
    }
  }

  routes
}

fn first_step(routes: [Route?], number: Size) -> Step {
  some(:onward(step)) = routes[number] else panic("a record that leaks has a route to training")
  step
}

// The chain leaves the record by `first`, and then follows the routes.
fn explain(dataset: Dataset, routes: [Route?], number: Size, first: Step) -> Leak {
  claim number < dataset.records.size and result.id == dataset.records[number].id

  record = dataset.records[number]
  training_id = dataset.records[first.end].id
  var chain = copy record.id, route: Route? = :onward(first)
  for _ in 0..max_links_shown {
    some(:onward(step)) = route else break
    tag = dataset.tags[step.tag]
    chain.add(" -[{tag.column}={tag.value}]- {dataset.records[step.next].id}")
    route = routes[step.next]
  }

  if first.length > max_links_shown {
    chain.add(" -[{first.length - max_links_shown} more]- {training_id}")
  }

  Leak { id: record.id, label: record.label, training_id, chain }
}

pub fn render(leaks: [Leak]) -> Text {
  var writer = csv.Writer.for_programs(',', line_ending: :lf)
  writer.write_row(["id", "label", "training_id", "chain"])
  for leak in leaks {
    writer.write_row([leak.id, leak.label, leak.training_id, leak.chain])
  }

  writer.take_text()
}
