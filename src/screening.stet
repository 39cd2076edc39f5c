// Finds the new records that have to be held back, if a file isn't to cost any test records.
import ./dataset { Dataset }
import ./divide { Divide, find_exposed }
import ./leaks { Leak }
import ./links { Tag }

pub data Screening {
  held: List<Size>,     // The records' numbers, which are in order of id.
  averted: List<Leak>,  // A leak that each of them would cause.
  remaining: Int,       // How many test records the known records' new links withdraw.
  spared: Int,          // How many more the whole file would withdraw.
}

// `after` is the version that the whole file would make from `before`.
pub fn screen(before: Divide, after: Divide) -> Screening {
  require before.standings.size <= after.standings.size

  dataset = after.dataset
  known = before.standings.size

  // The known records' new links count first.
  leaked = find_exposed_among(dataset, known, number => number < known)
  tested = List.filled_by(leaked.size, number => number < known and not leaked[number])
  doubts = find_shared(dataset.tags, tested, number => number >= known)

  exposed = find_exposed_among(dataset, known, number => doubts[number] is none)
  dangers = find_shared(dataset.tags, exposed, number => doubts[number] is not none)
  var held = List<Size>()
  for number, danger in dangers {
    if danger is not none { held.push(number) }
  }

  active = before.list(:test)
  remaining = active.count(number => leaked[number])
  spared = active.count(number => after.standings[number] == :withdrawn) - remaining
  Screening { averted: leaks.foresee(before, dataset, doubts, held), held, remaining, spared }
}

// Marks what's linked to a known training record, if only the included records have any links.
fn find_exposed_among(dataset: Dataset, known: Size, is_included: fn(Size) -> Bool) -> List<Bool> {
  find_exposed(dataset.records, dataset.tags.filter(tag => is_included(tag.record)), known)
}

// For each candidate that shares a link value with a marked record, finds that record's tag.
fn find_shared(tags: [Tag], marked: [Bool], is_candidate: fn(Size) -> Bool) -> List<Size?> {
  var marked_tags = Map<(Text, Text), Size>()
  for at, tag in tags {
    if marked[tag.record] { _ = marked_tags.get_or_insert((tag.column, tag.value), at) }
  }

  var shared = List<Size?>.filled(marked.size, none)
  for tag in tags {
    if is_candidate(tag.record) and marked_tags.get((tag.column, tag.value)) is some(at) {
      shared[tag.record] = at
    }
  }

  shared
}
