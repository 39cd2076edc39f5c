// What the ledger owes to the files that were added to it. This module has only claims.
import ./cells { normalized }
import ./dataset { Change, Dataset, keeps_assignments }
import ./descriptions { Batch, Description, describes_text }
import ./divide { Divide }
import ./intake { Policy, has_row, takes_in }
import ./ledger { Ledger }
import ./links { are_linked }
import ./proposals { Request }
import ./testability

// Says that these changes brought in the row's record, and each of its links.
pub spec fn have_row(changes: [Change], row: Description) -> Bool {
  opaque
  has_row(changes.flat_map(change => change.arrivals), changes.flat_map(change => change.tags), row)
}

// Says that the ledger has every record in this CSV text, with each of its links.
spec fn has_file(ledger: Ledger, text: Str) -> Bool {
  opaque
  any batch: Batch {
    describes_text(batch.rows, text, ledger.link_columns)
      and every row in batch.rows { have_row(ledger.changes, row) }
  }
}

// Says that the dataset has just the records and tags of these changes.
pub spec fn is_made_of(dataset: Dataset, changes: [Change]) -> Bool {
  dataset.records.size == changes.flat_map(change => change.arrivals).size
    and keeps_assignments(changes.flat_map(change => change.arrivals), dataset.records)
    and dataset.tags == changes.flat_map(change => change.tags)
}

// Says that the ledger has all of this text, and links by each column that was asked for.
pub spec fn has_request(ledger: Ledger, text: Str, request: Request) -> Bool {
  has_file(ledger, text)
    and every column in request.link { ledger.link_columns.has(normalized(column)) }
}

// Says that the last version of `now` is the change that was planned for the text's rows, from what
// `was` knew and with the request's options.
pub spec fn ends_with_plan(now: Ledger, was: Ledger, text: Str, request: Request) -> Bool {
  last descriptions.parse(parsed, columns) returned batch
    and parsed == text
    and columns == now.link_columns
    and last intake.plan(known, rows, policy) returned change
    and is_made_of(known, was.changes)
    and rows == batch.rows
    and policy.test_percent == now.test_percent
    and policy.side == request.side
    and policy.may_relabel == request.relabel
    and now.changes.last() == change
}

// Says that `now` has no new link column, unless the file describes every known record with it.
pub spec fn describes_before_linking(now: Ledger, was: Ledger) -> Bool {
  last descriptions.parse(_, columns) returned batch
    and columns == now.link_columns
    and (now.link_columns == was.link_columns
      or every record in was.changes.flat_map(change => change.arrivals) {
        any row in batch.rows { row.id == record.id }
      })
}

// Says that every record since `was` is on the test list, and no new group's label goes untrained.
pub spec fn tests_new_records(now: Ledger, was: Ledger) -> Bool {
  Divide.after(now.changes) returns divide
    and testability.tests_arrivals(divide, was.changes.flat_map(change => change.arrivals).size)
}

pub proof fn rows_are_taken_in(
  changes: [Change],
  known: Dataset,
  change: Change,
  rows: [Description],
) {
  require is_made_of(known, changes), takes_in(known, change, rows)

  claim every row in rows { have_row(changes + [change], row) }
  claim if change.is_empty() {
    every row in rows { have_row(changes, row) }
  }
}

// Two rows with the same link value are never on both sides of the divide, whichever files they
// came in and however many versions later.
pub proof fn related_rows_stay_together(
  changes: [Change],
  a: Description,
  b: Description,
  a_version: Size,
  b_version: Size,
) {
  require a_version <= changes.size and have_row(changes[..a_version], a)
  require b_version <= changes.size and have_row(changes[..b_version], b)
  require any link in a.links { b.links.has(link) }

  claim if Divide.after(changes) returns divide {
    every tested in divide.list(:test) {
      every trained in divide.list(:train) {
        not (divide.dataset.records[tested].id == a.id
          and divide.dataset.records[trained].id == b.id)
      }
    }
  }

  row_is_kept(changes, a_version, a)
  row_is_kept(changes, b_version, b)
  if Divide.after(changes) returns divide {
    // Both rows' tags are still there, so their records are linked directly.
    prove has_row(divide.dataset.records, divide.dataset.tags, a)
    prove has_row(divide.dataset.records, divide.dataset.tags, b)  // As for a.
    prove every x, first in divide.dataset.records {
      every y, second in divide.dataset.records {
        if first.id == a.id and second.id == b.id { are_linked(divide.dataset.tags, x, y) }
      }
    } by {
      links.linked_directly(divide.dataset.tags, x, y)
    }
  }
}

// Neither --test nor the share has any say in which list a known record goes to.
pub proof fn known_records_go_alike(
  changes: [Change],
  known: Dataset,
  rows: [Description],
  a: Policy,
  b: Policy,
) {
  require is_made_of(known, changes), a.may_relabel == b.may_relabel
  require changes.size < Size.max_items()

  claim if intake.plan(known, rows, a) returns one
      and intake.plan(known, rows, b) returns other
      and Divide.after(changes + [one]) returns first
      and Divide.after(changes + [other]) returns second {
    every number in 0..known.records.size { first.standings[number] == second.standings[number] }
  }
}

proof fn row_is_kept(changes: [Change], version: Size, row: Description) {
  require version <= changes.size and have_row(changes[..version], row)
  claim have_row(changes, row)

  prove changes == changes[..version] + changes[version..]
}
