// Works out what adding a file would do, and refuses a file that can't be added. `add`, its dry run
// and `screen` all start here, so they refuse the same things. Nothing here touches the disk.
import ./dataset { Change, Dataset, Side }
import ./descriptions { Batch, Description }
import ./divide { Divide }
import ./intake
import ./leaks { Leak }
import ./ledger { Ledger }
import ./testability

// The options that decide what a file does.
pub data Request { link: [Text], relabel: Bool, side: Side? = none }

pub data Proposal {
  batch: Batch,
  before: Divide,  // The latest version.
  change: Change,
  // This is there just if the file has nothing new, and so makes no version. It has the latest
  // version's leaks, since the run that made that one may have stopped before it told of them.
  recap: List<Leak>?,
}

// The ledger gains any new link column, but no version.
pub fn propose(edit ledger: Ledger, text: Str, request: Request) -> Proposal {
  proved require ledger.is_sealed()

  has_new_column = ledger.link_by(request.link)
  batch = descriptions.parse(text, ledger.link_columns)
  before = ledger.divide_at(ledger.latest())
  policy = intake.Policy {
    test_percent: ledger.test_percent,
    may_relabel: request.relabel,
    side: request.side,
  }

  change = intake.plan(before.dataset, batch.rows, policy)
  if has_new_column { check_all_described(before.dataset, batch.rows) }
  if request.side == :test { testability.check(before, ledger.divide_with(change)) }

  has_news = has_new_column or not change.is_empty()
  recap = if has_news { none } else { latest_leaks(ledger, before) }
  Proposal { batch, before, change, recap }
}

// `latest` is the ledger's latest version.
pub fn latest_leaks(ledger: Ledger, latest: Divide) -> List<Leak> {
  if ledger.latest() == 0 { return [] }
  leaks.find(ledger.divide_at(ledger.latest() - 1), latest)
}

pub data Undescribed { count: Size, first: Text }

pub fn Undescribed.message(self) -> Text {
  "a new link column needs a row for every known record, but the file is missing "
    + "{@count.with_noun("record", "records")}, starting with {@first}"
}

// A new link column can't link a record that hasn't been described with it.
fn check_all_described(known: Dataset, rows: [Description]) {
  claim succeeds == every record in known.records {
    any row in rows { row.id == record.id }
  }

  described = Set.of(rows.map(row => row.id[..]))
  missing = known.records.filter(record => not described.has(record.id))
  if missing.first() is some(first) { fail Undescribed { count: missing.size, first: first.id } }
}
