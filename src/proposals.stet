// Works out what adding a file would do, and refuses a file that can't be added. `add`, its dry run
// and `screen` all start here, so they refuse the same things. Nothing here touches the disk.
import ./dataset { Change, Side }
import ./descriptions { Batch }
import ./divide { Divide }
import ./intake
import ./leaks { Leak }
import ./ledger { Ledger }

// The options that decide what a file does.
pub data Request { link: [Text], relabel: Bool, side: Side? = none }

pub data Proposal {
  batch: Batch,
  before: Divide,  // The latest version.
  change: Change,
  // This is there just if the file has nothing new, and so makes no version. It has the latest
  // version's leaks, since the run that made that one may have stopped before it told of them.
  recap: List<Leak>?,
}

// The ledger gains any new link column, but no version.
pub fn propose(edit ledger: Ledger, text: Str, request: Request) -> Proposal {
  proved require ledger.is_sealed()

  has_new_column = ledger.link_by(request.link)
  batch = descriptions.parse(text, ledger.link_columns)
  before = ledger.divide_at(ledger.latest())
  policy = intake.Policy {
    test_percent: ledger.test_percent,
    may_relabel: request.relabel,
    side: request.side,
  }

  change = intake.plan(before.dataset, batch.rows, policy)
  if has_new_column { intake.check_all_described(before.dataset, batch.rows) }
  if request.side == :test { intake.check_testable(before, ledger.divide_with(change)) }

  has_news = has_new_column or not change.is_empty()
  recap = if has_news { none } else { latest_leaks(ledger, before) }
  Proposal { batch, before, change, recap }
}

// `latest` is the ledger's latest version.
pub fn latest_leaks(ledger: Ledger, latest: Divide) -> List<Leak> {
  if ledger.latest() == 0 { return [] }
  leaks.find(ledger.divide_at(ledger.latest() - 1), latest)
}
