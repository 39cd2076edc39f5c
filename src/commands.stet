// The commands. Each returns what it has to print.
import io
import ./descriptions
import ./divide { Standing }
import ./intake
import ./leaks
import ./ledger { Ledger }
import ./lists
import ./placement { Percent }
import ./reports
import ./store

const leaks_shown = 10

pub fn init(folder: Path, link_columns: [Text], test_percent: Percent) -> Text {
  columns = Set.of(link_columns.map(column => descriptions.normalized(column))).keys()
  store.create(folder, Ledger.new(test_percent, columns))
  "Started a split that aims to test on {test_percent}% of each label.\n"
    + "Records are linked by: {reports.printable(columns.join(", "))}\n"
}

pub fn add(folder: Path, file: Path) -> Text {
  text = io.read_text(file)
  _lock = store.lock(folder)
  var ledger = store.load(folder)
  batch = descriptions.parse(text, ledger.link_columns)
  before = ledger.divide_at(ledger.latest())
  change = intake.plan(before.dataset, batch.rows, ledger.test_percent)
  if change.is_empty() { return "Nothing is new, so no version was made.\n" }

  after = ledger.append(change)
  found = leaks.find(before, after)
  store.save(folder, ledger)
  store.write_version(folder, ledger.latest(), after, found)
  "Version {ledger.latest()}: {reports.totals(after)}"
    + reports.arrivals(change)
    + reports.new_leaks(found, leaks_shown)
    + reports.ignored_columns(batch.ignored_columns)
}

pub fn list(folder: Path, version: Int, standing: Standing) -> Text {
  lists.render(store.load(folder).divide_at(version), standing)
}
