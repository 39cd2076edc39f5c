// What the commands tell the user. Each public function returns one whole report.
import printf
import unicode
import ./comparison { Comparison }
import ./dataset { Change }
import ./divide { Divide, Standing }
import ./leaks { Leak }
import ./ledger { Ledger }
import ./lists
import ./proposals { Proposal }
import ./screening { Screening }

// The rest are in leaks.csv.
const leaks_shown = 10

pub fn started(ledger: Ledger) -> Text { "Started a split\n" + settings(ledger) }

// The proposal has made this version, which is `after`, and `found` has its leaks.
pub fn added(version: Int, proposal: Proposal, after: Divide, found: [Leak]) -> Text {
  summary(version, proposal, after, new_leaks(found, leaks_shown))
}

// A dry run writes no leaks.csv, so it shows every leak.
pub fn dry_run(version: Int, proposal: Proposal, after: Divide, found: [Leak]) -> Text {
  summary(version, proposal, after, new_leaks(found, found.size))
    + "This was a dry run, so nothing was saved.\n"
}

fn summary(version: Int, proposal: Proposal, after: Divide, leak_lines: Str) -> Text {
  "Version {version}: {totals(after)}"
    + news(proposal.change, proposal.before)
    + coverage(after)
    + leak_lines
    + ignored_columns(proposal.batch.ignored_columns)
}

// `found` has the leaks of the latest version.
pub fn nothing_new(latest: Int, found: [Leak]) -> Text {
  text = "Nothing is new, so no version was made.\n"
  if found.is_empty() { text } else { text + leaks_of(latest, found) }
}

pub fn leaks_of(version: Int, found: [Leak]) -> Text {
  "Leaks that version {version} found: {withdrawals(found, leaks_shown)}"
}

pub fn repair(version: Int, found: [Leak]) -> Text {
  "Wrote the missing files of version {version}\n" + new_leaks(found, leaks_shown)
}

pub fn no_versions(ledger: Ledger) -> Text { "No versions yet\n" + settings(ledger) }

pub fn status(ledger: Ledger, version: Int, divide: Divide) -> Text {
  "Version {version} of {ledger.latest()}: {totals(divide)}"
    + "Checksum: {lists.checksum(divide)}\n"
    + settings(ledger)
    + coverage(divide)
    + "\n"
    + label_table(divide)
}

pub fn screening_summary(found: Screening, kept: Int) -> Text {
  var text = "Test records spared: {found.spared}\n"
    + "New leaks that remain: {found.remaining}\n"
    + "Records kept: {kept}\n"
    + "Records held back: {found.held.size}\n"
  for leak in found.averted { text.add("  {printable(leak.chain)}\n") }
  text
}

pub fn comparison_summary(found: Comparison, as_of: Int) -> Text {
  var text = "As of version {as_of}\n"
    + "Fair to compare on: {found.fair.size}\n"
    + "Left out as on only one test list: {found.unshared}\n"
    + "Left out as since linked to their training: {found.leaked}\n"
  if found.new_labels > 0 {
    text.add("Included, with a label that only one was trained on: {found.new_labels}\n")
  }

  text
}

// Ids and labels come from files, so they mustn't be able to drive the terminal.
fn printable(text: Str) -> Text { printf.replace_control_chars(text) }

fn count_of(divide: Divide, wanted: Standing) -> Int {
  divide.standings.count(standing => standing == wanted)
}

fn totals(divide: Divide) -> Text {
  train = count_of(divide, :train)
  tested = count_of(divide, :test)
  share = if tested > 0 { " ({percent(tested, train + tested)})" } else { "" }
  "{train} train, {tested} test{share}, {count_of(divide, :withdrawn)} withdrawn\n"
}

fn percent(part: Int, whole: Int) -> Text { "{(100.0 * F64(part) / F64(whole)).to_fixed(1)}%" }

fn news(change: Change, before: Divide) -> Text {
  tested = change.arrivals.count(record => record.side == :test)
  var text = "New records: {change.arrivals.size - tested} to train, {tested} to test\n"
  late_tags = change.tags.count(tag => tag.record < before.standings.size)
  if late_tags > 0 { text.add("New link values on known records: {late_tags}\n") }
  if not change.corrections.is_empty() { text.add("Labels corrected: {change.corrections.size}\n") }
  text
}

fn ignored_columns(names: [Text]) -> Text {
  if names.is_empty() { return "" }
  "Columns that don't link records: {printable(names.join(", "))}\n"
}

fn new_leaks(found: [Leak], limit: Size) -> Text {
  if found.is_empty() { "No new leaks\n" } else { "New leaks: {withdrawals(found, limit)}" }
}

// Shows at most `limit` of them.
fn withdrawals(found: [Leak], limit: Size) -> Text {
  var text = "{found.size.with_noun("test record", "test records")} withdrawn\n"
  for leak in found.first_items(limit) { text.add("  {printable(leak.chain)}\n") }
  if found.size > limit { text.add("  and {found.size - limit} more, in leaks.csv\n") }
  text
}

data Counts { train: Int = 0, test: Int = 0, withdrawn: Int = 0 }

fn count_labels(divide: Divide) -> Map<Text, Counts> {
  var by_label = Map<Text, Counts>()
  for number, record in divide.dataset.records {
    edit counts = by_label.get_or_insert(record.label, Counts {})
    match divide.standings[number] {
      :train => counts.train += 1
      :test => counts.test += 1
      :withdrawn => counts.withdrawn += 1
    }
  }

  by_label
}

// Says how many labels are missing from either side.
fn coverage(divide: Divide) -> Text {
  by_label = count_labels(divide)
  untested = by_label.count((_, counts) => counts.test == 0)
  untrained = by_label.count((_, counts) => counts.train == 0)
  "Labels: {by_label.size}, with {untested} missing from test and {untrained} from train\n"
}

// Has a row for each label, rarest first.
fn label_table(divide: Divide) -> Text {
  by_label = count_labels(divide).entry_list()
  var rows: List<List<Text>> = [["label", "train", "test", "withdrawn"]]
  for entry in by_label.sorted_by(each => (each.value.train + each.value.test, each.key[..])) {
    counts = entry.value
    rows.push([entry.key, "{counts.train}", "{counts.test}", "{counts.withdrawn}"])
  }

  unicode.format_table(rows, [:left, :right, :right, :right])
}

fn settings(ledger: Ledger) -> Text {
  "Aims to test on {ledger.test_percent}% of each label\n"
    + "Records are linked by: {printable(ledger.link_columns.join(", "))}\n"
}
