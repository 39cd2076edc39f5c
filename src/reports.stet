// What the commands tell the user.
import printf
import ./dataset { Change }
import ./divide { Divide, Standing }
import ./leaks { Leak }

// Ids and labels come from files, so they mustn't be able to drive the terminal.
pub fn printable(text: Str) -> Text { printf.replace_control_chars(text) }

fn count_of(divide: Divide, wanted: Standing) -> Int {
  divide.standings.count(standing => standing == wanted)
}

pub fn totals(divide: Divide) -> Text {
  train = count_of(divide, :train)
  tested = count_of(divide, :test)
  share = if tested > 0 { " ({percent(tested, train + tested)})" } else { "" }
  "{train} train, {tested} test{share}, {count_of(divide, :withdrawn)} withdrawn\n"
}

fn percent(part: Int, whole: Int) -> Text { "{(100.0 * F64(part) / F64(whole)).to_fixed(1)}%" }

pub fn arrivals(change: Change) -> Text {
  tested = change.arrivals.count(record => record.side == :test)
  "New records: {change.arrivals.size - tested} to train, {tested} to test\n"
}

pub fn ignored_columns(names: [Text]) -> Text {
  if names.is_empty() { return "" }
  "Columns that don't link records: {printable(names.join(", "))}\n"
}

// Shows at most `limit` of them.
pub fn new_leaks(found: [Leak], limit: Size) -> Text {
  if found.is_empty() { return "No new leaks\n" }

  var text = "New leaks: {found.size.with_noun("test record", "test records")} withdrawn\n"
  for leak in found.first_items(limit) { text.add("  {printable(leak.chain)}\n") }
  if found.size > limit { text.add("  and {found.size - limit} more, in leaks.csv\n") }
  text
}
