// Exports rewrite 12 as 12.0 or 012, and an accent as one character or two. Capitals turn a Turkish
// ı into an I, and pasting brings invisible characters. A value that's respelled would be taken for
// another, and would lose its links.
import unicode
import ./dataset { Dataset, Record }
import ./descriptions { Description }
import ./invisibles
import ./links { Tag }

pub data Respelling { line: Size, column: Text, value: Text, other: Text }

pub fn Respelling.message(self) -> Text {
  // These two look the same on a screen.
  is_accent = unicode.nfc(@value) == unicode.nfc(@other)
  how = if is_accent { ", with an accent typed differently" } else { "" }
  "line {@line}: the {@column} '{invisibles.shown(@value)}' is another spelling of "
    + "'{invisibles.shown(@other)}'{how}; write it the same way each time"
}

const dotless_i = '\u{131}'
const dot_above = '\u{307}'

// Returns a value's plainest spelling, which all its spellings have in common.
fn meaning(column: Str, value: Str) -> Text {
  if value.is_ascii() { return whole_number(value) else value }

  // Link values have been normalized, so few need any more work.
  is_link = column != "id"
  if is_link
      and not value.chars.any(
        char => char == dotless_i or char == dot_above or unicode.is_default_ignorable(char)
      ) {
    return value
  }

  visible = invisibles.removed(value)
  plain = unicode.nfc(if is_link { with_plain_i(visible) } else { visible })
  whole_number(plain) else plain
}

// A link value is in lower case, where İ is an i with a dot above it, among any other accents.
fn with_plain_i(value: Str) -> Text {
  var plain = "", is_on_i = false
  for char in unicode.nfd(value).chars {
    if unicode.category(char) != :nonspacing_mark { is_on_i = char == 'i' or char == dotless_i }
    if is_on_i and char == dot_above { continue }
    plain.push_char(if char == dotless_i { 'i' } else { char })
  }

  plain
}

// Returns its digits without leading zeros. They stay text, since there may be any number of them.
fn whole_number(value: Str) -> Str? {
  (digits, fraction) = value.cut('.')
  if value.is_empty() or not digits.bytes.all(byte => byte.is_digit()) { return none }
  if fraction is some(zeros) and (zeros.is_empty() or zeros.bytes.any(byte => byte != '0')) {
    return none
  }

  significant = digits.trim_start_chars("0")
  if significant.is_empty() { "0" } else { significant }
}

// Says that a record has this value, spelled this way, as its id or in a link column.
pub spec fn has_value(records: [Record], tags: [Tag], column: Str, value: Str) -> Bool {
  (column == "id" and any record in records { record.id == value })
    or any tag in tags { tag.column == column and tag.value == value }
}

pub spec fn is_respelling(column: Str, value: Str, other: Str) -> Bool {
  value != other and meaning(column, value) == meaning(column, other)
}

// Says that one of the rows has this value, as its id or in a link column.
pub spec fn gives_value(rows: [Description], column: Str, value: Str) -> Bool {
  any row in rows {
    (column == "id" and row.id == value)
      or any link in row.links { link.0 == column and link.1 == value }
  }
}

// The spellings that have been seen, by their column and meaning.
type Seen = Map<(Text, Text), List<Text>>

spec fn has_seen(seen: Seen, column: Str, value: Str) -> Bool {
  meaning(column, value) returns _
    and seen.get((column, meaning(column, value))) is some(all)
    and all.has(value)
}

// Says that wherever two spellings have been seen, the dataset had both.
spec fn only_known_clash(seen: Seen, known: Dataset) -> Bool {
  every column: Text, value: Text, other: Text {
    if is_respelling(column, value, other)
        and has_seen(seen, column, value)
        and has_seen(seen, column, other) {
      has_value(known.records, known.tags, column, value)
    }
  }
}

// Returns the spelling that came first, if this is a new one.
fn see(edit seen: Seen, column: Str, value: Str) -> Text? {
  claim every place: Text, each: Text {
    has_seen(seen, place, each)
      == (has_seen(old seen, place, each) or (place == column and each == value))
  }

  claim if result is none and not has_seen(old seen, column, value) {
    every other: Text {
      if is_respelling(column, value, other) { not has_seen(old seen, column, other) }
    }
  }

  edit all = seen.get_or_insert((column, meaning(column, value)), [])
  if all.has(value) { return none }
  all.push(value)
  if all.size > 1 { all[0] } else { none }
}

fn see_known(known: Dataset) -> Seen {
  claim every column: Text, value: Text {
    has_seen(result, column, value) == has_value(known.records, known.tags, column, value)
  }

  var seen: Seen = Map()
  for at, record in known.records {
    invariant every column: Text, value: Text {
      has_seen(seen, column, value) == has_value(known.records[..at], [], column, value)
    }

    _ = see(edit seen, "id", record.id)
  }

  for at, tag in known.tags {
    invariant every column: Text, value: Text {
      has_seen(seen, column, value) == has_value(known.records, known.tags[..at], column, value)
    }

    _ = see(edit seen, tag.column, tag.value)
  }

  seen
}

fn is_plain(column: Str, value: Str) -> Bool { meaning(column, value) == value }

fn are_all_plain(known: Dataset, rows: [Description]) -> Bool {
  known.records.all(record => is_plain("id", record.id))
    and known.tags.all(tag => is_plain(tag.column, tag.value))
    and rows.all(
      row => is_plain("id", row.id) and row.links.all(((column, value)) => is_plain(column, value))
    )
}

// Finds the first value that's a new spelling of one in the dataset, or in an earlier row. The
// dataset may have two already, from before they were refused.
pub fn find_respelling(known: Dataset, rows: [Description]) -> Respelling? {
  claim if result is none {
    every column: Text, value: Text, other: Text {
      if is_respelling(column, value, other)
          and gives_value(rows, column, value)
          and (gives_value(rows, column, other)
            or has_value(known.records, known.tags, column, other)) {
        has_value(known.records, known.tags, column, value)
      }
    }
  }

  // This is the usual case, and it saves looking up millions of values.
  if are_all_plain(known, rows) { return none }

  var seen = see_known(known)
  for at, row in rows {
    invariant only_known_clash(seen, known)
    invariant every column: Text, value: Text {
      if has_value(known.records, known.tags, column, value)
          or gives_value(rows[..at], column, value) {
        has_seen(seen, column, value)
      }
    }

    if see(edit seen, "id", row.id) is some(other) {
      return Respelling { line: row.line, column: "id", value: row.id, other }
    }

    spec before = seen
    for done, (column, value) in row.links {
      invariant only_known_clash(seen, known)
      invariant every place: Text, each: Text {
        if has_seen(before, place, each) { has_seen(seen, place, each) }
      }

      invariant every link in row.links[..done] { has_seen(seen, link.0, link.1) }

      if see(edit seen, column, value) is some(other) {
        return Respelling { line: row.line, column, value, other }
      }
    }
  }

  none
}
