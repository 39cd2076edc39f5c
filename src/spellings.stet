// Finds a value that's a new spelling of one that its column has. It would be taken for another,
// and would lose its links. Ids are checked along with link values, as the column `id_column`.
import unicode
import ./cells { id_column, meaning, shown }
import ./dataset { Dataset, Record }
import ./descriptions { Description, Link }
import ./links { Tag }

pub data Respelling { line: Size, column: Text, value: Text, other: Text }

pub fn Respelling.message(self) -> Text {
  // These two look the same on a screen.
  is_accent = unicode.nfc(@value) == unicode.nfc(@other)
  how = if is_accent { ", with an accent typed differently" } else { "" }
  "line {@line}: the {@column} '{shown(@value)}' is another spelling of "
    + "'{shown(@other)}'{how}; write it the same way each time"
}

// Says that a record has this value, spelled this way, as its id or in a link column.
pub spec fn has_value(records: [Record], tags: [Tag], column: Str, value: Str) -> Bool {
  (column == id_column and any record in records { record.id == value })
    or any tag in tags { tag.column == column and tag.value == value }
}

pub spec fn is_respelling(column: Str, value: Str, other: Str) -> Bool {
  value != other and meaning(column, value) == meaning(column, other)
}

// Says that one of the rows has this value, as its id or in a link column.
pub spec fn gives_value(rows: [Description], column: Str, value: Str) -> Bool {
  any row in rows {
    (column == id_column and row.id == value)
      or any link in row.links { link.column == column and link.value == value }
  }
}

// The spellings that have been seen, by their column and meaning.
type Seen = Map<(Text, Text), List<Text>>

spec fn has_seen(seen: Seen, column: Str, value: Str) -> Bool {
  meaning(column, value) returns _
    and seen.get((column, meaning(column, value))) is some(all)
    and all.has(value)
}

// Says that wherever two spellings have been seen, the dataset had both.
spec fn only_known_clash(seen: Seen, known: Dataset) -> Bool {
  every column: Text, value: Text, other: Text {
    if is_respelling(column, value, other)
        and has_seen(seen, column, value)
        and has_seen(seen, column, other) {
      has_value(known.records, known.tags, column, value)
    }
  }
}

// Returns the spelling that came first, if this is a new one.
fn see(edit seen: Seen, column: Str, value: Str) -> Text? {
  claim every place: Text, each: Text {
    has_seen(seen, place, each)
      == (has_seen(old seen, place, each) or (place == column and each == value))
  }

  claim if result is none and not has_seen(old seen, column, value) {
    every other: Text {
      if is_respelling(column, value, other) { not has_seen(old seen, column, other) }
    }
  }

  edit all = seen.get_or_insert((column, meaning(column, value)), [])
  if all.has(value) { return none }
  all.push(value)
  if all.size > 1 { all[0] } else { none }
}

fn see_known(known: Dataset) -> Seen {
  claim every column: Text, value: Text {
    has_seen(result, column, value) == has_value(known.records, known.tags, column, value)
  }

  var seen: Seen = Map()
  for at, record in known.records {
    invariant every column: Text, value: Text {
      has_seen(seen, column, value) == has_value(known.records[..at], [], column, value)
    }

    _ = see(edit seen, id_column, record.id)
  }

  for at, tag in known.tags {
    invariant every column: Text, value: Text {
      has_seen(seen, column, value) == has_value(known.records, known.tags[..at], column, value)
    }

    _ = see(edit seen, tag.column, tag.value)
  }

  seen
}

fn is_plain(column: Str, value: Str) -> Bool { meaning(column, value) == value }

fn are_all_plain(known: Dataset, rows: [Description]) -> Bool {
  known.records.all(record => is_plain(id_column, record.id))
    and known.tags.all(tag => is_plain(tag.column, tag.value))
    and rows.all(
      row => is_plain(id_column, row.id)
        and row.links.all(link => is_plain(link.column, link.value))
    )
}

// Finds the first value that's a new spelling of one in the dataset, or in an earlier row. The
// dataset may have two already, from before they were refused.
pub fn find_respelling(known: Dataset, rows: [Description]) -> Respelling? {
  claim if result is none {
    every column: Text, value: Text, other: Text {
      if is_respelling(column, value, other)
          and gives_value(rows, column, value)
          and (gives_value(rows, column, other)
            or has_value(known.records, known.tags, column, other)) {
        has_value(known.records, known.tags, column, value)
      }
    }
  }

  // This is the usual case, and it saves looking up millions of values.
  if are_all_plain(known, rows) { return none }

  var seen = see_known(known)
  for at, row in rows {
    invariant only_known_clash(seen, known)
    invariant every column: Text, value: Text {
      if has_value(known.records, known.tags, column, value)
          or gives_value(rows[..at], column, value) {
        has_seen(seen, column, value)
      }
    }

    if see(edit seen, id_column, row.id) is some(other) {
      return Respelling { line: row.line, column: id_column, value: row.id, other }
    }

    spec before = seen
    for done, Link { column, value } in row.links {
      invariant only_known_clash(seen, known)
      invariant every place: Text, each: Text {
        if has_seen(before, place, each) { has_seen(seen, place, each) }
      }

      invariant every link in row.links[..done] { has_seen(seen, link.column, link.value) }

      if see(edit seen, column, value) is some(other) {
        return Respelling { line: row.line, column, value, other }
      }
    }
  }

  none
}
