// Exports rewrite 12 as 12.0 or 012, and an accent as one character or two. A value that's
// respelled would be taken for another, and would lose its links.
import unicode
import ./dataset { Record }
import ./links { Tag }

// Returns what all the spellings of a value have in common, or none if it has just one.
fn meaning(column: Str, value: Str) -> Text? {
  // Link values have been normalized, so only an id's accents can differ.
  if column == "id" and not value.is_ascii() { return unicode.nfc(value) }
  whole_number(value)
}

// Returns its digits without leading zeros. They stay text, since there may be any number of them.
fn whole_number(value: Str) -> Text? {
  (digits, fraction) = value.cut('.')
  if not digits.bytes.all(byte => byte.is_digit()) { return none }
  if fraction is some(zeros) and (zeros.is_empty() or zeros.bytes.any(byte => byte != '0')) {
    return none
  }

  digits.trim_start_chars("0")
}

// Says that a record has this value, spelled this way, as its id or in a link column.
pub spec fn has_value(records: [Record], tags: [Tag], column: Str, value: Str) -> Bool {
  (column == "id" and any record in records { record.id == value })
    or any tag in tags { tag.column == column and tag.value == value }
}

pub spec fn is_respelling(column: Str, value: Str, other: Str) -> Bool {
  value != other and meaning(column, value) is some(meant) and meaning(column, other) == meant
}
