// What a cell means: which values are equal, which stand for a missing value, and which are
// spellings of each other. An invisible character is one of Unicode's default ignorable ones, such
// as a zero-width space.
import unicode

// The form in which column names and link values are compared. A link that's missed is a leak, so
// "P12" and " p12" have to match.
pub fn normalized(text: Str) -> Text { unicode.name_key(text) }

// No link column can have this name, so a column's name is enough to tell an id from a link value.
pub const id_column = "id"

pub type LinkColumn = Text where is_link_column(it), "has to name a column other than id and label"

fn is_link_column(name: Str) -> Bool { not ["", id_column, "label"].has(normalized(name)) }

// What exports write for a missing value. Links are permanent, so taking one of these as a plant's
// name could cost the whole test set.
const placeholders: List<Text> = [
  "na",
  "n/a",
  "<na>",
  "nan",
  "null",
  `\n`,
  "none",
  "undefined",
  "unknown",
  "-",
  "?",
]

// `value` is a link cell that has been normalized.
pub fn is_placeholder(value: Str) -> Bool {
  is_formula_error(value) or is_disguised_blank(value) or placeholders.has(value)
}

// A formula that fails leaves a cell such as #NV or #DIV/0!, by the spreadsheet's language, or one
// such as Err:502 in LibreOffice.
fn is_formula_error(value: Str) -> Bool {
  if value.strip_prefix("err:") is some(code) {
    return not code.is_empty() and code.bytes.all(byte => byte.is_digit())
  }

  value.starts_with("#")
    and (value.ends_with("!")
      or value.ends_with("?")
      or not value.bytes.any(byte => byte.is_digit()))
}

const dotless_i = '\u{131}'
const dot_above = '\u{307}'

// Returns a value's plainest spelling, which all its spellings have in common. Exports rewrite 12
// as 12.0 or 012, and an accent as one character or two. Capitals turn a Turkish ı into an I, and
// pasting brings invisible characters.
pub fn meaning(column: Str, value: Str) -> Text {
  if value.is_ascii() { return whole_number(value) else value }

  // Link values have been normalized, so few need any more work.
  is_link = column != id_column
  if is_link
      and not value.chars.any(
        char => char == dotless_i or char == dot_above or unicode.is_default_ignorable(char)
      ) {
    return value
  }

  visible = without_invisibles(value)
  plain = unicode.nfc(if is_link { with_plain_i(visible) } else { visible })
  whole_number(plain) else plain
}

// A link value is in lower case, where İ is an i with a dot above it, among any other accents.
fn with_plain_i(value: Str) -> Text {
  var plain = "", is_on_i = false
  for char in unicode.nfd(value).chars {
    if unicode.category(char) != :nonspacing_mark { is_on_i = char == 'i' or char == dotless_i }
    if is_on_i and char == dot_above { continue }
    plain.push_char(if char == dotless_i { 'i' } else { char })
  }

  plain
}

// Returns its digits without leading zeros. They stay text, since there may be any number of them.
fn whole_number(value: Str) -> Str? {
  (digits, fraction) = value.cut('.')
  if value.is_empty() or not digits.bytes.all(byte => byte.is_digit()) { return none }
  if fraction is some(zeros) and (zeros.is_empty() or zeros.bytes.any(byte => byte != '0')) {
    return none
  }

  significant = digits.trim_start_chars("0")
  if significant.is_empty() { "0" } else { significant }
}

// The result is trimmed, as they may have kept spaces from either end.
fn without_invisibles(text: Str) -> Text {
  var visible = ""
  for char in text.chars {
    if not unicode.is_default_ignorable(char) { visible.push_char(char) }
  }

  unicode.trim(visible)
}

// Says that the text has invisible characters, and nothing else but spaces.
fn is_disguised_blank(text: Str) -> Bool {
  text.chars.all(char => char.is_space() or unicode.is_default_ignorable(char))
    and not unicode.trim(text).is_empty()
}

// Returns the text with each invisible character's code in its place, as in p1<U+200B>.
pub fn shown(text: Str) -> Text {
  text.chars
    .map(char => if unicode.is_default_ignorable(char) { code(char) } else { "{char}" })
    .join("")
}

fn code(char: Char) -> Text { "<U+{Int(char).hex(4).upper_ascii()}>" }
