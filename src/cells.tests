import ./descriptions { Link, read, refusal }

test "an accent matches however it was typed" {
  rows = read("id,label,plant,visit\na,oak,Ch\u{ea}ne,\nb,oak,che\u{302}ne,\n").rows
  expect rows[0].links == rows[1].links
}

// The claims use `normalized` too, so they wouldn't notice if it merged two plants.
test "link values that differ by more than case are kept apart" {
  long = "0123456789abcdef".repeat(8)
  values: List<Text> = [
    "p1",
    "p01",
    "p_1",
    "p-1",
    "p.1",
    "p 1",
    "p1.0",
    "chene",
    "ch\u{ea}ne",
    "{long}0",
    "{long}1",
  ]
  for value in values { expect normalized("\u{a0} {value.upper_ascii()}\t") == value }
}

fn expect_placeholder(cell: Str) {
  expect read("id,label,plant,visit\na,oak,{cell},v\n") fails :placeholder(2, "plant", _)
  expect read("id,label,plant,visit\na,oak,p,{cell}\n") fails :placeholder(2, "visit", _)
}

test "each placeholder that the README names is refused, in any link column" {
  cell = each("NA", "n/a", "NaN", "null", "none", "unknown", "-", "?", " N/A ", "Unknown")
  expect_placeholder(cell)
}

// What each kind of program writes where it has no value.
table Exporter | marks: Str {
  excel        | "#N/A #REF! #VALUE! #NAME? #DIV/0! #NULL! #NUM! #SPILL! #CALC!"
  sheets       | "#N/A #ERROR!"
  r            | "NA <NA> NaN NULL"
  pandas       | "nan <NA> None"
  database     | `NULL \N`
  javascript   | "null undefined NaN"
}

test "no common export's mark for a missing value links records" {
  for mark in each(Exporter.all).marks.words() { expect_placeholder(mark) }
}

// Cells are built from their parts, so the test doesn't have to read them as the code does.
type Cell =
  | hashed(before: List<Piece>, digit: Digit?, after: List<Piece>)
  | numbered(capitals: [Bool; 3], code: List<Digit>, extra: Piece?)
  | blank(first: Blank, rest: List<Blank>, has_name: Bool)

type Digit = Int where 0 <= it <= 9

// None of these is a digit from 0 to 9.
table Piece | text: Str {
  letter    | "N"
  cyrillic  | "\u{41d}"
  slash     | "/"
  hash      | "#"
  spaced    | " v"
  arabic    | "\u{663}"
}

table Blank  | text: Str  | is_invisible: Bool {
  zero_width | "\u{200b}" | true
  byte_order | "\u{feff}" | true
  filler     | "\u{3164}" | true
  space      | " "        | false
  no_break   | "\u{a0}"   | false
}

fn text_of(pieces: [Piece]) -> Text { pieces.map(piece => piece.text).join("") }

// Returns its text, and whether that stands for a missing value.
fn Cell.build(self) -> (Text, Bool) {
  match self {
    :hashed(before, digit, after) => {
      middle = if digit is some(number) { "{number}" } else { "" }
      ("#{text_of(before)}{middle}{text_of(after)}", digit is none)
    }
    :numbered(capitals, code, extra) => {
      word =
        List.filled_by(3, at => if capitals[at] { "ERR"[at..at + 1] } else { "err"[at..at + 1] })
      digits = code.map(digit => "{digit}").join("")
      ("{word.join("")}:{digits}{extra?.text else ""}", code.size > 0 and extra is none)
    }
    :blank(first, rest, has_name) => {
      all = [first] + rest
      text = all.map(blank => blank.text).join("")
      if has_name { ("{text}p", false) } else { (text, all.any(blank => blank.is_invisible)) }
    }
  }
}

test "a cell is refused exactly if it's an error in any language, or invisible" (cell: Cell) {
  (text, is_missing) = cell.build()
  padded = each("{text}", " {text}\u{a0}")
  if is_missing {
    expect_placeholder(padded)
  } else {
    expect refusal("id,label,plant,visit\na,oak,{padded},{padded}\n") is none
  }
}

test "a value that only resembles a placeholder is a link" {
  cell = each("0", "n", "na1", "-1", "unknown plant 7", "#12", "#a7", "p7?")
  expect read("id,label,plant,visit\na,oak,{cell},\n").rows[0].links
    == [Link { column: "plant", value: cell }]
}

test "a mark that isn't listed is a link, and so is a placeholder with an invisible character" {
  cell = each("NaT", ".", "NA\u{200b}", "\u{200b}#NV")
  expect read("id,label,plant,visit\na,oak,{cell},\n").rows[0].links.size == 1
}
