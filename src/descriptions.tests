import random

fn read(text: Str) -> Batch { parse(text, ["plant", "visit"]) }

test "columns are found by name, and link values are normalized" {
  batch = read("\u{feff}Visit,path, ID ,label,plant\r\n,x.jpg, A1 ,\"Oak, red\", P7\r\n,,,,\r\n")
  expect batch.rows
    == [Description { line: 2, id: "A1", label: "Oak, red", links: [("plant", "p7")] }]
  expect batch.ignored_columns == ["path"]
}

test "an accent matches however it was typed" {
  rows = read("id,label,plant,visit\na,oak,Ch\u{ea}ne,\nb,oak,che\u{302}ne,\n").rows
  expect rows[0].links == rows[1].links
}

// The claims use `normalized` too, so they wouldn't notice if it merged two plants.
test "link values that differ by more than case are kept apart" {
  long = "0123456789abcdef".repeat(8)
  values: List<Text> = [
    "p1",
    "p01",
    "p_1",
    "p-1",
    "p.1",
    "p 1",
    "p1.0",
    "chene",
    "ch\u{ea}ne",
    "{long}0",
    "{long}1",
  ]
  for value in values { expect normalized("\u{a0} {value.upper_ascii()}\t") == value }
}

test "a missing column is refused, since it could hide a link" {
  expect read("id,label,plant\na,oak,p\n") fails :missing_column("visit")
  expect read("") fails :missing_column("id")
}

test "a bad row is refused with its line" {
  start = "id,label,plant,visit\na,oak,p,v\n"
  expect read("{start} ,oak,p,v\n") fails :empty_cell(3, "id")
  expect read("{start}b,,p,v\n") fails :empty_cell(3, "label")
  expect read("{start}b,oak,p,NA\n") fails :placeholder(3, "visit", "NA")
  expect read("{start}b,oak,p\n") fails :malformed(csv.ParseError {
    line: 3,
    kind: :wrong_cell_count,
  })

  expect read("id,label,plant,visit,Plant\n") fails :malformed(csv.ParseError {
    kind: :duplicate_column,
    ..,
  })
}

fn refusal(text: Str) -> Text? {
  _ = read(text) catch problem { return problem.message() }
  none
}

// The header of another export, in any order and spelling. It may lack one of the link columns.
fn draw_header(edit rng: random.Rng) -> Text {
  var names: List<Text> = ["id", "label", "plant", "visit", "notes"]
  if rng.below(2) == 0 { names[2 + rng.below(2)] = "site" }
  rng.shuffle(edit names)
  for edit name in names {
    if rng.below(2) == 0 { name = name.upper_ascii() }
    if rng.below(2) == 0 { name = " {name}\u{a0}" }
  }

  (if rng.below(2) == 0 { "\u{feff}" } else { "" }) + names.join(",")
}

test "no header is read as a record, wherever it is" (seed: u64) {
  var rng = random.new(seed)
  var lines = List.filled_by(rng.below(4), at => "r{at},oak,p,v,")
  at = rng.below(lines.size + 1)
  lines.insert(at, draw_header(edit rng))
  expect refusal("id,label,plant,visit,notes\n" + lines.join("\n"))
    == "line {at + 2}: this is a second header; add each file by itself"
}

test "a record that only resembles a header is read" {
  // The first is a picture of a plant's label, from Indonesia.
  row = each("r1,label,p,v,ID", "r1,label,plant,visit,", "id,oak,plant,visit,")
  expect read("id,label,plant,visit,country\n{row}\n").rows.size == 1
}

fn expect_placeholder(cell: Str) {
  expect read("id,label,plant,visit\na,oak,{cell},v\n") fails :placeholder(2, "plant", _)
  expect read("id,label,plant,visit\na,oak,p,{cell}\n") fails :placeholder(2, "visit", _)
}

test "each placeholder that the README names is refused, in any link column" {
  cell = each("NA", "n/a", "NaN", "null", "none", "unknown", "-", "?", " N/A ", "Unknown")
  expect_placeholder(cell)
}

// What each kind of program writes where it has no value.
table Exporter | marks: Str {
  excel        | "#N/A #REF! #VALUE! #NAME? #DIV/0! #NULL! #NUM! #SPILL! #CALC!"
  sheets       | "#N/A #ERROR!"
  r            | "NA <NA> NaN NULL"
  pandas       | "nan <NA> None"
  database     | `NULL \N`
  javascript   | "null undefined NaN"
}

test "no common export's mark for a missing value links records" {
  for mark in each(Exporter.all).marks.words() { expect_placeholder(mark) }
}

// Cells are built from their parts, so the test doesn't have to read them as the code does.
type Cell =
  | hashed(before: List<Piece>, digit: Digit?, after: List<Piece>)
  | numbered(capitals: [Bool; 3], code: List<Digit>, extra: Piece?)
  | blank(first: Blank, rest: List<Blank>, has_name: Bool)

type Digit = Int where 0 <= it <= 9

// None of these is a digit from 0 to 9.
table Piece | text: Str {
  letter    | "N"
  cyrillic  | "\u{41d}"
  slash     | "/"
  hash      | "#"
  spaced    | " v"
  arabic    | "\u{663}"
}

table Blank  | text: Str  | is_invisible: Bool {
  zero_width | "\u{200b}" | true
  byte_order | "\u{feff}" | true
  filler     | "\u{3164}" | true
  space      | " "        | false
  no_break   | "\u{a0}"   | false
}

fn text_of(pieces: [Piece]) -> Text { pieces.map(piece => piece.text).join("") }

// Returns its text, and whether that stands for a missing value.
fn Cell.build(self) -> (Text, Bool) {
  match self {
    :hashed(before, digit, after) => {
      middle = if digit is some(number) { "{number}" } else { "" }
      ("#{text_of(before)}{middle}{text_of(after)}", digit is none)
    }
    :numbered(capitals, code, extra) => {
      word =
        List.filled_by(3, at => if capitals[at] { "ERR"[at..at + 1] } else { "err"[at..at + 1] })
      digits = code.map(digit => "{digit}").join("")
      ("{word.join("")}:{digits}{extra?.text else ""}", code.size > 0 and extra is none)
    }
    :blank(first, rest, has_name) => {
      all = [first] + rest
      text = all.map(blank => blank.text).join("")
      if has_name { ("{text}p", false) } else { (text, all.any(blank => blank.is_invisible)) }
    }
  }
}

test "a cell is refused exactly if it's an error in any language, or invisible" (cell: Cell) {
  (text, is_missing) = cell.build()
  padded = each("{text}", " {text}\u{a0}")
  if is_missing {
    expect_placeholder(padded)
  } else {
    expect refusal("id,label,plant,visit\na,oak,{padded},{padded}\n") is none
  }
}

test "a value that only resembles a placeholder is a link" {
  cell = each("0", "n", "na1", "-1", "unknown plant 7", "#12", "#a7", "p7?")
  expect read("id,label,plant,visit\na,oak,{cell},\n").rows[0].links == [("plant", "{cell}")]
}

test "damaged input is read or refused, and never panics" (position: u16, new_byte: u8?) {
  var input = copy "id,label,plant,visit\na,\"oak\",p,v\r\nb,elm,,v\n".bytes
  at = Int(position) % input.size
  if new_byte is some(byte) { input[at] = byte } else { input.truncate(at) }
  batch = read(input.utf8_lossy()) catch _ { return }
  expect batch.rows.all(row => not row.id.is_empty() and not row.label.is_empty())
}

test "selected rows keep their order and cells, and are written as a list is" {
  text = "\u{feff}\r\nVisit, ID ,,label,plant\r\n\"V1\",b,\"x, \"\"y\"\"\r\n\",oak, P7\r\n"
    + " , ,,,\r\n\r\nv2,a,=1+1,oak,\r\nv3,B,,oak,\r\nv4,\u{a0}b ,007,oak,"
  header = "Visit, ID ,,label,plant\n"
  expect select_rows(text, Set.of(["a", "b"]))
    == "{header}V1,b,\"x, \"\"y\"\"\r\n\",oak, P7\nv2,a,=1+1,oak,\nv4,\u{a0}b ,007,oak,\n"
  expect select_rows(text, Set.of(["B"])) == "{header}v3,B,,oak,\n"
  expect select_rows(text, Set()) == header
}

test "a byte-order mark in a cell is kept, and isn't taken for the file's" {
  text = "\"\u{feff}id\",id,label,plant,visit\n\"\u{feff}x\",a,oak,,\n"
  expect select_rows("\u{feff}{text}", Set.of(["a"])) == text
}

test "any cells are selected as they were given" (rows: List<(Bool, Text, Text)>) {
  var writer = csv.Writer.for_programs(',')
  var wanted: List<List<Text>> = [["before", "id", "after"]]
  writer.write_row(wanted[0])
  for (is_wanted, before, after) in rows {
    cells: List<Text> = [before, if is_wanted { "a" } else { "b" }, after]
    writer.write_row(cells)
    if is_wanted { wanted.push(cells) }
  }

  expect csv.rows(select_rows(writer.take_text(), Set.of(["a"])), ',') == wanted
}
