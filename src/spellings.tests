import ./cells { normalized }
import ./dataset { Change, Side }
import ./intake { Policy, placed, plan, rows }

type Zeros = Int where 0 <= it <= 2
type Position = Int where 0 <= it <= 7

// Values are built from what they mean, so the test doesn't have to read numbers as the code does.
data Value { name: Name, hidden: List<Hidden> }

type Name =
  | whole(Number, leading: Zeros, trailing: Zeros)
  | accented(Word, is_split: Bool)
  | with_i(Letter, Ending)
  | other(Lookalike)

// At either end of a name, a space may come between it and the invisible character.
data Hidden { invisible: Invisible, at: Position, has_space: Bool }

table Invisible | typed: Str  | shown: Str {
  zero_width    | "\u{200b}"  | "<U+200B>"
  byte_order    | "\u{feff}"  | "<U+FEFF>"
  soft_hyphen   | "\u{ad}"    | "<U+00AD>"
  joiner        | "\u{34f}"   | "<U+034F>"
  tag           | "\u{e0041}" | "<U+E0041>"
}

table Number | digits: Str {
  zero       | "0"
  twelve     | "12"
  dozens     | "120"
  huge       | "123456789012345678901234567890123456789012"
  next_huge  | "123456789012345678901234567890123456789013"
}

table Word | joined: Str | split: Str {
  acute    | "\u{e9}1"   | "e\u{301}1"
  grave    | "\u{e8}1"   | "e\u{300}1"
  stacked  | "\u{1ec7}1" | "e\u{302}\u{323}1"
  kelvin   | "K1"        | "\u{212a}1"
}

// These are one letter in a link value, and four in an id.
table Letter | typed: Str | in_id: Str {
  small      | "i"        | "small"
  capital    | "I"        | "capital"
  dotless    | "\u{131}"  | "dotless"
  dotted     | "\u{130}"  | "dotted"
  split      | "I\u{307}" | "dotted"
}

// What follows the letter.
table Ending | typed: Str {
  bare       | ""
  acute      | "\u{301}"
  dot_below  | "\u{323}"
  z          | "z"
  dotted_z   | "z\u{307}"
}

const lookalikes: List<Text> = [
  "1.1", "1.10", "p1", "p01", "12.", "12.01", "12.0.0", "-12", "+12", "e1", "0p1", "p1.0",
]

type Lookalike = Int where 0 <= it <= 11

fn Name.typed(self) -> Text {
  match self {
    :whole(number, leading, trailing) => {
      point = if trailing > 0 { "." } else { "" }
      "0".repeat(leading) + number.digits + point + "0".repeat(trailing)
    }
    :accented(word, is_split) => if is_split { word.split } else { word.joined }
    :with_i(letter, ending) => letter.typed + ending.typed
    :other(at) => lookalikes[at]
  }
}

fn Value.typed(self) -> Text {
  var parts = @name.typed().chars.map(char => "{char}")
  for hidden in @hidden.first_items(2) {
    (at, typed) = (hidden.at % (parts.size + 1), hidden.invisible.typed)
    space = if hidden.has_space { " " } else { "" }
    before = if at == parts.size { space } else { "" }
    after = if at == 0 { space } else { "" }
    parts.insert(at, "{before}{typed}{after}")
  }

  parts.join("")
}

// A link value is saved in one form, whatever its case and however its accents were typed.
fn Value.spelled(self, column: Str) -> Text {
  if column == "id" { @typed() } else { normalized(@typed()) }
}

fn Value.shown(self, column: Str) -> Text {
  var text = @spelled(column)
  for invisible in Invisible.all { text = text.replace(invisible.typed, invisible.shown) }
  text
}

fn Value.means(self, that: Value, column: Str) -> Bool {
  match (@name, that.name) {
    (:whole(a, _, _), :whole(b, _, _)) => a == b
    (:accented(a, _), :accented(b, _)) => a == b
    (:with_i(a, x), :with_i(b, y)) => x == y and (column != "id" or a.in_id == b.in_id)
    else => @name == that.name
  }
}

const columns: List<Text> = ["id", "plant", "visit"]

// It may have two spellings of a value, as an old ledger can.
fn dataset_of(drawn: [[Value; 3]]) -> Dataset {
  var change = Change {}
  for cells in drawn {
    id = cells[0].spelled("id")
    if change.arrivals.all(record => record.id != id) {
      change.arrivals.push(Record { id, label: "oak", side: :train })
    }

    for at in 1..3 {
      change.tags.push(Tag {
        record: 0,
        column: columns[at],
        value: cells[at].spelled(columns[at]),
      })
    }
  }

  Dataset.after([change])
}

// How the refusal has to begin: with the first new spelling of what its column already has.
fn first_respelling(saved: [[Value; 3]], file: [[Value; 3]]) -> Text? {
  for number, cells in file {
    for at, column in columns {
      same =
        (saved + file[..number]).map(row => row[at]).filter(value => value.means(cells[at], column))
      spelled = cells[at].spelled(column)
      if same.first() is some(first) and same.all(value => value.spelled(column) != spelled) {
        return "line {number + 2}: the {column} '{cells[at].shown(column)}' is another spelling of '{first.shown(column)}'"
      }
    }
  }

  none
}

fn refusal(known: Dataset, text: Str, side: Side?) -> Text? {
  given = rows(text)
  _ = plan(known, given, Policy { test_percent: 20, side }) catch e { return e.message() }
  none
}

fn check_spellings(saved: [[Value; 3]], file: [[Value; 3]], side: Side?) {
  lines = file.map(row => "{row[0].typed()},oak,{row[1].typed()},{row[2].typed()}\n")
  message = refusal(dataset_of(saved), lines.join(""), side)
  if first_respelling(saved, file) is some(start) {
    expect message?.starts_with(start) == true
  } else {
    expect message is none
  }
}

test "a file is refused exactly if it gives a column a second spelling" (
  saved: List<[Value; 3]>,
  file: List<[Value; 3]>,
  side: Side?,
) {
  check_spellings(saved, file, side)
}

// Has this value in one column, and a plain one in the others.
fn row_with(value: Value, at: Size) -> [Value; 3] {
  var row = [Value { name: :other(2), hidden: [] }; 3]
  row[at] = value
  row
}

// Tries the two in each column, with the first in the ledger and then in the same file.
fn check_pair(first: Value, second: Value) {
  for at in 0..3 {
    check_spellings([row_with(first, at)], [row_with(second, at)], none)
    check_spellings([], [row_with(first, at), row_with(second, at)], none)
  }
}

// Above, the first refusal hides the rest of its file, so the rarer pairs are seldom tried.
test "invisible characters only change a name's spelling" (value: Value, hidden: List<Hidden>) {
  check_pair(value, Value { name: value.name, hidden })
}

test "each way to write an i is a spelling of every other, except in an id" {
  names = Letter.all.flat_map(letter => Ending.all.map(ending => Name.with_i(letter, ending)))
  for first in names {
    for second in names {
      check_pair(Value { name: first, hidden: [] }, Value { name: second, hidden: [] })
    }
  }
}

// Says whether the second row is linked to the first, or else refused as another spelling.
fn is_noticed(first: Str, second: Str) -> Bool {
  both = rows("a,oak,{first},\nb,oak,{second},\n")
  both[0].links == both[1].links or find_respelling(Dataset.after([]), both) is not none
}

test "no character hides a link by changing its case, or by being invisible" {
  for code in 0x80..0xf0000 {
    char = Char.of(u32(code)) else continue
    if unicode.is_default_ignorable(char) { expect is_noticed("p1", "p{char}1") }
    if unicode.is_upper(char) or unicode.is_lower(char) {
      expect is_noticed("p{char}", "p{unicode.upper_char(char)}")
      expect is_noticed("p{char}", "p{unicode.lower_char(char)}")
    }
  }
}

test "an id of just invisible characters isn't a spelling of zero" {
  expect placed("0,oak,p,\n\u{200b},oak,p,") == "0=train \u{200b}=train"
}

// An old ledger can have both spellings of 12.
fn with_two_spellings() -> Dataset {
  arrivals = ["a1", "a2", "a3"].map(id => Record { id, label: "oak", side: :train })
  tags: List<Tag> = [
    Tag { record: 0, column: "plant", value: "12" },
    Tag { record: 1, column: "plant", value: "12.0" },
    Tag { record: 2, column: "plant", value: "1.1" },
  ]
  Dataset.after([Change { arrivals, tags }])
}

test "known spellings are accepted, and so are other columns' and other numbers" {
  text = "012,oak,12.0,\nb2,oak,1.10,\n" + each("", "a1,oak,12,12.00\n")
  change = plan(with_two_spellings(), rows(text), Policy { test_percent: 20 })
  expect change.arrivals.map(record => "{record.id}={record.side.name}") == ["012=train", "b2=test"]
}

test "a third spelling is refused, even on a known record or after a known spelling" {
  expect refusal(with_two_spellings(), "b1,oak,12.0,\na3,oak, 12.00 ,\n", each(none, :train, :test))
    == "line 3: the plant '12.00' is another spelling of '12'; write it the same way each time"
}

test "zero has spellings too" {
  expect placed("c,oak,0,\nd,oak,{each("00", "0.0", ".0")},") fails :respelled(Respelling {
    line: 3,
    other: "0",
    ..,
  })
}

test "ids that differ in case are different records" {
  expect placed("\u{e9}1,oak,p,\nE\u{301}1,oak,p,\nA,oak,p,")
    == "A=train E\u{301}1=train \u{e9}1=train"
}
