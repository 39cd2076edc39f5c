import random

pub fn read(text: Str) -> Batch { parse(text, ["plant", "visit"]) }

test "columns are found by name, and link values are normalized" {
  batch = read("\u{feff}Visit,path, ID ,label,plant\r\n,x.jpg, A1 ,\"Oak, red\", P7\r\n,,,,\r\n")
  expect batch.rows == [
    Description {
      line: 2,
      id: "A1",
      label: "Oak, red",
      links: [Link { column: "plant", value: "p7" }],
    },
  ]
  expect batch.ignored_columns == ["path"]
}

test "a missing column is refused, since it could hide a link" {
  expect read("id,label,plant\na,oak,p\n") fails :missing_column("visit")
  expect read("") fails :missing_column("id")
}

test "a bad row is refused with its line" {
  start = "id,label,plant,visit\na,oak,p,v\n"
  expect read("{start} ,oak,p,v\n") fails :empty_cell(3, "id")
  expect read("{start}b,,p,v\n") fails :empty_cell(3, "label")
  expect read("{start}b,oak,p,NA\n") fails :placeholder(3, "visit", "NA")
  expect read("{start}b,oak,p\n") fails :malformed(csv.ParseError {
    line: 3,
    kind: :wrong_cell_count,
  })

  expect read("id,label,plant,visit,Plant\n") fails :malformed(csv.ParseError {
    kind: :duplicate_column,
    ..,
  })
}

pub fn refusal(text: Str) -> Text? {
  _ = read(text) catch problem { return problem.message() }
  none
}

// The header of another export, in any order and spelling. It may lack one of the link columns.
fn draw_header(edit rng: random.Rng) -> Text {
  var names: List<Text> = ["id", "label", "plant", "visit", "notes"]
  if rng.below(2) == 0 { names[2 + rng.below(2)] = "site" }
  rng.shuffle(edit names)
  for edit name in names {
    if rng.below(2) == 0 { name = name.upper_ascii() }
    if rng.below(2) == 0 { name = " {name}\u{a0}" }
  }

  (if rng.below(2) == 0 { "\u{feff}" } else { "" }) + names.join(",")
}

test "no header is read as a record, wherever it is" (seed: u64) {
  var rng = random.new(seed)
  var lines = List.filled_by(rng.below(4), at => "r{at},oak,p,v,")
  at = rng.below(lines.size + 1)
  lines.insert(at, draw_header(edit rng))
  expect refusal("id,label,plant,visit,notes\n" + lines.join("\n"))
    == "line {at + 2}: this is a second header; add each file by itself"
}

test "a record that only resembles a header is read" {
  // The first is a picture of a plant's label, from Indonesia.
  row = each("r1,label,p,v,ID", "r1,label,plant,visit,", "id,oak,plant,visit,")
  expect read("id,label,plant,visit,country\n{row}\n").rows.size == 1
}

test "damaged input is read or refused, and never panics" (position: u16, new_byte: u8?) {
  var input = copy "id,label,plant,visit\na,\"oak\",p,v\r\nb,elm,,v\n".bytes
  at = Int(position) % input.size
  if new_byte is some(byte) { input[at] = byte } else { input.truncate(at) }
  batch = read(input.utf8_lossy()) catch _ { return }
  expect batch.rows.all(row => not row.id.is_empty() and not row.label.is_empty())
}

test "selected rows keep their order and cells, and are written as a list is" {
  text = "\u{feff}\r\nVisit, ID ,,label,plant\r\n\"V1\",b,\"x, \"\"y\"\"\r\n\",oak, P7\r\n"
    + " , ,,,\r\n\r\nv2,a,=1+1,oak,\r\nv3,B,,oak,\r\nv4,\u{a0}b ,007,oak,"
  header = "Visit, ID ,,label,plant\n"
  expect select_rows(text, Set.of(["a", "b"]))
    == "{header}V1,b,\"x, \"\"y\"\"\r\n\",oak, P7\nv2,a,=1+1,oak,\nv4,\u{a0}b ,007,oak,\n"
  expect select_rows(text, Set.of(["B"])) == "{header}v3,B,,oak,\n"
  expect select_rows(text, Set()) == header
}

test "a byte-order mark in a cell is kept, and isn't taken for the file's" {
  text = "\"\u{feff}id\",id,label,plant,visit\n\"\u{feff}x\",a,oak,,\n"
  expect select_rows("\u{feff}{text}", Set.of(["a"])) == text
}

test "any cells are selected as they were given" (rows: List<(Bool, Text, Text)>) {
  var writer = csv.Writer.for_programs(',')
  var wanted: List<List<Text>> = [["before", "id", "after"]]
  writer.write_row(wanted[0])
  for (is_wanted, before, after) in rows {
    cells: List<Text> = [before, if is_wanted { "a" } else { "b" }, after]
    writer.write_row(cells)
    if is_wanted { wanted.push(cells) }
  }

  expect csv.rows(select_rows(writer.take_text(), Set.of(["a"])), ',') == wanted
}
