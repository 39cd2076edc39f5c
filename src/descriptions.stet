// Reads a CSV file that describes records, and copies rows out of it.
part proofs/descriptions

import csv
import unicode
import ./cells { is_placeholder, normalized, shown }

// A link cell that isn't empty. Its column's name and its value are both normalized.
pub data Link { column: Text, value: Text }

pub Link is Ordered

// One row.
pub data Description { line: Size, id: Text, label: Text, links: List<Link> }

pub data Batch { rows: List<Description>, ignored_columns: List<Text> }

pub type Problem =
  | malformed(csv.ParseError)
  | missing_column(Text)
  | second_header(line: Size)
  | empty_cell(line: Size, column: Text)
  | placeholder(line: Size, column: Text, value: Text)

pub fn Problem.message(self) -> Text {
  match self {
    :malformed(error) => "line {error.line}: {error.kind.message()}"
    :missing_column(name) => "there's no column called '{name}'"
    :second_header(line) => "line {line}: this is a second header; add each file by itself"
    :empty_cell(line, column) => "line {line}: the {column} is empty"
    :placeholder(line, column, value) =>
      "line {line}: '{shown(value)}' would link every record whose {column} is unknown; "
        + "leave the cell empty"
  }
}

// Says that these are the cells of a CSV text, by the csv package's own definition.
pub spec fn is_table_of(table: [List<Text>], text: Str) -> Bool {
  csv.has_same_cells(table, csv.table_of(csv.without_bom(text, true), ','))
}

// Says that a row has the id, the label and just the links that are in these cells.
pub spec fn describes(row: Description, header: [Text], cells: [Text], columns: [Text]) -> Bool {
  opaque
  cells.size == header.size
    and (any at, name in header {
      normalized(name) == "id" and row.id == unicode.trim(cells[at])
    })
    and (any at, name in header {
      normalized(name) == "label" and row.label == unicode.trim(cells[at])
    })
    and (every column in columns {
      any at, name in header {
        normalized(name) == column
          and (normalized(cells[at]) == ""
            or row.links.has(Link { column, value: normalized(cells[at]) }))
      }
    })
    and (every link in row.links {
      columns.has(link.column) and link.value != "" and any at, name in header {
        normalized(name) == link.column and normalized(cells[at]) == link.value
      }
    })
}

// Says that the rows are those of the table's first `count` lines, less the header and blank ones.
pub spec fn describes_lines(
  rows: [Description],
  table: [List<Text>],
  count: Int,
  columns: [Text],
) -> Bool {
  0 < count <= table.size
    and (every at in 1..count {
      table[at].all(cell => cell.is_blank())
        or any row in rows { describes(row, table[0], table[at], columns) }
    })
    and (every row in rows {
      any at in 1..count { describes(row, table[0], table[at], columns) }
    })
}

// Says that no record or link in the text is left out of the rows, and that none is made up.
pub spec fn describes_text(rows: [Description], text: Str, columns: [Text]) -> Bool {
  every table: List<List<Text>> {
    if is_table_of(table, text) { describes_lines(rows, table, table.size, columns) }
  }
}

pub fn parse(text: Str, link_columns: [Text]) -> Batch {
  claim if succeeds { describes_text(result.rows, text, link_columns) }

  read_rows(text, link_columns) catch csv.ParseError(error) { fail Problem.malformed(error) }
}

fn read_rows(text: Str, link_columns: [Text]) -> Batch {
  claim if succeeds { describes_text(result.rows, text, link_columns) }

  var reader = csv.named_reader(text, ',')
  spec header = reader.names
  spec whole = csv.table_of(csv.without_bom(text, true), ',')
  proof csv.table_splits_at_first_record(header, csv.without_bom(text, true), ',')
  reader.rename_columns(name => normalized(name))
  layout = Layout.of(reader.names, link_columns)
  prove layout.fits(header, link_columns)
  prove every table: List<List<Text>> {
    if is_table_of(table, text) { table[0] == header }
  }

  var rows = List<Description>()
  spec var count = 1
  while reader.next() {
    invariant reader.separator_byte() == ','
      and not reader.is_exact()
      and reader.names.size == header.size
    invariant 0 < count <= whole.size and whole[count..] == csv.table_of(reader.remaining(), ',')
    invariant every table: List<List<Text>> {
      if is_table_of(table, text) { describes_lines(rows, table, count, link_columns) }
    }

    prove count < whole.size and whole[count + 1..] == csv.table_of(reader.remaining(), ',')
    prove every table: List<List<Text>> {
      if is_table_of(table, text) { table[count] == reader.row }
    }

    spec count += 1
    if reader.row.all(cell => cell.is_blank()) { continue }  // Spreadsheets end with such rows.
    if is_header(reader.row, link_columns) { fail Problem.second_header(reader.line) }

    row = layout.describe(reader.line, reader.row, link_columns)
    prove describes(row, header, reader.row, link_columns) by {
      reads_cells(layout, row, header, reader.row, link_columns)
    }

    rows.push(row)
  }

  ignored_columns = reader.names.filter(name => {
    not name.is_empty() and name != "id" and name != "label" and not link_columns.has(name)
  })

  Batch { rows, ignored_columns }
}

spec fn has_id(cells: [Text], at: Int, ids: Set<Text>) -> Bool {
  0 <= at < cells.size and ids.has(unicode.trim(cells[at]))
}

// Says that `output` reads back as the header of `text`, and then just its rows with these ids.
pub spec fn is_selection(output: Str, text: Str, ids: Set<Text>) -> Bool {
  opaque
  any table: List<List<Text>> {
    is_table_of(table, text) and table.size > 0 and any at, name in table[0] {
      rows = table[1..].filter(cells => has_id(cells, at, ids))
      normalized(name) == "id" and is_table_of([table[0]] + rows, output)
    }
  }
}

// Returns the header and the rows with these ids, from a text that `parse` has accepted.
pub fn select_rows(text: Str, ids: Set<Text>) -> Text {
  claim if succeeds { is_selection(result, text, ids) }

  table = csv.rows(text, ',') catch csv.ParseError(error) { fail Problem.malformed(error) }
  id_at = position(table[0].map(name => normalized(name)), "id")
  write_table([table[0]] + table[1..].filter(cells => ids.has(unicode.trim(cells[id_at]))))
}

fn write_table(table: [List<Text>]) -> Text {
  require every cells in table { cells.size > 0 }
  claim is_table_of(table, result)

  var writer = csv.Writer.for_programs(',', line_ending: :lf)
  for at, cells in table {
    spec before = writer.pending_text()
    writer.write_row(cells)
    proof csv.written_table_grows(writer.pending_text(), before, table, at, writer)
  }

  proof csv.written_table_reads_back(writer.pending_text(), table, ',', false)
  writer.take_text()
}

// Joining two files leaves the second one's header among the rows, with any byte-order mark. Its
// columns may be in another order, so the rows below it can't be trusted.
fn is_header(cells: [Text], link_columns: [Text]) -> Bool {
  has_name(cells, "id")
    and has_name(cells, "label")
    and link_columns.any(column => has_name(cells, column))
}

fn has_name(cells: [Text], name: Str) -> Bool {
  cells.any(cell => normalized(cell.trim_prefix("\u{feff}")) == name)
}

// Where the columns are.
type Layout { id: Size, label: Size, links: List<Size> }

fn Layout.of(names: [Text], link_columns: [Text]) -> Layout {
  Layout {
    id: position(names, "id"),
    label: position(names, "label"),
    links: link_columns.map(column => position(names, column)),
  }
}

fn Layout.describe(self, line: Size, cells: [Text], link_columns: [Text]) -> Description {
  require @links.size == link_columns.size
  claim if succeeds { @gives(result, cells, link_columns) }

  id = unicode.trim(cells[@id])
  label = unicode.trim(cells[@label])
  if id.is_empty() { fail Problem.empty_cell(line, "id") }
  if label.is_empty() { fail Problem.empty_cell(line, "label") }

  var links = List<Link>()
  for at, column in link_columns {
    invariant every done in 0..at {
      @links[done] < cells.size
        and (normalized(cells[@links[done]]) == ""
          or links.has(Link { column: link_columns[done], value: normalized(cells[@links[done]]) }))
    }

    invariant every link in links {
      link.value != "" and any done in 0..at {
        link_columns[done] == link.column and normalized(cells[@links[done]]) == link.value
      }
    }

    cell = cells[@links[at]]
    value = normalized(cell)
    if is_placeholder(value) { fail Problem.placeholder(line, column, cell) }
    if not value.is_empty() { links.push(Link { column, value }) }
  }

  Description { line, id, label, links }
}

fn position(names: [Text], name: Str) -> Size {
  names.find_where(each => each == name) else fail Problem.missing_column(name)
}
