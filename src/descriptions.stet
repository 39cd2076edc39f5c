// Reads a CSV file that describes records.
import csv
import unicode

// One row. `links` has a column's name and its value for each link cell that isn't empty.
pub data Description { line: Size, id: Text, label: Text, links: List<(Text, Text)> }

pub data Batch { rows: List<Description>, ignored_columns: List<Text> }

pub type Problem =
  | malformed(csv.ParseError)
  | missing_column(Text)
  | empty_cell(line: Size, column: Text)
  | placeholder(line: Size, column: Text, value: Text)

pub fn Problem.message(self) -> Text {
  match self {
    :malformed(error) => "line {error.line}: {error.kind.message()}"
    :missing_column(name) => "there's no column called '{name}'"
    :empty_cell(line, column) => "line {line}: the {column} is empty"
    :placeholder(line, column, value) => "line {line}: '{value}' would link every record whose {column} is unknown; leave the cell empty"
  }
}

// What exports write for a missing value. Links are permanent, so taking one of these as a plant's
// name could cost the whole test set.
const placeholders: List<Text> = ["na", "n/a", "nan", "null", "none", "unknown", "-", "?"]

// The form in which column names and link values are compared. A link that's missed is a leak, so
// "P12" and " p12" have to match.
pub fn normalized(text: Str) -> Text { unicode.name_key(text) }

pub type LinkColumn = Text where is_link_column(it), "has to name a column other than id and label"

fn is_link_column(name: Str) -> Bool { normalized(name) is not ("" | "id" | "label") }

pub fn parse(text: Str, link_columns: [Text]) -> Batch {
  read_rows(text, link_columns) catch csv.ParseError(error) { fail Problem.malformed(error) }
}

fn read_rows(text: Str, link_columns: [Text]) -> Batch {
  var reader = csv.named_reader(text, ',')
  reader.rename_columns(name => normalized(name))
  id_at = position(reader.names, "id")
  label_at = position(reader.names, "label")
  links_at = link_columns.map(column => position(reader.names, column))
  var rows = List<Description>()
  while reader.next() {
    if reader.row.all(cell => cell.is_blank()) { continue }  // Spreadsheets end with such rows.

    line = reader.line
    id = unicode.trim(reader.row[id_at])
    label = unicode.trim(reader.row[label_at])
    if id.is_empty() { fail Problem.empty_cell(line, "id") }
    if label.is_empty() { fail Problem.empty_cell(line, "label") }

    var links = List<(Text, Text)>()
    for at, column in link_columns {
      cell = reader.row[links_at[at]]
      value = normalized(cell)
      if placeholders.has(value) { fail Problem.placeholder(line, column, cell) }
      if not value.is_empty() { links.push((column, value)) }
    }

    rows.push(Description { line, id, label, links })
  }

  ignored_columns = reader.names.filter(name => {
    not name.is_empty() and name != "id" and name != "label" and not link_columns.has(name)
  })

  Batch { rows, ignored_columns }
}

fn position(names: [Text], name: Str) -> Size {
  names.find_where(each => each == name) else fail Problem.missing_column(name)
}
