// Ties the cells that are read by position to the columns that the claims know by name.
part of descriptions

spec fn Layout.fits(self, header: [Text], columns: [Text]) -> Bool {
  @id < header.size
    and normalized(header[@id]) == "id"
    and @label < header.size
    and normalized(header[@label]) == "label"
    and @links.size == columns.size
    and every at, link in @links {
      link < header.size and normalized(header[link]) == columns[at]
    }
}

spec fn Layout.gives(self, row: Description, cells: [Text], columns: [Text]) -> Bool {
  @id < cells.size
    and row.id == unicode.trim(cells[@id])
    and @label < cells.size
    and row.label == unicode.trim(cells[@label])
    and @links.size == columns.size
    and (every at, link in @links {
      link < cells.size
        and (normalized(cells[link]) == ""
          or row.links.has(Link { column: columns[at], value: normalized(cells[link]) }))
    })
    and (every link in row.links {
      link.value != "" and any at, column in columns {
        column == link.column and normalized(cells[@links[at]]) == link.value
      }
    })
}

proof fn reads_cells(
  layout: Layout,
  row: Description,
  header: [Text],
  cells: [Text],
  columns: [Text],
) {
  require layout.fits(header, columns), layout.gives(row, cells, columns), cells.size == header.size
  claim describes(row, header, cells, columns)
}
