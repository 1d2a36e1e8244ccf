// A table in the picture, with an estimate and bounds in each row.
import markup
import ./findings { Table }
import ./svg { width_of }

pub const usual_column_width = 85.0
const row_height = 30.0
const padding = 16.0

// From the header's baseline to the last row's.
pub fn height_of(table: Table) -> F64 { row_height * F64(table.rows.size) }

// The room that each of the three columns of figures needs.
pub fn column_width_of(table: Table) -> F64 {
  var width = usual_column_width
  for row in table.rows {
    for figure in [row.figures.low, row.figures.estimate, row.figures.high] {
      width = max(width, width_of(figure) + padding)
    }
  }

  width
}

// The least room that the whole table needs.
pub fn least_width_of(table: Table) -> F64 {
  var names_width = width_of(table.title)
  for row in table.rows { names_width = max(names_width, width_of(row.name)) }
  names_width + padding + 3.0 * column_width_of(table)
}

// `top` is the header's baseline.
pub fn draw(table: Table, left: F64, right: F64, top: F64, column_width: F64) -> List<Html> {
  lines = [(table.title, findings.headings)] + table.rows.map(row => (row.name, row.figures))
  var shapes = List<Html>()
  for at, (name, shown) in lines {
    (y, class) = (top + row_height * F64(at), if at == 0 { "end quiet" } else { "end " })
    shapes.extend([
      svg.text("strong", left, y, name),
      svg.text(class, right - 2.0 * column_width, y, shown.estimate),
      svg.text(class, right - column_width, y, shown.low),
      svg.text(class, right, y, shown.high),
      svg.line("grid", left, y + 10.0, right, y + 10.0),
    ])
  }

  shapes
}
