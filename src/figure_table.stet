// A table in the picture, with an estimate and bounds in each row.
import markup
import ./figures { Figures }
import ./svg { width_of }

pub data Table { title: Text, rows: List<(Text, Figures)> }

pub const usual_column_width = 85.0
const row_height = 30.0
const padding = 16.0

// From the header's baseline to the last row's.
pub fn Table.height(self) -> F64 { row_height * F64(@rows.size) }

// The room that each of the three columns of figures needs.
pub fn Table.column_width(self) -> F64 {
  var width = usual_column_width
  for (_, range) in @rows {
    for figure in [range.low, range.estimate, range.high] {
      width = max(width, width_of(figure) + padding)
    }
  }

  width
}

// The least room that the whole table needs.
pub fn Table.width(self) -> F64 {
  var names_width = width_of(@title)
  for (name, _) in @rows { names_width = max(names_width, width_of(name)) }
  names_width + padding + 3.0 * @column_width()
}

// `top` is the header's baseline.
pub fn Table.draw(self, left: F64, right: F64, top: F64, column_width: F64) -> List<Html> {
  header: List<(Text, Figures)> = [
    (@title, Figures { low: "At least", estimate: "Estimate", high: "At most" }),
  ]
  var shapes = List<Html>()
  for at, (name, range) in header + @rows {
    (y, class) = (top + row_height * F64(at), if at == 0 { "end quiet" } else { "end " })
    shapes.extend([
      svg.text("strong", left, y, name),
      svg.text(class, right - 2.0 * column_width, y, range.estimate),
      svg.text(class, right - column_width, y, range.low),
      svg.text(class, right, y, range.high),
      svg.line("grid", left, y + 10.0, right, y + 10.0),
    ])
  }

  shapes
}
