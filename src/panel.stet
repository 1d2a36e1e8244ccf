// One year's part of the picture.
import markup
import ./axis { Axis, Frame }
import ./figure_table { column_width_of, height_of, least_width_of, usual_column_width }
import ./findings { GroupTables, Table, YearTables }
import ./page { Section, margin, right_edge }
import ./svg
import ./trace { Curves, Point }
import ./wording

// The Lorenz plot.
const left = 90.0
const top = 64.0
const side = 480.0

// The column beside the plot.
const column_left = 660.0
const magnified_height = 200.0
const table_top = 372.0

const table_gap = 48.0

pub fn draw(tables: YearTables) -> Section {
  year = tables.year
  curves = trace.of(year)
  var shapes = page.heading(year.name, wording.summary(year))
  shapes.append(lorenz_plot(curves, wording.counted(year).noun))
  shapes.append(magnified_plot(curves))

  // Unlike the report's, this table has no title.
  measures = Table { title: "", rows: tables.measures.rows }
  shapes.append(figure_table.draw(measures, column_left, right_edge, table_top, usual_column_width))

  height = max(top + side, table_top + height_of(measures)) + 70.0
  groups = tables.groups else return Section { height, shapes }
  (below, bottom) = group_tables(groups, height + 16.0)
  Section { height: bottom + table_gap, shapes: shapes + below }
}

fn lorenz_plot(curves: Curves, counted: Str) -> List<Html> {
  // Losses and refunds take a curve below 0, and a refund at the top takes tax above 1.
  (low, high) = extent(curves.least_equal + curves.tax, 0.0, 1.0)
  frame = Frame {
    across: Axis(0.0, 1.0, 10, left, left + side),
    up: Axis(low, high, 14, top + side, top),
  }

  var shapes = frame.grid("%")
  (across, up) = (frame.across, frame.up)
  shapes.push(svg.line("equality", across.start, up.place(0.0), across.end, up.place(1.0)))
  shapes.append(shaded_range(frame, curves))
  if curves.tax.is_empty() {
    shapes.push(
      svg.text("quiet", left + 10.0, top + 22.0, "No tax curve: total tax isn't above zero")
    )
  } else {
    shapes.push(svg.polyline("tax", frame.place(curves.tax)))
    for point in frame.place(curves.tax) { shapes.push(svg.dot("tax-boundary", point)) }
  }

  for point in frame.place(curves.boundaries) { shapes.push(svg.dot("boundary", point)) }
  middle = side / 2.0
  shapes.push(
    svg.text("middle", left + middle, top + side + 42.0, "Lowest-earning share of {counted}")
  )
  shapes.push(svg.turned_text("middle", 40.0, top + middle, "Their share of income, or of tax"))
  shapes
}

// With many brackets, the range is too thin to see beside the whole curve. This shows it alone.
fn magnified_plot(curves: Curves) -> List<Html> {
  around = curves.around_estimate()
  (low, high) = extent(around.least_equal + around.most_equal, -0.0001, 0.0001)
  plot_top = top + 36.0
  frame = Frame {
    across: Axis(0.0, 1.0, 5, column_left, right_edge),
    up: Axis(low, high, 6, plot_top + magnified_height, plot_top),
  }

  var shapes = frame.grid("")
  shapes.push(svg.text("strong", column_left, top + 6.0, "The range, magnified"))
  shapes.push(
    svg.text(
      "quiet",
      column_left,
      top + 23.0,
      "Percentage points of income above or below the estimate",
    )
  )
  shapes.append(shaded_range(frame, around))
  for point in frame.place(around.boundaries) { shapes.push(svg.dot("boundary", point)) }
  shapes
}

// Widens `low` to `high` until it covers every point's height.
fn extent(points: [Point], low: F64, high: F64) -> (F64, F64) {
  var bottom = low, peak = high
  for point in points { (bottom, peak) = (min(bottom, point.y), max(peak, point.y)) }
  (bottom, peak)
}

// The two tables about groups, from `y` down, and where they end. They're side by side if they fit.
fn group_tables(groups: GroupTables, y: F64) -> (List<Html>, F64) {
  (shares, incomes) = (groups.shares, groups.lowest_incomes)
  half = (right_edge - margin - table_gap) / 2.0
  if max(least_width_of(shares), least_width_of(incomes)) <= half {
    shapes = figure_table.draw(shares, margin, margin + half, y, column_width_of(shares))
      + figure_table.draw(incomes, right_edge - half, right_edge, y, column_width_of(incomes))
    return (shapes, y + height_of(shares))
  }

  column = max(column_width_of(shares), column_width_of(incomes))
  second_y = y + height_of(shares) + table_gap
  shapes = figure_table.draw(shares, margin, right_edge, y, column)
    + figure_table.draw(incomes, margin, right_edge, second_y, column)
  (shapes, second_y + height_of(incomes))
}

// With its two edges, and the estimate.
fn shaded_range(frame: Frame, curves: Curves) -> List<Html> {
  (most, least) = (frame.place(curves.most_equal), frame.place(curves.least_equal))
  [
    svg.area("range", most, least),
    svg.polyline("most-equal", most),
    svg.polyline("least-equal", least),
    svg.polyline("estimate", frame.place(curves.estimate)),
  ]
}
