// The parts of the picture that compare years, by the Gini or by a group's share. Each has the
// years' ranges on one scale, and the verdicts.
import markup
import unicode
import unicode/wrapping
import ./axis { Axis }
import ./findings { Comparison, Row }
import ./page { Section, margin, right_edge }
import ./range { Range }
import ./svg { width_of }
import ./trace { Span }

const bars_right = 800.0
const shortest_bars_right = 560.0  // This is past the longest name.
const bars_top = 56.0
const row_height = 26.0
const line_height = 20.0

const finest_room = 1e-12  // Figures can have more places than a float does.
const max_name_columns = 40
const name_start_columns = 19
const name_end_columns = 20

// One year's range, and its figures in words.
data Bar { name: Text, span: Span, figures: Text }

fn Bar.new(row: Row, range: Range) -> Bar {
  Bar {
    name: shortened(row.name),
    span: Span(range),
    figures: "{row.figures.estimate} ({row.figures.low} to {row.figures.high})",
  }
}

fn bars_of(compared: Comparison) -> List<Bar> {
  rows = compared.table.rows
  List.filled_by(rows.size, at => Bar(rows[at], compared.series.ranges[at]))
}

// Long labels often differ only at their ends, so it's the middle that goes.
fn shortened(label: Str) -> Text {
  if unicode.display_width(label) <= max_name_columns { return label }
  start = unicode.truncate(label, name_start_columns, ellipsis: "")
  end = unicode.truncate_start(label, name_end_columns, ellipsis: "")
  "{start}…{end}"
}

data Chart {
  heading: Text,
  caption: Text,
  bars: List<Bar>,
  scale: Axis,
  is_share: Bool,
  sentences: [Text],
}

pub fn draw(compared: Comparison) -> Section {
  require compared.table.rows.size > 0

  bars = bars_of(compared)
  chart = match compared.series.measure {
    :gini => Chart {
      heading: "Years compared",
      caption: "Gini coefficient and its possible range. Higher is more unequal.",
      bars,
      scale: scale_for(bars, 0.001, 10, bars_right),
      is_share: false,
      sentences: compared.verdicts,
    }
    :share(_) => Chart {
      heading: compared.table.title,
      caption: "Share of income and its possible range.",
      bars,
      scale: share_scale(bars, compared.series.places),
      is_share: true,
      sentences: compared.verdicts,
    }
  }

  chart.draw()
}

fn share_scale(bars: [Bar], places: Size) -> Axis {
  require bars.size > 0

  // Figures with many places take room from the bars.
  var end = bars_right
  for bar in bars { end = min(end, right_edge - width_of(bar.figures) - 16.0) }

  // A narrow group's scale is as fine as its figures, and then has fewer but longer labels.
  last_place = max(0.1.pow(F64(places)), finest_room)
  steps = if places > 4 { 5 } else { 10 }
  scale_for(bars, last_place, steps, max(end, shortest_bars_right))
}

fn Chart.draw(self) -> Section {
  bars_bottom = bars_top + row_height * F64(@bars.size)
  var shapes = page.heading(@heading, @caption)
  for tick in @scale.ticks() {
    x = @scale.place(tick)
    label = if @is_share { "{@scale.label(tick, 100.0)}%" } else { @scale.label(tick) }
    shapes.push(svg.line("grid", x, bars_top, x, bars_bottom))
    shapes.push(svg.text("quiet middle", x, bars_bottom + 18.0, label))
  }

  for at, bar in @bars {
    shapes.append(bar_shapes(bar, @scale, bars_top + row_height * (F64(at) + 0.5)))
  }

  var y = bars_bottom + 50.0
  for line in @sentences.flat_map(sentence => wrapped(sentence)) {
    shapes.push(svg.text("", margin, y, line))
    y += line_height
  }

  Section { height: y + 4.0, shapes }
}

// Covers every range, with some room to spare, so it has a length even if they're all one point.
fn scale_for(bars: [Bar], least_room: F64, steps: Int, end: F64) -> Axis {
  require bars.size > 0 and steps > 0

  var low = F64.infinity(), high = -F64.infinity(), names_width = 0.0
  for bar in bars {
    (low, high) = (min(low, bar.span.low), max(high, bar.span.high))
    names_width = max(names_width, width_of(bar.name))
  }

  // Losses can take a figure far above 1, and a share far below 0.
  room = max(0.001 * max(high, -low), least_room)
  first = if low < 0.0 { low - room } else { max(low - room, 0.0) }
  Axis(first, high + room, steps, margin + names_width + 16.0, end)
}

fn bar_shapes(bar: Bar, scale: Axis, y: F64) -> List<Html> {
  estimate = scale.place(bar.span.estimate)
  [
    svg.text("strong", margin, y + 4.0, bar.name),
    svg.line("gini-range", scale.place(bar.span.low), y, scale.place(bar.span.high), y),
    svg.line("gini-estimate", estimate, y - 9.0, estimate, y + 9.0),
    svg.text("end", right_edge, y + 4.0, bar.figures),
  ]
}

fn wrapped(sentence: Str) -> List<Text> {
  wrapping.at_spaces(sentence, right_edge - margin, width_of)
}
