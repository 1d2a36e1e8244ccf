// The part of the picture that compares years: their Gini ranges on one scale, and the verdicts.
import markup
import unicode
import unicode/wrapping
import ./axis { Axis }
import ./figures
import ./ranking { Measured }
import ./svg { Section, width_of }
import ./trace { Span }
import ./verdicts

const margin = 32.0
const right = 1040.0
const bars_right = 800.0
const bars_top = 56.0
const row_height = 26.0
const line_height = 20.0

const max_name_characters = 40

pub fn draw(years: [Measured], places: Size) -> Section {
  require years.size > 0

  scale = scale_for(years)
  bars_bottom = bars_top + row_height * F64(years.size)
  var shapes: List<Html> = [
    svg.line("rule", margin, 0.0, right, 0.0),
    svg.text("heading", margin, 36.0, "Years compared"),
    svg.text(
      "quiet end",
      right,
      30.0,
      "Gini coefficient and its possible range. Higher is more unequal.",
    ),
  ]

  for tick in scale.ticks() {
    x = scale.place(tick)
    shapes.push(svg.line("grid", x, bars_top, x, bars_bottom))
    shapes.push(svg.text("quiet middle", x, bars_bottom + 18.0, scale.label(tick)))
  }

  for at, measured in years {
    shapes.append(row(measured, scale, bars_top + row_height * (F64(at) + 0.5), places))
  }

  var y = bars_bottom + 50.0
  for line in verdicts.sentences(years).flat_map(sentence => wrapped(sentence)) {
    shapes.push(svg.text("", margin, y, line))
    y += line_height
  }

  Section { height: y + 4.0, shapes }
}

// Covers every range, with some room to spare, so it has a length even if they're all one point.
fn scale_for(years: [Measured]) -> Axis {
  require years.size > 0

  var low = F64.infinity(), high = 0.0, names_width = 0.0
  for measured in years {
    span = Span(measured.gini)
    (low, high) = (min(low, span.low), max(high, span.high))
    names_width = max(names_width, width_of(short_name(measured)))
  }

  // Losses can take a Gini far above 1, but never below 0.
  room = 0.001 * max(high, 1.0)
  Axis(max(low - room, 0.0), high + room, 10, margin + names_width + 16.0, bars_right)
}

fn row(measured: Measured, scale: Axis, y: F64, places: Size) -> List<Html> {
  span = Span(measured.gini)
  estimate = scale.place(span.estimate)
  gini = figures.decimals(measured.gini, places)
  [
    svg.text("strong", margin, y + 4.0, short_name(measured)),
    svg.line("gini-range", scale.place(span.low), y, scale.place(span.high), y),
    svg.line("gini-estimate", estimate, y - 9.0, estimate, y + 9.0),
    svg.text("end", right, y + 4.0, "{gini.estimate} ({gini.low} to {gini.high})"),
  ]
}

fn wrapped(sentence: Str) -> List<Text> { wrapping.at_spaces(sentence, right - margin, width_of) }

fn short_name(measured: Measured) -> Text {
  unicode.truncate(measured.year.name, max_name_characters)
}
