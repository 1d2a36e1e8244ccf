// The whole SVG picture: a key, how the years compare, and a panel for each year.
import markup
import ./comparison
import ./findings { Findings }
import ./page { Section, margin }
import ./panel
import ./svg
import ./trace { Point }

pub fn draw(found: Findings) -> Text {
  var sections: List<Section> = [key()]
  for compared in found.comparisons { sections.push(comparison.draw(compared)) }
  for tables in found.years { sections.push(panel.draw(tables)) }
  page.document(sections)
}

// Each entry of the key, with where it starts.
table KeyLine | class: Str    | x: F64 | meaning: Str {
  estimate    | "estimate"    | 150.0  | "Estimated income"
  range       | "range-key"   | 305.0  | "Possible range"
  most_equal  | "most-equal"  | 445.0  | "Most equal"
  least_equal | "least-equal" | 560.0  | "Least equal"
  tax         | "tax"         | 680.0  | "Tax, known only at the rings"
  equality    | "equality"    | 895.0  | "Perfect equality"
}

fn key() -> Section {
  var shapes: List<Html> = [
    svg.text("title", margin, 46.0, page.title),
    svg.dot("boundary", Point { x: margin + 4.0, y: 74.0 }),
    svg.text("quiet", margin + 14.0, 78.0, "Published total"),
  ]

  for entry in KeyLine.all {
    shapes.push(svg.line(entry.class, entry.x, 74.0, entry.x + 26.0, 74.0))
    shapes.push(svg.text("quiet", entry.x + 32.0, 78.0, entry.meaning))
  }

  Section { height: 96.0, shapes }
}
