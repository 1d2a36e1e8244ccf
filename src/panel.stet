// One year's part of the picture.
import markup
import ./axis { Axis, Frame }
import ./ranking { Measured }
import ./svg { Section }
import ./trace { Curves }

const left = 90.0
const top = 64.0
const side = 480.0

pub fn draw(measured: Measured) -> Section {
  year = measured.year
  curves = trace.of(year)
  var shapes: List<Html> = [svg.text("heading", 32.0, 36.0, year.name)]
  shapes.append(lorenz_plot(curves))
  Section { height: top + side + 70.0, shapes }
}

fn lorenz_plot(curves: Curves) -> List<Html> {
  // Losses and refunds take a curve below 0, and a refund at the top takes tax above 1.
  var low = 0.0, high = 1.0
  for point in curves.least_equal + curves.tax {
    (low, high) = (min(low, point.y), max(high, point.y))
  }

  frame = Frame {
    across: Axis(0.0, 1.0, 10, left, left + side),
    up: Axis(low, high, 14, top + side, top),
  }

  var shapes = frame.grid("%")
  (across, up) = (frame.across, frame.up)
  shapes.push(svg.line("equality", across.start, up.place(0.0), across.end, up.place(1.0)))
  shapes.append(band(frame, curves))
  if curves.tax.is_empty() {
    shapes.push(
      svg.text("quiet", left + 10.0, top + 22.0, "No tax curve: total tax isn't above zero")
    )
  } else {
    shapes.push(svg.polyline("tax", frame.place(curves.tax)))
    for point in frame.place(curves.tax) { shapes.push(svg.dot("tax-boundary", point)) }
  }

  for point in frame.place(curves.boundaries) { shapes.push(svg.dot("boundary", point)) }
  middle = side / 2.0
  shapes.push(
    svg.text("middle", left + middle, top + side + 42.0, "Lowest-earning share of filers")
  )
  shapes.push(svg.turned_text("middle", 40.0, top + middle, "Their share of income, or of tax"))
  shapes
}

// The shaded range with its two edges, and the estimate.
fn band(frame: Frame, curves: Curves) -> List<Html> {
  (most, least) = (frame.place(curves.most_equal), frame.place(curves.least_equal))
  [
    svg.area("range", most, least),
    svg.polyline("most-equal", most),
    svg.polyline("least-equal", least),
    svg.polyline("estimate", frame.place(curves.estimate)),
  ]
}
