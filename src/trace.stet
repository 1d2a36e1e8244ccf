// A year's curves as points to draw. Every coordinate is a share, where 1 is the whole.
import big { Integer }
import ./extremes
import ./lorenz
import ./range { Range }
import ./year { Year }

pub data Point { x: F64, y: F64 }

pub data Curves {
  most_equal: List<Point> = [],
  estimate: List<Point> = [],
  least_equal: List<Point> = [],
  boundaries: List<Point> = [],
  tax: List<Point> = [],  // At the boundaries only, and empty if tax has no shares.
}

// About one for each pixel of the plot's width.
const samples_across = 400

pub fn of(year: Year) -> Curves {
  var curves = Curves {}
  for count in sample_counts(year) {
    x = to_float(Integer.from_int(count), Integer.from_int(year.total().people))
    share = Span(lorenz.share_of_lowest(year, count))
    curves.most_equal.push(Point { x, y: share.high })
    curves.estimate.push(Point { x, y: share.estimate })
    curves.least_equal.push(Point { x, y: share.low })
  }

  for at in 0..year.boundaries.size {
    shares = year.shares_at(at)
    x = estimate_of(shares.people)
    curves.boundaries.push(Point { x, y: estimate_of(shares.income) })
    if shares.tax is some(tax) { curves.tax.push(Point { x, y: estimate_of(tax) }) }
  }

  curves
}

// The income curves, with the estimate's height taken away from each.
pub fn Curves.around_estimate(self) -> Curves {
  Curves {
    most_equal: difference(@most_equal, @estimate),
    estimate: difference(@estimate, @estimate),
    least_equal: difference(@least_equal, @estimate),
    boundaries: difference(@boundaries, @boundaries),
  }
}

fn difference(curve: [Point], base: [Point]) -> List<Point> {
  require curve.size == base.size

  List.filled_by(curve.size, i => Point { x: curve[i].x, y: curve[i].y - base[i].y })
}

// The numbers of people at which to work out the curve. They include every boundary and every
// corner of the least equal version, so that straight lines between them draw the range exactly.
fn sample_counts(year: Year) -> List<Size> {
  claim every count in result { count <= year.total().people }
  claim every boundary in year.boundaries { result.has(boundary.people) }
  claim result.is_sorted()

  people = year.total().people
  var counts = List<Size>()
  for step in 0..samples_across { counts.push(Int(i128(people) * step / samples_across)) }
  counts.push(people)
  for at, bracket in year.brackets {
    // Each bracket adds the boundary that it starts at, and the last boundary is there already.
    invariant counts.has(people) and every i in 0..at { counts.has(year.boundaries[i].people) }

    // No bracket ends past the year's last person.
    proof lorenz.boundaries_rise(year, at + 1, year.brackets.size)
    start = year.boundaries[at].people
    corner = start + extremes.least_equal(bracket).at_bottom
    counts.extend([start, corner, corner + 1])
  }

  counts.sort()
  counts.dedup()
  counts
}

// A range, as floats to draw.
pub data Span { low: F64, estimate: F64, high: F64 }

pub fn Span.new(range: Range) -> Span {
  Span {
    low: to_float(range.low, range.denominator),
    estimate: estimate_of(range),
    high: to_float(range.high, range.denominator),
  }
}

fn estimate_of(range: Range) -> F64 { to_float(range.estimate, range.denominator) }

fn to_float(part: Integer, whole: Integer) -> F64 {
  part.divide_to_float(whole) else panic("amounts have too few digits to overflow a float")
}
