import ./samples { Earners, closed, open_bottom, open_top, year_of }

test "the points include each corner, however many filers there are" {
  curves =
    of(year_of([closed(0, 10, 999_999, 1_234_567, tax: -5), open_top(10, 1, 765_433, tax: 25)]))
  expect curves.least_equal.has(Point { x: 0.876542, y: 0.0 })
  expect curves.least_equal.has(Point { x: 0.876543, y: 0.0000035 })
  expect curves.tax
    == [Point { x: 0.0, y: 0.0 }, Point { x: 0.999999, y: -0.25 }, Point { x: 1.0, y: 1.0 }]
}

test "each drawn curve passes through the real totals at every boundary" (earners: Earners) {
  (year, incomes) = (earners.published(), earners.incomes())
  curves = of(year)
  taxes = incomes.map(earned => earned / 3)
  expect curves.tax.is_empty() == (taxes.sum() <= 0)

  for at, boundary in year.boundaries {
    x = F64(boundary.people) / F64(incomes.size)
    point = Point { x, y: F64(incomes[..boundary.people].sum()) / F64(incomes.sum()) }
    expect curves.boundaries[at] == point and curves.estimate.has(point)
    expect curves.most_equal.has(point) and curves.least_equal.has(point)
    if taxes.sum() > 0 {
      expect curves.tax[at]
        == Point { x, y: F64(taxes[..boundary.people].sum()) / F64(taxes.sum()) }
    }
  }
}

// The height of the straight line between the points on either side of `x`.
fn height_at(curve: [Point], x: F64) -> F64 {
  next = 1 + curve[1..].partition_point(point => point.x < x)
  (from, to) = (curve[next - 1], curve[next])
  from.y + (to.y - from.y) * (x - from.x) / (to.x - from.x)
}

test "the range is exact between the points too" (loss: u8, middle: u8, surplus: u8) {
  // There are more filers than points, and neither inner boundary falls on an even step.
  year = year_of([
    open_bottom(0, 331, -Int(loss)),
    closed(1, 4, 997, 997 + 11 * Int(middle)),
    open_top(6, 283, 6 * 283 + Int(surplus)),
  ])

  (curves, filers) = (of(year), year.total().people)
  for count in 0..=filers {
    (x, exact) = (F64(count) / F64(filers), Span(lorenz.share_of_lowest(year, count)))
    expect (height_at(curves.least_equal, x) - exact.low).abs() < 1e-12
    expect (height_at(curves.most_equal, x) - exact.high).abs() < 1e-12
  }
}

test "the magnified range is measured from the estimate" {
  // The lower of two filers holds from none to a half of the income, and is estimated at a quarter.
  around = of(year_of([closed(0, 10, 2, 10)])).around_estimate()
  expect around.most_equal.map(point => point.y) == [0.0, 0.25, 0.0]
  expect around.least_equal.map(point => point.y) == [0.0, -0.25, 0.0]
}
