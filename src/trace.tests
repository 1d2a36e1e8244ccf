import ./samples { Population, closed, open_top, year_of }

test "the points include each corner, however many filers there are" {
  curves =
    of(year_of([closed(0, 10, 999_999, 1_234_567, tax: -5), open_top(10, 1, 765_433, tax: 25)]))
  expect curves.least_equal.has(Point { x: 0.876542, y: 0.0 })
  expect curves.least_equal.has(Point { x: 0.876543, y: 0.0000035 })
  expect curves.tax
    == [Point { x: 0.0, y: 0.0 }, Point { x: 0.999999, y: -0.25 }, Point { x: 1.0, y: 1.0 }]
}

test "each drawn curve passes through the real totals at every boundary" (population: Population) {
  (year, incomes) = (population.published(), population.incomes())
  curves = of(year)
  taxes = incomes.map(earned => earned / 3)
  expect curves.tax.is_empty() == (taxes.sum() <= 0)

  for at, boundary in year.boundaries {
    x = F64(boundary.filers) / F64(incomes.size)
    point = Point { x, y: F64(incomes[..boundary.filers].sum()) / F64(incomes.sum()) }
    expect curves.boundaries[at] == point and curves.estimate.has(point)
    expect curves.most_equal.has(point) and curves.least_equal.has(point)
    if taxes.sum() > 0 {
      expect curves.tax[at]
        == Point { x, y: F64(taxes[..boundary.filers].sum()) / F64(taxes.sum()) }
    }
  }
}

test "the magnified range is measured from the estimate" {
  // The lower of two filers holds from none to a half of the income, and is estimated at a quarter.
  around = of(year_of([closed(0, 10, 2, 10)])).around_estimate()
  expect around.most_equal.map(point => point.y) == [0.0, 0.25, 0.0]
  expect around.least_equal.map(point => point.y) == [0.0, -0.25, 0.0]
}
