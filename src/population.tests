import ./samples { closed, open_bottom, open_top, whole, year_of }

test "non-filers come after the losses, and before the brackets from 0 up" {
  filed = year_of([
    open_bottom(-10, 1, -20),
    closed(-10, 0, 1, -10),
    closed(0, 0, 3, 0, tax: -8),
    open_top(0, 5, 580, tax: 200),
  ])

  year = add_to(filed, 17)
  expect year.scope == :population(10, 2)
  expect year.boundaries.map(totals => totals.people) == [0, 1, 2, 9, 12, 17]
  expect year.boundaries.map(totals => totals.income) == [0, -20, -30, -30, -30, 550].map(whole)
  expect year.boundaries.map(totals => totals.tax) == [0, 0, 0, 0, -8, 192].map(whole)
}

test "a population is anything from the year's filers to 2^56" {
  year = year_of([closed(0, 10, 3, 20)])
  expect add_to(year, each(0, 2)) fails :below_filers
  expect add_to(year, 3).brackets == year.brackets
  expect add_to(year, 1 << 56).total().people == 1 << 56
}

test "non-filers have no place in a year with a bracket that spans 0" {
  spanning = each(closed(-1, 1, 3, 2), open_bottom(1, 3, 2), open_top(-1, 3, 2))
  year = year_of([spanning])
  expect add_to(year, 4) fails UnusablePopulation.bracket_spans_zero(_)
  expect add_to(year, 3).boundaries == year.boundaries
}
