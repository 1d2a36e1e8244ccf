import ./samples { closed, open_bottom, open_top, whole, year_of }

test "brackets are put in order, and added up at each boundary" {
  year = year_of([
    open_top(100, 1, 500, tax: 200),
    closed(0, 50, 4, 80, tax: -8),
    open_bottom(0, 2, -30),
    closed(0, 0, 3, 0),
  ])

  expect year.boundaries.map(totals => totals.people) == [0, 2, 5, 9, 10]
  expect year.boundaries.map(totals => totals.income) == [0, -30, -30, 50, 550].map(whole)
  expect year.boundaries.map(totals => totals.tax) == [0, 0, 0, -8, 192].map(whole)
}

test "brackets may share a limit, but may not overlap" {
  first = closed(10, 20, 1, 15)
  expect year_of([first, closed(20, 30, 1, 25)]).total().people == 2
  overlapping = each(first, closed(19, 30, 1, 25), open_top(5, 1, 25), open_bottom(11, 1, 5))
  expect year_of([first, overlapping]) fails :overlap(_, _)
  expect year_of([open_top(1, 1, 5), open_top(9, 1, 9)]) fails :overlap(_, _)
  expect year_of([open_bottom(1, 1, 1), open_bottom(9, 1, 9)]) fails :overlap(_, _)
  expect year_of([closed(5, 5, 1, 5), closed(5, 5, 1, 5)]) fails :overlap(_, _)
}

test "a year needs filers, and an income to take shares of" {
  expect year_of([]) fails :no_filers
  expect year_of([closed(0, 10, 3, 0)]) fails :no_income
  expect year_of([open_bottom(0, 1, -9), closed(0, 10, 1, 8)]) fails :no_income
  expect year_of([closed(0, 1, 1 << 56, 1), closed(1, 2, 1, 1)]) fails :too_many_filers
}

test "non-filers come after the losses, and before the brackets from 0 up" {
  year = year_of([
    open_bottom(-10, 1, -20),
    closed(-10, 0, 1, -10),
    closed(0, 0, 3, 0, tax: -8),
    open_top(0, 5, 580, tax: 200),
  ]).with_population(17)

  expect year.non_filers == NonFilers { count: 7, at: 2 }
  expect year.boundaries.map(totals => totals.people) == [0, 1, 2, 9, 12, 17]
  expect year.boundaries.map(totals => totals.income) == [0, -20, -30, -30, -30, 550].map(whole)
  expect year.boundaries.map(totals => totals.tax) == [0, 0, 0, 0, -8, 192].map(whole)
}

test "a population is anything from the year's filers to 2^56" {
  year = year_of([closed(0, 10, 3, 20)])
  expect year.with_population(each(0, 2)) fails :below_filers
  expect year.with_population(3).brackets == year.brackets
  expect year.with_population(1 << 56).total().people == 1 << 56
}

test "non-filers have no place in a year with a bracket that spans 0" {
  spanning = each(closed(-1, 1, 3, 2), open_bottom(1, 3, 2), open_top(-1, 3, 2))
  year = year_of([spanning])
  expect year.with_population(4) fails UnusablePopulation.bracket_spans_zero(_)
  expect year.with_population(3).boundaries == year.boundaries
}
