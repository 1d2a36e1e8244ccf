import ./samples { closed, open_bottom, open_top, whole, year_of }

test "brackets are put in order, and added up at each boundary" {
  year = year_of([
    open_top(100, 1, 500, tax: 200),
    closed(0, 50, 4, 80, tax: -8),
    open_bottom(0, 2, -30),
    closed(0, 0, 3, 0),
  ])

  expect year.boundaries.map(totals => totals.people) == [0, 2, 5, 9, 10]
  expect year.boundaries.map(totals => totals.income) == [0, -30, -30, 50, 550].map(whole)
  expect year.boundaries.map(totals => totals.tax) == [0, 0, 0, -8, 192].map(whole)
}

test "brackets may share a limit, but may not overlap" {
  first = closed(10, 20, 1, 15)
  expect year_of([first, closed(20, 30, 1, 25)]).total().people == 2
  overlapping = each(first, closed(19, 30, 1, 25), open_top(5, 1, 25), open_bottom(11, 1, 5))
  expect year_of([first, overlapping]) fails :overlap(_, _)
  expect year_of([open_top(1, 1, 5), open_top(9, 1, 9)]) fails :overlap(_, _)
  expect year_of([open_bottom(1, 1, 1), open_bottom(9, 1, 9)]) fails :overlap(_, _)
  expect year_of([closed(5, 5, 1, 5), closed(5, 5, 1, 5)]) fails :overlap(_, _)
}

test "a year needs filers, and an income to take shares of" {
  expect year_of([]) fails :no_filers
  expect year_of([closed(0, 10, 3, 0)]) fails :no_income
  expect year_of([open_bottom(0, 1, -9), closed(0, 10, 1, 8)]) fails :no_income
  expect year_of([closed(0, 1, 1 << 56, 1), closed(1, 2, 1, 1)]) fails :too_many_filers
}
