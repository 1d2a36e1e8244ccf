import ./samples { closed, open_bottom, open_top, whole }

fn running_totals(bracket: Bracket) -> List<Integer> {
  least = least_equal(bracket)
  List.filled_by(bracket.people + 1, count => least.income_of_lowest(count))
}

test "all but one filer sit on a closed bracket's limits" {
  expect running_totals(closed(10, 20, 4, 53)) == [0, 10, 20, 33, 53].map(whole)
  expect running_totals(closed(10, 20, 2, 20)) == [0, 10, 20].map(whole)
  expect running_totals(closed(10, 20, 2, 40)) == [0, 20, 40].map(whole)
  expect running_totals(closed(7, 7, 2, 14)) == [0, 7, 14].map(whole)
  expect running_totals(closed(10, 20, 1, 13)) == [0, 13].map(whole)
}

test "one filer takes all of an open bracket's surplus, or all of its loss" {
  expect running_totals(open_top(100, 3, 1000)) == [0, 100, 200, 1000].map(whole)
  expect running_totals(open_bottom(5, 3, -90)) == [0, -100, -95, -90].map(whole)
}
