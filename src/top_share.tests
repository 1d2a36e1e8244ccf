import ./samples { Earners, closed, holds, is_about, open_top, year_of }

test "a top share is exact at a boundary, and a range elsewhere" {
  year = year_of([closed(0, 100, 900, 40_000), open_top(300, 100, 60_000)])
  expect is_about(of(year, 10), 0.6, 0.6, 0.6)
  expect is_about(of(year, 100), 1.0, 1.0, 1.0)
  expect is_about(of(year, 2.5), 0.15, 0.3, 0.375)
}

test "a cut that falls partway through a filer takes that part of their income" {
  year = year_of([closed(0, 50, 1, 20), open_top(50, 1, 80)])
  expect is_about(of(year, 10), 0.16, 0.16, 0.16)
  expect is_about(of(year, 75), 0.9, 0.9, 0.9)
}

test "the real top share is in range" (earners: Earners) {
  (year, incomes) = (earners.published(), earners.incomes())

  // With a hundred copies of each filer, no cut falls partway through one.
  copies = incomes.flat_map(earned => List.filled(100, earned))
  for percent in [1, 10, 33, 50, 99, 100] {
    top = copies.last_items(incomes.size * percent).sum()
    expect holds(of(year, Percentage(percent)), top, copies.sum())
  }
}
