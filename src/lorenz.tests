import ./samples { Earners, closed, estimate_of, holds, is_about, open_bottom, open_top, year_of }

test "a closed bracket's estimate is a mean-split histogram" {
  // The average is 25, so 75 filers spread evenly over 0 to 25, and 25 over 25 to 100.
  year = year_of([closed(0, 100, 100, 2500)])
  expect is_about(share_of_lowest(year, 30), 0.0, 30.0 * 5.0 / 2500.0, 0.3)
  expect is_about(share_of_lowest(year, 90), 0.6, 1.0 - 10.0 * 85.0 / 2500.0, 0.9)
}

test "an open top bracket's estimate is a Pareto tail" {
  // The average is twice the limit, so the top 1% hold the square root of 1% of the income.
  year = year_of([open_top(50, 100, 10_000)])
  expect is_about(share_of_lowest(year, 99), 0.495, 0.9, 0.99)
}

test "other open brackets have exponential tails" {
  half = 0.5 + 0.5 * 0.5.ln()
  expect is_about(share_of_lowest(year_of([open_top(0, 100, 900)]), 50), 0.0, half, 0.5)

  with_losses = year_of([open_bottom(0, 100, -900), open_top(1, 1, 1800)])
  expect is_about(share_of_lowest(with_losses, 50), -1.0, half - 1.0, -0.5)
}

test "the real curve is in range, and the range closes at each boundary" (earners: Earners) {
  (year, incomes) = (earners.published(), earners.incomes())
  for count in 0..=incomes.size {
    share = share_of_lowest(year, count)
    expect holds(share, incomes[..count].sum(), incomes.sum())
    if year.boundaries.any(boundary => boundary.people == count) { expect share.low == share.high }
  }
}

test "the estimate never has a filer earn less than the one before" (earners: Earners) {
  year = earners.published()
  curve = List.filled_by(year.total().people + 1, i => estimate_of(share_of_lowest(year, i)))
  for i in 2..curve.size {
    expect curve[i] - curve[i - 1] >= curve[i - 1] - curve[i - 2] - 1e-9
  }
}
