import ./bracket { Bracket, Limits }
import ./figures
import ./percentage { Percentage, everyone }
import ./samples { Earners, closed, estimate_of, is_about, whole, year_of }

const one = amount.one

test "it's the income of the first filer with any part in the group" {
  year = year_of([closed(0, 100 * one, 10, 500 * one)])
  expect is_about(of(year, Group { from: 50, to: 100 }), 100.0 / 6.0, 55.0, 100.0)
  expect is_about(of(year, Group { from: each(20, 25, 29.999999), to: 75 }), 0.0, 25.0, 62.5)
}

test "each filer's estimate is the estimated curve's rise across them" (earners: Earners) {
  year = earners.published()
  (filers, income) = (year.total().people, F64(earners.incomes().sum()))
  curve = List.filled_by(filers + 1, count => estimate_of(lorenz.share_of_lowest(year, count)))
  for position in 0..filers {
    from = Percentage.units((everyone * position).ceil_div(filers))
    estimated = estimate_of(of(year, Group { from, to: 100 })) * F64(one)
    expect (estimated - (curve[position + 1] - curve[position]) * income).abs() < 1e-9
  }
}

// The curve's floats are too coarse to show one of this many filers.
test "an estimate is right to the cent however many filers there are" {
  filers = 1 << 55
  (limit, total) = (whole(1000 * one), whole(2000 * one).mul_int(filers))
  (limits, from, expected) = each(
    (Limits.between(whole(0), whole(4000 * one)), Percentage(37), "1,480.00"),
    (Limits.at_least(limit), Percentage(99), "10,000.00"),    // 1,000 over the square root of 1%.
    (Limits.at_least(whole(0)), Percentage(50), "1,386.29"),  // 2,000 times ln 2.
    // 1,000 times ln 2 below 3,000.
    (Limits.at_most(whole(3000 * one)), Percentage(50), "2,306.85"),
  )

  year = year_of([Bracket(limits, filers, total, whole(0))])
  expect figures.money(of(year, Group { from, to: 100 })).estimate == expected
}
