import ./samples { whole }

fn over(denominator: Int, low: Int, estimate: Int, high: Int) -> Range {
  Range {
    low: whole(low),
    estimate: whole(estimate),
    high: whole(high),
    denominator: whole(denominator),
  }
}

test "bounds are rounded outward, and estimates to the nearest" {
  expect over(1000, 129, 154, 171).rounded(whole(100)) == over(100, 12, 15, 18)
  expect over(1000, 120, 155, 170).rounded(whole(100)) == over(100, 12, 16, 17)
  expect over(1000, -171, -154, -129).rounded(whole(100)) == over(100, -18, -15, -12)
}

expect over(10, 1, 2, 4).rest() == over(10, 6, 8, 9)

expect over(10, 1, 2, 4).toward(over(5, 4, 5, 5), 1, 4).rounded(whole(1000))
  == over(1000, 275, 400, 550)
