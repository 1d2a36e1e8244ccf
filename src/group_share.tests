import ./percentage { Percentage }
import ./samples { Earners, closed, estimate_of, is_about, year_of }
import ./top_share

test "a group inside one bracket has a narrower range than two top shares give" {
  year = year_of([closed(0, 100, 10, 500)])
  expect is_about(of(year, Group { from: 30, to: 40 }), 0.0, 0.07, 1.0 / 7.0)
  expect is_about(of(year, Group { from: 25, to: 75 }), 2.5 / 7.0, 0.5, 4.5 / 7.0)
  expect is_about(of(year, Group { from: 0, to: 100 }), 1.0, 1.0, 1.0)
}

type Cut = Int where 0 <= it < 1000

test "a group that reaches the top has just the top share" (earners: Earners, cut: Cut) {
  (year, from) = (earners.published(), Percentage.units(100_000 * cut))
  expect of(year, Group { from, to: 100 }).to_places(30)
    == top_share.of(year, 100 - from).to_places(30)
}

test "the estimate is the curve's rise" (earners: Earners, a: Cut, b: Cut) {
  year = earners.published()
  (from, to) = (Percentage.units(100_000 * min(a, b)), Percentage.units(100_000 * max(a, b) + 1))
  rise = estimate_of(top_share.of(year, 100 - from)) - estimate_of(top_share.of(year, 100 - to))
  expect (estimate_of(of(year, Group { from, to })) - rise).abs() < 1e-9
}
