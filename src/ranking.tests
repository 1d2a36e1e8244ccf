import ./samples { Earners, closed, open_top, year_of }

// Two filers who are known exactly. Their Gini is their gap over twice their total.
fn pair(poorer: Int, richer: Int) -> Year {
  year_of([closed(poorer, poorer, 1, poorer), closed(richer, richer, 1, richer)])
}

// Its Gini is from 0.3 to 0.45.
fn uncertain() -> Year { year_of([closed(0, 10, 2, 10), open_top(10, 2, 40)]) }

fn is_more_unequal(year: Year, other: Year) -> Bool { Series(:gini, [year, other]).is_above(0, 1) }

test "years are ranked when their ranges are apart" {
  expect is_more_unequal(uncertain(), pair(21, 79))
  expect not is_more_unequal(pair(21, 79), uncertain())
  expect is_more_unequal(pair(4, 96), uncertain())
}

test "years aren't ranked when their ranges overlap, or just touch" {
  other = each(pair(20, 80), pair(6, 94), pair(5, 95), uncertain())
  expect not is_more_unequal(other, uncertain())
  expect not is_more_unequal(uncertain(), other)
}

test "the same filers aren't ranked by how they're grouped" (earners: Earners, limit: u8) {
  regrouped = Earners { ..earners, limits: [Int(limit) % 40] }
  (first, second) = (earners.published(), regrouped.published())
  expect not is_more_unequal(first, second) and not is_more_unequal(second, first)
}

test "enough places are shown to see the gap behind each verdict" {
  expect Series(:gini, [uncertain(), pair(21, 79), pair(20, 80)]).places == 4
  expect Series(:gini, [uncertain(), pair(2_000_001, 7_999_999)]).places == 7
}

test "each group has the fewest places that show the gap behind its verdicts" {
  years = [20_000, 20_003].map(poorer => {
    year_of([closed(0, 30_000, 2, poorer), closed(30_000, 99_000, 2, 100_000 - poorer)])
  })

  expect Series(:share(Group { from: 0, to: 50 }), years).figures(1).low == "20.003%"
  expect Series(:share(Group { from: 25, to: 75 }), years).figures(1).low == "40.00%"
  expect Series(:share(Group { from: 0, to: 50 }), years[1..]).figures(0).low == "20.00%"
}
