import ./samples { Population, closed, open_top, year_of }

// Two filers who are known exactly. Their Gini is their gap over twice their total.
fn pair(poorer: Int, richer: Int) -> Measured {
  Measured(year_of([closed(poorer, poorer, 1, poorer), closed(richer, richer, 1, richer)]))
}

// Its Gini is from 0.3 to 0.45.
fn uncertain() -> Measured {
  Measured(year_of([closed(0, 10, 2, 10), open_top(10, 2, 40)]))
}

test "years are ranked when their ranges are apart" {
  expect uncertain().is_more_unequal_than(pair(21, 79))
  expect not pair(21, 79).is_more_unequal_than(uncertain())
  expect pair(4, 96).is_more_unequal_than(uncertain())
}

test "years aren't ranked when their ranges overlap, or just touch" {
  other = each(pair(20, 80), pair(6, 94), pair(5, 95), uncertain())
  expect not other.is_more_unequal_than(uncertain())
  expect not uncertain().is_more_unequal_than(other)
}

test "the same filers aren't ranked by how they're grouped" (population: Population, limit: u8) {
  regrouped = Population { ..population, limits: [Int(limit) % 40] }
  (first, second) = (Measured(population.published()), Measured(regrouped.published()))
  expect not first.is_more_unequal_than(second) and not second.is_more_unequal_than(first)
}

test "enough places are shown to see the gap behind each verdict" {
  expect places_to_show([uncertain(), pair(21, 79), pair(20, 80)]) == 4
  expect places_to_show([uncertain(), pair(2_000_001, 7_999_999)]) == 7
}
