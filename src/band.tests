import ./samples { closed, every_way, open_bottom, open_top, year_of }

fn is_just(number: Rational, part: Int, whole: Int) -> Bool {
  number.part.mul_int(whole) == number.whole.mul_int(part)
}

fn whole_filers(start: Size, end: Size) -> Band { Band { start, end, before: 0, after: 0 } }

test "a band inside a bracket is level with those on one side of it" {
  // The five richest could all earn 100, or the eight richest 62.5. The seven poorest earn least
  // when the other three take 300.
  year = year_of([closed(0, 100, 10, 500)])
  expect is_just(most_income(year, whole_filers(5, 7)), 200, 1)
  expect is_just(most_income(year, whole_filers(2, 4)), 125, 1)
  expect is_just(least_income(year, whole_filers(5, 7)), 400, 7)
  expect is_just(least_income(year, whole_filers(2, 4)), 0, 1)
}

test "a band across brackets takes an extreme from each" {
  year = year_of([open_bottom(0, 2, -30), closed(0, 50, 5, 100), open_top(50, 3, 300)])
  expect is_just(most_income(year, whole_filers(1, 8)), 0 + 100 + 100, 1)
  expect is_just(least_income(year, whole_filers(1, 8)), -15 + 100 + 50, 1)
}

// Tries every band that's cut at a fifth of a filer against all the incomes that fit the first
// bracket. Those of any later one are known, and are in `richer`.
fn check_every_band(year: Year, ways: [List<Int>], richer: [Int]) {
  fifths = 5 * year.total().people
  copies = ways.map(incomes => (incomes + richer).flat_map(earned => List.filled(5, earned)))
  for from in 0..fifths {
    for to in from + 1..=fifths {
      (before, after) = (from % 5 * slivers / 5, (fifths - to) % 5 * slivers / 5)
      band = Band { start: from / 5, end: to.ceil_div(5), before, after }
      sums = copies.map(each => each[from..to].sum())
      expect sums.min() is some(least) and is_just(least_income(year, band), least, 5)
      expect sums.max() is some(most) and is_just(most_income(year, band), most, 5)
    }
  }
}

// Up to four filers can share any multiple of 12 equally, so whole amounts reach the extremes.
test "the bounds are the least and the most of all the incomes that fit" {
  filers = each(1..=4)
  total = 12 * each(0..=filers)
  rich = closed(99, 99, 1, 99)
  check_every_band(year_of([closed(0, 12, filers, total), rich]), every_way(filers, 0, 12, total), [
    99,
  ])

  check_every_band(
    year_of([open_bottom(0, filers, -total), rich]),
    every_way(filers, -total, 0, -total),
    [99],
  )

  check_every_band(
    year_of([open_top(1, filers, filers + total)]),
    every_way(filers, 1, 1 + total, filers + total),
    [],
  )
}
