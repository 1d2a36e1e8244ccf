// Lemmas that compare a year's totals, and the incomes which fit it, with and without its
// non-filers.
part of population

proof fn only_people_are_added(filed: [Bracket], all: [Bracket], at: Int, count: Int) {
  require adds_non_filers(filed, all, at, count)

  claim all.sum(each => each.people) == filed.sum(each => each.people) + count
  claim all.sum(each => each.income.value()) == filed.sum(each => each.income.value())
  claim all.sum(each => each.tax.value()) == filed.sum(each => each.tax.value())

  prove all == filed[..at] + [all[at]] + filed[at..]
}

spec fn zeros(count: Int) -> [Int] {
  require count >= 0
  claim result.size == count and every earned in result { earned == 0 }

  if count == 0 { [] } else { zeros(count - 1) + [0] }
}

proof fn same_brackets_fit(year: Year, other: Year, real: Reality) {
  require year.brackets == other.brackets and could_be(year, real)

  claim could_be(other, real)

  prove every i in 0..year.boundaries.size {
    year.boundaries[i].people == other.boundaries[i].people
  }
}

// The boundaries below the non-filers stay where they were, and the others move up by their count.
proof fn boundary_moves(filed: Year, whole: Year, at: Int, count: Int, i: Int) {
  require adds_non_filers(filed.brackets, whole.brackets, at, count)
  require 0 <= i <= filed.brackets.size

  claim if i <= at { whole.boundaries[i].people == filed.boundaries[i].people }
  claim if i >= at {
    whole.boundaries[i + 1].people == filed.boundaries[i].people + count
  }

  if i > 0 { boundary_moves(filed, whole, at, count, i - 1) }
}

// Whether the incomes between a bracket's boundaries could be its own.
spec fn fills(year: Year, at: Int, real: Reality) -> Bool {
  require 0 <= at < year.brackets.size

  (start, end) = (year.boundaries[at].people, year.boundaries[at + 1].people)
  start <= end <= real.incomes.size
    and describes(year.brackets[at], real.incomes[start..end], real.parts)
}

spec fn are_matched(
  filed: Year,
  whole: Year,
  at: Int,
  count: Int,
  filers: Reality,
  everyone: Reality,
) -> Bool {
  adds_non_filers(filed.brackets, whole.brackets, at, count)
    and adds_zeros(filers, everyone, filed.boundaries[at].people)
    and everyone.incomes.size == filers.incomes.size + count
}

// Each published bracket has the same incomes in both.
proof fn bracket_keeps_its_incomes(
  filed: Year,
  whole: Year,
  at: Int,
  count: Int,
  filers: Reality,
  everyone: Reality,
  i: Int,
) {
  require are_matched(filed, whole, at, count, filers, everyone) and 0 <= i < filed.brackets.size
  require filers.incomes.size == filed.total().people

  spec moved = if i < at { i } else { i + 1 }

  claim fills(filed, i, filers) == fills(whole, moved, everyone)

  boundary_moves(filed, whole, at, count, i)
  lorenz.boundaries_rise(filed, i + 1, at)
  lorenz.boundaries_rise(filed, at, i)
}

proof fn fits_with_zeros(
  filed: Year,
  whole: Year,
  at: Int,
  count: Int,
  filers: Reality,
  everyone: Reality,
) {
  require are_matched(filed, whole, at, count, filers, everyone) and could_be(filed, filers)

  claim could_be(whole, everyone)

  start = filed.boundaries[at].people
  boundary_moves(filed, whole, at, count, at)
  boundary_moves(filed, whole, at, count, filed.brackets.size)
  prove fills(whole, at, everyone)

  prove every i in 0..whole.brackets.size { fills(whole, i, everyone) } by {
    if i != at {
      published = if i < at { i } else { i - 1 }
      bracket_keeps_its_incomes(filed, whole, at, count, filers, everyone, published)
    }
  }

  // The zeros come after every loss, and before every gain.
  prove if at > 0 { filers.incomes[start - 1] <= 0 } by {
    prove fills(filed, at - 1, filers)
    prove year.lies_below(whole.brackets[at - 1].limits, whole.brackets[at].limits)
  }

  prove if at < filed.brackets.size { filers.incomes[start] >= 0 } by {
    prove fills(filed, at, filers)
    prove year.lies_below(whole.brackets[at].limits, whole.brackets[at + 1].limits)
  }

  zeros_keep_the_order(filers, everyone, start)
}

proof fn zeros_keep_the_order(filers: Reality, everyone: Reality, start: Int) {
  require adds_zeros(filers, everyone, start)

  claim if ascending(everyone.incomes) { ascending(filers.incomes) }
  claim if ascending(filers.incomes)
      and (start == 0 or filers.incomes[start - 1] <= 0)
      and (start == filers.incomes.size or filers.incomes[start] >= 0) {
    ascending(everyone.incomes)
  }
}

proof fn fits_without_zeros(
  filed: Year,
  whole: Year,
  at: Int,
  count: Int,
  filers: Reality,
  everyone: Reality,
) {
  require are_matched(filed, whole, at, count, filers, everyone) and could_be(whole, everyone)

  claim could_be(filed, filers)

  boundary_moves(filed, whole, at, count, filed.brackets.size)
  zeros_keep_the_order(filers, everyone, filed.boundaries[at].people)
  prove every i in 0..filed.brackets.size { fills(filed, i, filers) } by {
    bracket_keeps_its_incomes(filed, whole, at, count, filers, everyone, i)
  }
}
