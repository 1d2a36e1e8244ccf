// Why no incomes that fit the brackets have smaller gaps than the most equal version, or larger
// ones than the least equal, and why the range ends at just those two.
part of gini

spec fn widest_gaps(least: LeastEqual) -> Int {
  (bottom, middle, top) = (least.bottom.value(), least.middle.value(), least.top.value())
  (top - bottom) * least.at_bottom * least.at_top
    + (middle - bottom) * least.at_bottom
    + (top - middle) * least.at_top
}

// Whether the gaps among the people below boundary `at` come to `between`, plus at most `within`.
spec fn encloses_gaps(year: Year, at: Int, between: Int, within: Int) -> Bool {
  0 <= at <= year.brackets.size and every real: Reality {
    if could_be(year, real) and year.boundaries[at].people <= real.incomes.size {
      gaps = pair_gaps(real.incomes[..year.boundaries[at].people])
      between * real.parts <= gaps <= (between + within) * real.parts
    }
  }
}

// The next person earns at least as much as each of the first `count`.
proof fn next_person(incomes: [Int], count: Int) {
  require ascending(incomes) and 0 <= count < incomes.size

  claim pair_gaps(incomes[..count + 1])
    == pair_gaps(incomes[..count]) + count * incomes[count] - incomes[..count].sum()
  claim pair_gaps(incomes[..count + 1]) >= pair_gaps(incomes[..count])
  claim incomes[..count + 1].sum() == incomes[..count].sum() + incomes[count]
}

// The gaps between the first `start` people and the next `count` depend only on their totals.
proof fn gaps_split(incomes: [Int], start: Int, count: Int) {
  require ascending(incomes) and 0 <= start and 0 <= count and start + count <= incomes.size

  claim pair_gaps(incomes[..start + count])
    == pair_gaps(incomes[..start])
      + pair_gaps(incomes[start..][..count])
      + start * incomes[start..][..count].sum()
      - count * incomes[..start].sum()
  claim incomes[..start + count].sum() == incomes[..start].sum() + incomes[start..][..count].sum()

  if count > 0 {
    gaps_split(incomes, start, count - 1)
    next_person(incomes, start + count - 1)
    next_person(incomes[start..], count - 1)
  }
}

// The left side is twice the sum of each income times its person's distance above position `pivot`.
// That's largest when those below the pivot earn `bottom`, and those above it earn `top`.
proof fn gaps_about_a_pivot(incomes: [Int], count: Int, pivot: Int, bottom: Int, top: Int) {
  require ascending(incomes) and 0 <= count <= incomes.size and 0 <= pivot
  require every i, earned in incomes {
    (i >= pivot or earned >= bottom) and (i <= pivot or earned <= top)
  }

  claim pair_gaps(incomes[..count]) >= 0
  claim pair_gaps(incomes[..count]) + (count - 1 - 2 * pivot) * incomes[..count].sum()
    <= if count <= pivot {
      bottom * count * (count - 1 - 2 * pivot)
    } else {
      top * (count - 1 - pivot) * (count - pivot) - bottom * pivot * (pivot + 1)
    }

  if count > 0 {
    last = count - 1
    gaps_about_a_pivot(incomes, last, pivot, bottom, top)
    next_person(incomes, last)
  }
}

proof fn least_equal_has_the_widest_gaps(bracket: Bracket, least: LeastEqual, real: Reality) {
  require least.fits(bracket) and could_fill(bracket, real)

  claim 0 <= pair_gaps(real.incomes) <= widest_gaps(least) * real.parts

  incomes = real.incomes
  (bottom, top) = (least.bottom.value() * real.parts, least.top.value() * real.parts)
  middle = least.middle.value() * real.parts
  gaps_about_a_pivot(incomes, incomes.size, least.at_bottom, bottom, top)
  prove incomes.sum() == least.at_bottom * bottom + middle + least.at_top * top
  prove incomes.size == least.at_bottom + 1 + least.at_top
}

proof fn add_bracket(year: Year, at: Int, least: LeastEqual, between: Int, within: Int) {
  require 0 <= at < year.brackets.size and least.fits(year.brackets[at])
  require encloses_gaps(year, at, between, within)

  claim widest_gaps(least) >= 0
  claim encloses_gaps(year, at + 1, between + gaps_to_poorer(year, at), within + widest_gaps(least))

  prove every real: Reality {
    if could_be(year, real) and year.boundaries[at + 1].people <= real.incomes.size {
      gaps = pair_gaps(real.incomes[..year.boundaries[at + 1].people])
      0
        <= gaps - (between + gaps_to_poorer(year, at)) * real.parts
        <= (within + widest_gaps(least)) * real.parts
    }
  } by {
    (start, bracket) = (year.boundaries[at].people, year.brackets[at])
    lorenz.real_totals_are_published(year, real, at)
    members = Reality { ..real, incomes: real.incomes[start..][..bracket.people] }
    gaps_split(real.incomes, start, bracket.people)
    least_equal_has_the_widest_gaps(bracket, least, members)
  }
}

spec fn gaps_to_poorer(year: Year, at: Int) -> Int {
  require 0 <= at < year.brackets.size

  (bracket, before) = (year.brackets[at], year.boundaries[at])
  bracket.income.value() * before.people - before.income.value() * bracket.people
}

proof fn gaps_give_gini(year: Year, gini: Range, between: Int, within: Int) {
  require encloses_gaps(year, year.brackets.size, between, within)
  require gini.low.value() == between * full_weight
  require gini.high.value() == (between + within) * full_weight
  require gini.denominator.value()
    == year.total().income.value() * year.total().people * full_weight

  claim encloses_gini(gini, year)

  prove every real: Reality {
    if could_be(year, real) {
      gini.holds(pair_gaps(real.incomes), real.incomes.size * real.incomes.sum())
    }
  } by {
    lorenz.real_totals_are_published(year, real, year.brackets.size)
    whole = year.total().income.value() * year.total().people
    range.scale_both_sides(between * real.parts, pair_gaps(real.incomes), whole)
    range.scale_both_sides(pair_gaps(real.incomes), (between + within) * real.parts, whole)
  }
}

// The gaps among a version's people below boundary `at`.
spec fn gaps_below(year: Year, version: Version, at: Int) -> Int {
  require 0 <= at <= year.brackets.size

  pair_gaps(versions.of(year, version).incomes.first_items(year.boundaries[at].people))
}

spec fn reaches_gaps(year: Year, at: Int, between: Int, within: Int) -> Bool {
  0 <= at <= year.brackets.size
    and gaps_below(year, :most_equal, at) == between * versions.parts_for(year, :most_equal)
    and gaps_below(year, :least_equal, at) == between + within
}

proof fn equal_incomes_have_no_gaps(incomes: [Int]) {
  require every earned in incomes { earned == incomes[0] }

  claim pair_gaps(incomes) == 0
}

proof fn gaps_when_spread_out(bracket: Bracket, least: LeastEqual, count: Int) {
  require least.fits(bracket) and 0 <= count <= bracket.people

  spec incomes = versions.spread_out(bracket, bracket.people)
  spec to_middle = (least.middle.value() - least.bottom.value()) * least.at_bottom
  spec to_each_at_top = (least.top.value() - least.bottom.value()) * least.at_bottom
    + least.top.value()
    - least.middle.value()

  claim incomes[..count].sum() == least.lowest_total(count)
  claim pair_gaps(incomes[..count])
    == if count <= least.at_bottom {
      0
    } else {
      to_middle + to_each_at_top * (count - least.at_bottom - 1)
    }

  if count > 0 {
    gaps_when_spread_out(bracket, least, count - 1)
    prove incomes[count - 1] == least.lowest_total(count) - least.lowest_total(count - 1) by {
      versions.least_equal_agrees(bracket, least, count)
    }

    next_person(incomes, count - 1)
  }
}

proof fn version_gains_a_bracket(year: Year, version: Version, at: Int) {
  require 0 <= at < year.brackets.size

  claim gaps_below(year, version, at + 1)
    == gaps_below(year, version, at)
      + pair_gaps(versions.members(year, version, at))
      + gaps_to_poorer(year, at) * versions.parts_for(year, version)

  real = versions.of(year, version)
  (start, people) = (year.boundaries[at].people, year.brackets[at].people)
  lorenz.boundaries_differ_by_a_bracket(year, at)
  lorenz.real_totals_are_published(year, real, at)
  versions.has_members(year, version, at)
  prove real.incomes[start..][..people] == versions.members(year, version, at)
  gaps_split(real.incomes, start, people)
}

proof fn add_bracket_to_versions(
  year: Year,
  at: Int,
  least: LeastEqual,
  between: Int,
  within: Int,
) {
  require 0 <= at < year.brackets.size and least.fits(year.brackets[at])
  require reaches_gaps(year, at, between, within)

  claim reaches_gaps(year, at + 1, between + gaps_to_poorer(year, at), within + widest_gaps(least))

  version_gains_a_bracket(year, :most_equal, at)
  equal_incomes_have_no_gaps(versions.members(year, :most_equal, at))

  version_gains_a_bracket(year, :least_equal, at)
  prove pair_gaps(versions.members(year, :least_equal, at)) == widest_gaps(least) by {
    gaps_when_spread_out(year.brackets[at], least, year.brackets[at].people)
  }
}

proof fn gaps_give_ends(year: Year, gini: Range, between: Int, within: Int) {
  require reaches_gaps(year, year.brackets.size, between, within)
  require gini.low.value() == between * full_weight
  require gini.high.value() == (between + within) * full_weight
  require gini.denominator.value()
    == year.total().income.value() * year.total().people * full_weight

  claim spans_versions(gini, year)

  (most, least) = (versions.of(year, :most_equal), versions.of(year, :least_equal))
  lorenz.real_totals_are_published(year, most, year.brackets.size)
  lorenz.real_totals_are_published(year, least, year.brackets.size)
  prove pair_gaps(most.incomes) == between * most.parts
    and pair_gaps(least.incomes) == between + within
}
