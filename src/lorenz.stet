// The Lorenz curve: the share of a year's income that its lowest-earning people hold.
import big { Integer }
import ./bracket { Bracket, describes }
import ./estimate { full_weight }
import ./extremes { Reality, ascending, could_fill }
import ./range { Range }
import ./versions
import ./year { Year }

part proofs/lorenz

// Whether these could be the real incomes of a year's people, lowest first.
pub spec fn could_be(year: Year, real: Reality) -> Bool {
  incomes = real.incomes
  real.parts > 0
    and ascending(incomes)
    and incomes.size == year.total().people
    and every i, each in year.brackets {
      (start, end) = (year.boundaries[i].people, year.boundaries[i + 1].people)
      start <= end <= incomes.size and describes(each, incomes[start..end], real.parts)
    }
}

// So no claim about all the incomes that fit a year holds just because there are none.
pub proof fn some_incomes_fit(year: Year) {
  claim any real: Reality { could_be(year, real) }

  prove could_be(year, versions.of(year, :least_equal))
}

// The share of income held by the `count` lowest earners. Its low end is the least equal version of
// the curve, and its high end the most equal.
pub fn share_of_lowest(year: Year, count: Size) -> Range {
  proved require count <= year.total().people

  // Both versions of the curve, and so the estimate, pass exactly through every boundary.
  claim every boundary in year.boundaries {
    if count == boundary.people {
      result.is_exactly(boundary.income.value(), year.total().income.value())
    }
  }

  // Whatever people really earned, their curve lies between the two versions.
  claim every real: Reality {
    if could_be(year, real) {
      result.holds(real.incomes[..count].sum(), real.incomes.sum())
    }
  }

  // Each end is reached by incomes that the brackets allow, so no narrower range would do.
  claim spans_versions(result, year, count)

  at = bracket_at(year, count)
  before = year.boundaries[at]
  inside = income_of_lowest(year.brackets[at], count - before.people)
  share = inside.plus(before.income).share_of(year.total().income)

  prove every i in 0..year.boundaries.size {
    if count == year.boundaries[i].people {
      share.is_exactly(year.boundaries[i].income.value(), year.total().income.value())
    }
  } by {
    boundary_is_exact(year, at, inside, i)
  }

  prove every real: Reality {
    if could_be(year, real) { share.holds(real.incomes[..count].sum(), real.incomes.sum()) }
  } by {
    bracket_extends_to_year(year, at, count, inside, real)
  }

  proof both_ends_are_reached(year, at, count, inside)
  share
}

pub spec fn spans_versions(share: Range, year: Year, count: Int) -> Bool {
  (least, most) = (versions.of(year, :least_equal).incomes, versions.of(year, :most_equal).incomes)
  0 <= count <= year.total().people
    and share.starts_at(least[..count].sum(), least.sum())
    and share.ends_at(most[..count].sum(), most.sum())
}

// The total income of one bracket's `count` lowest earners.
fn income_of_lowest(bracket: Bracket, count: Size) -> Range {
  proved require count <= bracket.people
  claim if count == 0 { result.is_exactly(0, 1) }
  claim if count == bracket.people { result.is_exactly(bracket.income.value(), 1) }
  claim encloses_lowest(result, bracket, count)
  claim result.starts_at(versions.least_total(bracket, count), 1)
  claim result.ends_at(count * bracket.income.value(), bracket.people)

  // Both are multiplied by the bracket's headcount, so that its average needs no rounding.
  least_equal = extremes.least_equal(bracket)
  least = least_equal.income_of_lowest(count).mul_int(bracket.people)
  most = bracket.income.mul_int(count)
  proof extremes.least_is_below_most(bracket, least_equal, count)
  proof versions.least_equal_agrees(bracket, least_equal, count)

  sag = most.sub(least).mul_int(estimate.curve_weight(bracket, count))
  high = most.mul_int(full_weight)
  denominator = Integer.from_int(bracket.people).mul_int(full_weight)
  income = Range(least.mul_int(full_weight), high.sub(sag), high, denominator)

  prove every real: Reality {
    if could_fill(bracket, real) { income.holds(real.incomes[..count].sum(), real.parts) }
  } by {
    extremes.extremes_enclose(bracket, least_equal, real, count)
  }

  income
}

spec fn encloses_lowest(income: Range, bracket: Bracket, count: Int) -> Bool {
  0 <= count <= bracket.people and every real: Reality {
    if could_fill(bracket, real) { income.holds(real.incomes[..count].sum(), real.parts) }
  }
}

// Finds a bracket whose two boundaries have `count` between them. It holds the last of the `count`
// lowest earners, if there are any.
pub fn bracket_at(year: Year, count: Size) -> Size {
  proved require count <= year.total().people
  claim result < year.brackets.size
  claim year.boundaries[result].people <= count <= year.boundaries[result + 1].people
  claim if count > 0 { year.boundaries[result].people < count }

  year.boundaries[1..].partition_point(boundary => boundary.people < count)
}
