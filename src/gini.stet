// The Gini coefficient: the sum of the income gaps between all pairs of people, divided by the
// number of people and their total income. That's twice the area between the Lorenz curve and the
// line of equality.
import big { Integer }
import ./bracket { Bracket }
import ./estimate { full_weight }
import ./extremes { LeastEqual, Reality, ascending, could_fill }
import ./lorenz { could_be }
import ./range { Range }
import ./versions { Version }
import ./year { Year }

part proofs/gini

// The sum of the income gaps between all pairs of people.
pub spec fn pair_gaps(incomes: [Int]) -> Int {
  last = incomes.last() else return 0
  others = incomes[..incomes.size - 1]
  pair_gaps(others) + others.sum(other => max(last - other, other - last))
}

pub fn of(year: Year) -> Range {
  // Whatever people really earned, their Gini is in the range.
  claim encloses_gini(result, year)

  // Each end is reached by incomes that the brackets allow, so no narrower range would do.
  claim spans_versions(result, year)

  // The published totals fix the gaps between people of different brackets. Only those within a
  // bracket are unknown.
  var between = Integer.from_int(0)
  var most_within = Integer.from_int(0)
  var weighted_within = Integer.from_int(0)
  for at, bracket in year.brackets {
    invariant 0 <= weighted_within.value() <= most_within.value() * full_weight

    // The real gaps so far come to `between`, plus at most `most_within`.
    invariant encloses_gaps(year, at, between.value(), most_within.value())

    // They come to just `between` in the most equal version, and to the whole sum in the least.
    invariant reaches_gaps(year, at, between.value(), most_within.value())

    before = year.boundaries[at]
    to_poorer = bracket.income.mul_int(before.people).sub(before.income.mul_int(bracket.people))
    least_equal = extremes.least_equal(bracket)
    within = gaps_in(least_equal)
    proof add_bracket(year, at, least_equal, between.value(), most_within.value())
    proof add_bracket_to_versions(year, at, least_equal, between.value(), most_within.value())

    between = between.add(to_poorer)
    most_within = most_within.add(within)
    weighted_within = weighted_within.add(within.mul_int(estimate.gini_weight(bracket)))
  }

  low = between.mul_int(full_weight)
  high = between.add(most_within).mul_int(full_weight)
  denominator = year.total().income.mul_int(year.total().people).mul_int(full_weight)
  gini = Range(low, low.add(weighted_within), high, denominator)
  proof gaps_give_gini(year, gini, between.value(), most_within.value())
  proof gaps_give_ends(year, gini, between.value(), most_within.value())
  gini
}

pub spec fn encloses_gini(gini: Range, year: Year) -> Bool {
  every real: Reality {
    if could_be(year, real) {
      gini.holds(pair_gaps(real.incomes), real.incomes.size * real.incomes.sum())
    }
  }
}

pub spec fn spans_versions(gini: Range, year: Year) -> Bool {
  (most, least) = (versions.of(year, :most_equal).incomes, versions.of(year, :least_equal).incomes)
  gini.starts_at(pair_gaps(most), most.size * most.sum())
    and gini.ends_at(pair_gaps(least), least.size * least.sum())
}

// The sum of the income gaps between all pairs in a bracket's least equal version.
fn gaps_in(least: LeastEqual) -> Integer {
  claim result.value() == widest_gaps(least)

  bottom_to_top = least.top.sub(least.bottom).mul_int(least.at_bottom).mul_int(least.at_top)
  bottom_to_middle = least.middle.sub(least.bottom).mul_int(least.at_bottom)
  middle_to_top = least.top.sub(least.middle).mul_int(least.at_top)
  bottom_to_top.add(bottom_to_middle).add(middle_to_top)
}
