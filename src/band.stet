// A band of people who are next to each other in order of income, and the least and the most that
// they could earn between them.
//
// The most equal and least equal versions aren't enough here. A band earns most when those below it
// have as little as they can, and it's level with those above it. It earns least when those above
// it have as much as they can, and it's level with those below it.
import big { Integer }
import ./bracket { Bracket }
import ./extremes { Reality }
import ./lorenz { could_be }
import ./percentage
import ./range { Range }
import ./rational { Rational }
import ./versions
import ./year { Year }

part proofs/band

// A person is cut into as many slivers as 100% has units, so that every percentage of any number of
// people falls between two.
pub const slivers = percentage.everyone
pub type Slivers = Int where 0 <= it < slivers

// The people from `start` up to but not including `end`, counted from 0 for the lowest earner. The
// band leaves out `before` slivers of its first person, and `after` slivers of its last.
pub data Band { start: Size, end: Size, before: Slivers, after: Slivers }
  where start < end and (start + 1 < end or before + after < slivers)

// What the band earns of these incomes, multiplied by `slivers`.
pub spec fn Band.income_in(self, incomes: [Int]) -> Int {
  if @end > incomes.size { return 0 }
  incomes[@start..@end].sum() * slivers - incomes[@start] * @before - incomes[@end - 1] * @after
}

// Whether some incomes that the brackets allow give the band just this much.
spec fn can_earn(year: Year, band: Band, income: Rational) -> Bool {
  any real: Reality {
    could_be(year, real) and income.equals(band.income_in(real.incomes), real.parts * slivers)
  }
}

spec fn earns_at_most(year: Year, band: Band, most: Rational) -> Bool {
  every real: Reality {
    if could_be(year, real) {
      band.income_in(real.incomes) * most.whole.value()
        <= most.part.value() * (real.parts * slivers)
    }
  }
}

spec fn earns_at_least(year: Year, band: Band, least: Rational) -> Bool {
  every real: Reality {
    if could_be(year, real) {
      least.part.value() * (real.parts * slivers)
        <= band.income_in(real.incomes) * least.whole.value()
    }
  }
}

// How far a curve rises across the band, given its height after any number of whole people.
pub fn Band.rise(self, height: fn(Size) -> Rational) -> Rational {
  bottom = height(@start).toward(height(@start + 1), @before, slivers)
  top = height(@end).toward(height(@end - 1), @after, slivers)
  top.minus(bottom)
}

// The range of the band's income, measured in `unit`s. `estimate` is in those already.
pub fn income_range(year: Year, band: Band, unit: Integer, estimate: Rational) -> Range {
  proved require band.end <= year.total().people and unit.value() > 0

  // Whatever people really earned, the band's income is in the range.
  claim every real: Reality {
    if could_be(year, real) {
      result.holds(band.income_in(real.incomes), real.parts * slivers * unit.value())
    }
  }

  // Each end is reached by incomes that the brackets allow, so no narrower range would do.
  claim any real: Reality {
    could_be(year, real)
      and result.starts_at(band.income_in(real.incomes), real.parts * slivers * unit.value())
  }

  claim any real: Reality {
    could_be(year, real)
      and result.ends_at(band.income_in(real.incomes), real.parts * slivers * unit.value())
  }

  (least, most) = (least_income(year, band), most_income(year, band))
  spec some_real = versions.of(year, :least_equal)
  proof rational.bounds_are_in_order(
    least,
    most,
    band.income_in(some_real.incomes),
    some_real.parts * slivers,
    unit,
  )
  income = Range.around(least.share_of(unit), estimate, most.share_of(unit))

  prove every real: Reality {
    (part, whole) = (band.income_in(real.incomes), real.parts * slivers)
    if could_be(year, real) {
      income.holds(part, whole * unit.value())
        and (not least.equals(part, whole) or income.starts_at(part, whole * unit.value()))
        and (not most.equals(part, whole) or income.ends_at(part, whole * unit.value()))
    }
  } by {
    range.around_keeps(
      income,
      least,
      most,
      unit,
      band.income_in(real.incomes),
      real.parts * slivers,
    )
  }

  income
}

fn most_income(year: Year, band: Band) -> Rational {
  proved require band.end <= year.total().people
  claim earns_at_most(year, band, result) and can_earn(year, band, result)

  at = lorenz.bracket_at(year, band.start + 1)
  bracket_end = year.boundaries[at + 1].people
  beyond = i128(bracket_end - band.end) * slivers + band.after
  from = band.start + Int(is_set_apart(band.before, bracket_end - band.start - 1, beyond))
  most = levelled_income(year, from, year.total().people, band)

  prove every real: Reality {
    if could_be(year, real) {
      band.income_in(real.incomes) * most.whole.value()
        <= most.part.value() * (real.parts * slivers)
    }
  } by {
    none_has_more(year, band, at, from, real)
  }

  most
}

fn least_income(year: Year, band: Band) -> Rational {
  proved require band.end <= year.total().people
  claim earns_at_least(year, band, result) and can_earn(year, band, result)

  at = lorenz.bracket_at(year, band.end)
  bracket_start = year.boundaries[at].people
  beyond = i128(band.start - bracket_start) * slivers + band.before
  to = band.end - Int(is_set_apart(band.after, band.end - 1 - bracket_start, beyond))
  least = levelled_income(year, 0, to, band)

  prove every real: Reality {
    if could_be(year, real) {
      least.part.value() * (real.parts * slivers)
        <= band.income_in(real.incomes) * least.whole.value()
    }
  } by {
    none_has_less(year, band, at, to, real)
  }

  least
}

// A person who is cut by the band's edge could be level with `others` in their bracket, or go with
// those outside the band. They go outside if more of them is left out than of the others, on
// average. `beyond` is how many of the others' slivers are left out, and it's negative if the band
// runs on into another bracket.
fn is_set_apart(left_out: Slivers, others: Size, beyond: i128) -> Bool {
  beyond < i128(left_out) * others
}

// The band's income in the least equal version, once the people from `from` up to `to` have shared
// theirs equally within each bracket.
fn levelled_income(year: Year, from: Size, to: Size, band: Band) -> Rational {
  proved require from <= to and band.end <= year.total().people
  spec version = versions.of(year, :levelled(from, to))
  claim result.equals(band.income_in(version.incomes), version.parts * slivers)

  proof heights_give_the_income(
    band,
    version,
    levelled_height(year, from, to, band.start),
    levelled_height(year, from, to, band.start + 1),
    levelled_height(year, from, to, band.end - 1),
    levelled_height(year, from, to, band.end),
  )

  band.rise(count => levelled_height(year, from, to, count))
}

// The same for the `count` lowest earners. Levelling makes part of each bracket's curve straight.
fn levelled_height(year: Year, from: Size, to: Size, count: Size) -> Rational {
  proved require from <= to and count <= year.total().people
  claim is_height(result, versions.of(year, :levelled(from, to)), count)

  at = lorenz.bracket_at(year, count)
  (below, least) = (year.boundaries[at], extremes.least_equal(year.brackets[at]))
  (start, end) = (max(from, below.people), min(to, year.boundaries[at + 1].people))
  proof lorenz.boundaries_differ_by_a_bracket(year, at)
  proof levelled_curve(year, from, to, at, count)
  if not (start < count < end) {
    proof versions.least_equal_agrees(year.brackets[at], least, count - below.people)
    income = below.income.add(least.income_of_lowest(count - below.people))
    return Rational(income, Integer.from_int(1))
  }

  proof versions.least_equal_agrees(year.brackets[at], least, start - below.people)
  proof versions.least_equal_agrees(year.brackets[at], least, end - below.people)
  at_start = below.income.add(least.income_of_lowest(start - below.people))
  at_end = below.income.add(least.income_of_lowest(end - below.people))
  weighted = at_start.mul_int(end - count).add(at_end.mul_int(count - start))
  Rational(weighted, Integer.from_int(end - start))
}
