// A figure that the brackets only partly determine: its exact bounds, and an estimate between them.
import big { Integer }
import ./rational { Rational }

// The three figures are fractions over the same denominator.
pub type Range {
  pub readonly low: Integer,
  pub readonly estimate: Integer,
  pub readonly high: Integer,
  pub readonly denominator: Integer,
}
  claim @denominator.value() > 0
  claim @low.value() <= @estimate.value() <= @high.value()

pub fn Range.new(low: Integer, estimate: Integer, high: Integer, denominator: Integer) -> Range {
  proved require low.value() <= estimate.value() <= high.value() and denominator.value() > 0

  Range { low, estimate, high, denominator }
}

pub fn Range.exactly(part: Integer, whole: Integer) -> Range {
  proved require whole.value() > 0
  claim result.is_exactly(part.value(), whole.value())

  Range(part, part, part, whole)
}

// For an estimate that comes from incomes which the brackets allow, but by way of floats. Their
// rounding error can leave it just outside the bounds, and then it's put on the nearer one.
pub fn Range.around(low: Rational, estimate: Rational, high: Rational) -> Range {
  proved require low.is_at_most(high)
  claim result.starts_at(low.part.value(), low.whole.value())
  claim result.ends_at(high.part.value(), high.whole.value())

  least = low.part.mul(high.whole).mul(estimate.whole)
  most = high.part.mul(low.whole).mul(estimate.whole)
  bounds_whole = low.whole.mul(high.whole)
  guess = estimate.part.mul(bounds_whole)
  inside = if guess.compare(least) < 0 {
    least
  } else if guess.compare(most) > 0 {
    most
  } else {
    guess
  }

  Range(least, inside, most, bounds_whole.mul(estimate.whole))
}

// Whether `part / whole` lies in the range, for a positive `whole`.
pub spec fn Range.holds(self, part: Int, whole: Int) -> Bool {
  @low.value() * whole <= part * @denominator.value() <= @high.value() * whole
}

pub spec fn Range.starts_at(self, part: Int, whole: Int) -> Bool {
  whole > 0 and @low.value() * whole == part * @denominator.value()
}

pub spec fn Range.ends_at(self, part: Int, whole: Int) -> Bool {
  whole > 0 and @high.value() * whole == part * @denominator.value()
}

pub spec fn Range.is_exactly(self, part: Int, whole: Int) -> Bool {
  @low.value() == @high.value() and @holds(part, whole)
}

// Whether this range is wholly above the other. Ranges that touch overlap.
pub fn Range.is_above(self, other: Range) -> Bool {
  claim result == @lies_above(other)

  @low.mul(other.denominator).compare(other.high.mul(@denominator)) > 0
}

pub spec fn Range.lies_above(self, other: Range) -> Bool {
  @low.value() * other.denominator.value() > other.high.value() * @denominator.value()
}

pub fn Range.plus(self, amount: Integer) -> Range {
  shift = amount.mul(@denominator)
  Range(@low.add(shift), @estimate.add(shift), @high.add(shift), @denominator)
}

pub fn Range.share_of(self, total: Integer) -> Range {
  proved require total.value() > 0

  Range(@low, @estimate, @high, @denominator.mul(total))
}

// The range of one minus this figure.
pub fn Range.rest(self) -> Range {
  one = @denominator
  Range(one.sub(@high), one.sub(@estimate), one.sub(@low), one)
}

// The range of a figure that's `steps` out of `all_steps` of the way from this one to `next`.
pub fn Range.toward(self, next: Range, steps: Size, all_steps: Size) -> Range {
  proved require steps < all_steps

  own_weight = next.denominator.mul_int(all_steps - steps)
  next_weight = @denominator.mul_int(steps)
  Range(
    @low.mul(own_weight).add(next.low.mul(next_weight)),
    @estimate.mul(own_weight).add(next.estimate.mul(next_weight)),
    @high.mul(own_weight).add(next.high.mul(next_weight)),
    @denominator.mul(next.denominator).mul_int(all_steps),
  )
}

// Rounds to a whole number of `parts`ths. The bounds move outward, and the estimate to the nearest.
pub fn Range.rounded(self, parts: Integer) -> Range {
  proved require parts.value() > 0
  claim result.denominator == parts
  claim result.is_rounded_from(self)

  Range(
    divide(@low.mul(parts), @denominator, :floor),
    divide(@estimate.mul(parts), @denominator, :half_up),
    divide(@high.mul(parts), @denominator, :ceiling),
    parts,
  )
}

// Whether each bound has moved outward by less than one unit of this range's denominator, and the
// estimate by at most half of one.
pub spec fn Range.is_rounded_from(self, exact: Range) -> Bool {
  (unit, parts) = (exact.denominator.value(), @denominator.value())
  0 <= exact.low.value() * parts - @low.value() * unit < unit
    and 0 <= @high.value() * unit - exact.high.value() * parts < unit
    and -unit <= 2 * (@estimate.value() * unit - exact.estimate.value() * parts) <= unit
}

// Rounds as `rounded` does, to a number of decimal places.
pub fn Range.to_places(self, places: Size) -> Range {
  claim result.denominator.value() == 10.power(places) and result.is_rounded_from(self)

  // The rounded range still holds every value that this one does.
  claim every value: Fraction {
    if value.whole > 0 and @holds(value.part, value.whole) { result.holds(value.part, value.whole) }
  }

  var parts = Integer.from_int(1)
  for place in 0..places {
    invariant parts.value() == 10.power(place)

    parts = parts.mul_int(10)
  }

  @rounded(parts)
}

// Whether this range is still wholly above the other once both are rounded outward to `places`.
pub spec fn Range.looks_above(self, other: Range, places: Int) -> Bool {
  parts = 10.power(places)
  (@low.value() * parts).floor_div(@denominator.value())
    > (other.high.value() * parts).ceil_div(other.denominator.value())
}

// Any value at all, for claims. Its numbers have no limit.
pub spec data Fraction { part: Int, whole: Int }

fn divide(dividend: Integer, divisor: Integer, rounding: Round) -> Integer {
  proved require divisor.value() > 0
  claim big.is_rounded_quotient(result.value(), dividend.value(), divisor.value(), rounding)

  dividend.div_rounded(divisor, rounding) else panic("the divisor is positive")
}

// `looks_above` says just what a reader sees in the printed ranges.
pub proof fn rounding_shows_the_gap(higher: Range, lower: Range, places: Size) {
  claim higher.to_places(places).lies_above(lower.to_places(places))
    == higher.looks_above(lower, places)

  rounded_ends(higher, higher.to_places(places), 10.power(places))
  rounded_ends(lower, lower.to_places(places), 10.power(places))
}

proof fn rounded_ends(exact: Range, rounded: Range, parts: Int) {
  require rounded.is_rounded_from(exact) and rounded.denominator.value() == parts

  claim rounded.low.value() == (exact.low.value() * parts).floor_div(exact.denominator.value())
  claim rounded.high.value() == (exact.high.value() * parts).ceil_div(exact.denominator.value())
}

pub proof fn a_gap_that_shows_is_real(higher: Range, lower: Range, places: Int) {
  claim if higher.looks_above(lower, places) { higher.lies_above(lower) }

  if not higher.lies_above(lower) {
    parts = 10.power(places)
    (low, low_whole) = (higher.low.value(), higher.denominator.value())
    (high, high_whole) = (lower.high.value(), lower.denominator.value())
    (floor, ceiling) = ((low * parts).floor_div(low_whole), (high * parts).ceil_div(high_whole))

    // As fractions, floor <= low <= high <= ceiling.
    order_is_transitive(floor, parts, low, low_whole, high, high_whole)

    // The last link of that chain.
    order_is_transitive(floor, parts, high, high_whole, ceiling, parts)
  }
}

pub proof fn another_place_keeps_the_gap(higher: Range, lower: Range, places: Size) {
  require higher.looks_above(lower, places)

  claim higher.looks_above(lower, places + 1)

  finer_rounding_is_closer(higher.low.value(), higher.denominator.value(), places)
  finer_rounding_is_closer(lower.high.value(), lower.denominator.value(), places)
}

proof fn finer_rounding_is_closer(part: Int, whole: Int, places: Size) {
  require whole > 0

  spec coarse = part * 10.power(places)
  spec fine = part * 10.power(places + 1)

  claim fine.floor_div(whole) >= 10 * coarse.floor_div(whole)
  claim fine.ceil_div(whole) <= 10 * coarse.ceil_div(whole)
}

// If a/b <= c/d and c/d <= e/f, then a/b <= e/f.
proof fn order_is_transitive(a: Int, b: Int, c: Int, d: Int, e: Int, f: Int) {
  require b > 0 and d > 0 and f > 0 and a * d <= c * b and c * f <= e * d

  claim a * f <= e * b
}

pub proof fn scale_both_sides(smaller: Int, larger: Int, factor: Int) {
  require smaller <= larger and factor >= 0

  claim smaller * factor <= larger * factor
}

// If a/b is in a range that lies above another, which holds c/d, then a/b > c/d.
pub proof fn all_values_are_above(higher: Range, lower: Range, a: Int, b: Int, c: Int, d: Int) {
  require higher.lies_above(lower) and b > 0 and d > 0 and higher.holds(a, b) and lower.holds(c, d)

  claim a * d > c * b
}

pub proof fn rest_keeps(range: Range, part: Int, whole: Int) {
  require range.holds(part, whole)

  claim range.rest().holds(whole - part, whole)
}

pub proof fn share_keeps(range: Range, part: Int, whole: Int, amount: Integer, total: Integer) {
  require total.value() > 0 and range.holds(part, whole)

  claim range.plus(amount)
    .share_of(total)
    .holds(part + amount.value() * whole, total.value() * whole)

  shifted = range.plus(amount)
  scaled = (part + amount.value() * whole) * range.denominator.value()
  scale_both_sides(shifted.low.value() * whole, scaled, total.value())
  scale_both_sides(scaled, shifted.high.value() * whole, total.value())
}

pub proof fn toward_keeps(
  start: Range,
  next: Range,
  steps: Size,
  all_steps: Size,
  start_part: Int,
  next_part: Int,
  whole: Int,
) {
  require steps < all_steps and whole > 0
  require start.holds(start_part, whole) and next.holds(next_part, whole)

  claim start.toward(next, steps, all_steps)
    .holds(start_part * (all_steps - steps) + next_part * steps, whole * all_steps)

  (start_size, next_size) = (start.denominator.value(), next.denominator.value())
  start_weight = next_size * (all_steps - steps) * all_steps
  next_weight = start_size * steps * all_steps
  scale_both_sides(start.low.value() * whole, start_part * start_size, start_weight)
  scale_both_sides(start_part * start_size, start.high.value() * whole, start_weight)
  scale_both_sides(next.low.value() * whole, next_part * next_size, next_weight)
  scale_both_sides(next_part * next_size, next.high.value() * whole, next_weight)
}

pub proof fn share_keeps_ends(
  range: Range,
  part: Int,
  whole: Int,
  amount: Integer,
  total: Integer,
) {
  require total.value() > 0

  spec share = range.plus(amount).share_of(total)
  spec shifted = part + amount.value() * whole

  claim if range.starts_at(part, whole) { share.starts_at(shifted, total.value() * whole) }
  claim if range.ends_at(part, whole) { share.ends_at(shifted, total.value() * whole) }
}

pub proof fn toward_keeps_ends(
  start: Range,
  next: Range,
  steps: Size,
  all_steps: Size,
  start_part: Int,
  next_part: Int,
  whole: Int,
) {
  require steps < all_steps

  spec between = start.toward(next, steps, all_steps)
  spec part = start_part * (all_steps - steps) + next_part * steps

  claim if start.starts_at(start_part, whole) and next.starts_at(next_part, whole) {
    between.starts_at(part, whole * all_steps)
  }

  claim if start.ends_at(start_part, whole) and next.ends_at(next_part, whole) {
    between.ends_at(part, whole * all_steps)
  }
}

// A range from `low` to `high`, in `unit`s, holds what's between them and ends at just those.
pub proof fn around_keeps(
  range: Range,
  low: Rational,
  high: Rational,
  unit: Integer,
  part: Int,
  whole: Int,
) {
  require whole > 0 and unit.value() > 0
  require range.starts_at(low.part.value(), low.whole.value() * unit.value())
  require range.ends_at(high.part.value(), high.whole.value() * unit.value())
  require low.part.value() * whole <= part * low.whole.value()
  require part * high.whole.value() <= high.part.value() * whole

  claim range.holds(part, whole * unit.value())
  claim if low.equals(part, whole) { range.starts_at(part, whole * unit.value()) }
  claim if high.equals(part, whole) { range.ends_at(part, whole * unit.value()) }

  // As fractions, start = low <= part / whole <= high = end.
  (start, end, size) =
    (range.low.value() * unit.value(), range.high.value() * unit.value(), range.denominator.value())

  // The range holds the fraction.
  order_is_transitive(start, size, low.part.value(), low.whole.value(), part, whole)
  order_is_transitive(part, whole, high.part.value(), high.whole.value(), end, size)
  if low.equals(part, whole) {
    order_is_transitive(part, whole, low.part.value(), low.whole.value(), start, size)
  }

  if high.equals(part, whole) {
    // A fraction that equals a bound is at that end of the range.
    order_is_transitive(end, size, high.part.value(), high.whole.value(), part, whole)
  }
}
