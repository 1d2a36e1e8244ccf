// An exact number, for figures that are worked out apart and then put in one range.
import big { Integer }

pub type Rational { pub readonly part: Integer, pub readonly whole: Integer }
  claim @whole.value() > 0

pub fn Rational.new(part: Integer, whole: Integer) -> Rational {
  proved require whole.value() > 0

  Rational { part, whole }
}

pub spec fn Rational.equals(self, part: Int, whole: Int) -> Bool {
  whole > 0 and @part.value() * whole == part * @whole.value()
}

pub spec fn Rational.is_at_most(self, other: Rational) -> Bool {
  @part.value() * other.whole.value() <= other.part.value() * @whole.value()
}

pub fn Rational.minus(self, other: Rational) -> Rational {
  Rational(@part.mul(other.whole).sub(other.part.mul(@whole)), @whole.mul(other.whole))
}

pub fn Rational.share_of(self, total: Integer) -> Rational {
  proved require total.value() > 0

  Rational(@part, @whole.mul(total))
}

// The number that's `steps` out of `all_steps` of the way from this one to `next`.
pub fn Rational.toward(self, next: Rational, steps: Size, all_steps: Size) -> Rational {
  proved require steps < all_steps

  own_part = @part.mul(next.whole).mul_int(all_steps - steps)
  next_part = next.part.mul(@whole).mul_int(steps)
  Rational(own_part.add(next_part), @whole.mul(next.whole).mul_int(all_steps))
}

pub proof fn minus_is_exact(
  first: Rational,
  second: Rational,
  first_part: Int,
  second_part: Int,
  whole: Int,
) {
  require first.equals(first_part, whole) and second.equals(second_part, whole)

  claim first.minus(second).equals(first_part - second_part, whole)
}

pub proof fn toward_is_exact(
  start: Rational,
  next: Rational,
  steps: Size,
  all_steps: Size,
  start_part: Int,
  next_part: Int,
  whole: Int,
) {
  require steps < all_steps and start.equals(start_part, whole) and next.equals(next_part, whole)

  claim start.toward(next, steps, all_steps)
    .equals(start_part * (all_steps - steps) + next_part * steps, whole * all_steps)
}

// Two bounds that have `part / whole` between them are in order, in any unit.
pub proof fn bounds_are_in_order(
  low: Rational,
  high: Rational,
  part: Int,
  whole: Int,
  unit: Integer,
) {
  require whole > 0 and unit.value() > 0
  require low.part.value() * whole <= part * low.whole.value()
  require part * high.whole.value() <= high.part.value() * whole

  claim low.share_of(unit).is_at_most(high.share_of(unit))

  prove low.is_at_most(high)
}
