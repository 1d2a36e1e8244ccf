// An exact number, for figures that are worked out apart and then put in one range.
import big { Integer }

pub type Rational { pub readonly part: Integer, pub readonly whole: Integer }
  claim @whole.value() > 0

pub fn Rational.new(part: Integer, whole: Integer) -> Rational {
  proved require whole.value() > 0

  Rational { part, whole }
}

pub spec fn Rational.is_at_most(self, other: Rational) -> Bool {
  @part.value() * other.whole.value() <= other.part.value() * @whole.value()
}

pub fn Rational.minus(self, other: Rational) -> Rational {
  Rational(@part.mul(other.whole).sub(other.part.mul(@whole)), @whole.mul(other.whole))
}

pub fn Rational.share_of(self, total: Integer) -> Rational {
  proved require total.value() > 0

  Rational(@part, @whole.mul(total))
}

// The number that's `steps` out of `all_steps` of the way from this one to `next`.
pub fn Rational.toward(self, next: Rational, steps: Size, all_steps: Size) -> Rational {
  proved require steps < all_steps

  own_part = @part.mul(next.whole).mul_int(all_steps - steps)
  next_part = next.part.mul(@whole).mul_int(steps)
  Rational(own_part.add(next_part), @whole.mul(next.whole).mul_int(all_steps))
}
