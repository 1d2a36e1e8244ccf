// A plausible spread of incomes inside each bracket, to estimate from. It always keeps the
// bracket's average:
// - A closed bracket is a mean-split histogram: one even spread below the average, and one above.
// - An open top bracket has a Pareto tail.
// - Any other open bracket has an exponential tail, since a Pareto one needs a positive limit.
//
// The curve and the Gini are weights between the bracket's two extremes. So the floats used here
// can't move those out of their ranges, or the curve off a boundary.
import big { Integer }
import ./bracket { Bracket }
import ./rational { Rational }

// 0 is the most equal version of a bracket, and `full_weight` the least equal.
pub const full_weight = 1 << 52
pub type Weight = Int where 0 <= it <= full_weight

// A tail's heaviness is one over its Pareto index, and 0 for an exponential tail.
type Shape = mean_split(below_average: F64) | upper_tail(heaviness: F64) | lower_tail

fn shape_of(bracket: Bracket) -> Shape {
  match bracket.limits {
    :between(lower, upper) => {
      // Everyone in a bracket with no width earns the same, so any shape will do.
      if lower == upper { return :mean_split(0.5) }
      headroom = upper.mul_int(bracket.people).sub(bracket.income)
      :mean_split(fraction(headroom, upper.sub(lower).mul_int(bracket.people)))
    }
    :at_least(lower) => {
      if lower.sign() <= 0 { return :upper_tail(0.0) }
      :upper_tail(fraction(bracket.income.sub(lower.mul_int(bracket.people)), bracket.income))
    }
    :at_most(_) => :lower_tail
  }
}

fn fraction(part: Integer, whole: Integer) -> F64 {
  part.divide_to_float(whole) else panic("the whole is positive, and no less than its part")
}

// The weight for the total income of a bracket's `count` lowest earners.
pub fn curve_weight(bracket: Bracket, count: Size) -> Weight {
  // The extremes meet at both ends of the bracket.
  if count == 0 or count >= bracket.people { return 0 }

  below = F64(count) / F64(bracket.people)
  above = F64(bracket.people - count) / F64(bracket.people)
  to_weight(match shape_of(bracket) {
    :mean_split(split) if below <= split => 1.0 - below / (2.0 * split)
    :mean_split(split) => 1.0 - above / (2.0 * (1.0 - split))
    :upper_tail(heaviness) => tail_weight(above, below, heaviness)
    :lower_tail => tail_weight(below, above, 0.0)
  })
}

// `outer` is the share of people who are further out along the tail, and `inner` is the rest. In a
// Pareto tail they hold outer^(1 - heaviness) of the income.
fn tail_weight(outer: F64, inner: F64, heaviness: F64) -> F64 {
  growth(outer, inner, heaviness) * outer / inner
}

// How much further out the `outer` people are on average than they and the `inner` ones together,
// as a multiple of that whole tail's average distance from its start.
fn growth(outer: F64, inner: F64, heaviness: F64) -> F64 {
  depth = (inner / outer).log1p()
  if heaviness == 0.0 { depth } else { (heaviness * depth).expm1() / heaviness }
}

// What the curve gives the person who has `position` others below them in the bracket. Subtracting
// two of its heights would leave mostly their rounding error if the bracket's total is large.
pub fn income_at(bracket: Bracket, position: Size) -> Rational {
  require position < bracket.people

  above = bracket.people - 1 - position
  match bracket.limits {
    :between(lower, upper) => mean_split_income(bracket, lower, upper, position)
    :at_least(lower) => tail_income(bracket, lower, above)
    :at_most(upper) => tail_income(bracket, upper, position)
  }
}

fn mean_split_income(bracket: Bracket, lower: Integer, upper: Integer, position: Size) -> Rational {
  proved require bracket.limits == :between(lower, upper)

  surplus = bracket.income.sub(lower.mul_int(bracket.people))
  headroom = upper.mul_int(bracket.people).sub(bracket.income)
  people = Integer.from_int(bracket.people)
  if surplus.is_zero() or headroom.is_zero() { return Rational(bracket.income, people) }

  // The person has the average, less what they add to the curve's sag below the most equal version.
  scale = surplus.mul(headroom).mul_int(2)
  sags = [position, position + 1].map(count => {
    width = upper.sub(lower)
    is_below_average = width.mul_int(count).compare(headroom) <= 0
    (near, far, outer) = if is_below_average {
      (surplus, headroom, count)
    } else {
      (headroom, surplus, bracket.people - count)
    }

    near.mul(near).mul_int(outer).mul(far.mul_int(2).sub(width.mul_int(outer)))
  })

  Rational(bracket.income.mul(scale).sub(sags[1].sub(sags[0])), people.mul(scale))
}

// For the person who has `beyond` others further from the open bracket's `limit`.
fn tail_income(bracket: Bracket, limit: Integer, beyond: Size) -> Rational {
  heaviness = if shape_of(bracket) is :upper_tail(found) { found } else { 0.0 }
  with_person = growth(F64(beyond + 1), F64(bracket.people - beyond - 1), heaviness)
  left_to_others = if beyond == 0 { 0.0 } else { F64(beyond) * growth(F64(beyond), 1.0, heaviness) }
  past_average = with_person - (1.0 + heaviness * with_person) * left_to_others
  weight =
    Integer.from_float(past_average * F64(full_weight)) else panic("a tail's growth is finite")

  excess = bracket.income.sub(limit.mul_int(bracket.people))
  Rational(
    bracket.income.mul_int(full_weight).add(excess.mul(weight)),
    Integer.from_int(bracket.people).mul_int(full_weight),
  )
}

// The weight for the inequality within a bracket: its shape's Gini, over the largest that its
// limits and average allow.
pub fn gini_weight(bracket: Bracket) -> Weight {
  to_weight(match shape_of(bracket) {
    :mean_split(_) => 2.0 / 3.0
    :upper_tail(heaviness) => 1.0 / (2.0 - heaviness)
    :lower_tail => 0.5
  })
}

// The share is from 0 to 1, so only a float's rounding error is ever clamped.
fn to_weight(share: F64) -> Weight { (share * F64(full_weight)).to_int_clamped(0, full_weight) }
