// How many people earned between two limits, and their totals. A bracket is either the filers of
// one row of a published table, or a year's non-filers.
import big { Integer }
import ./amount

// The incomes that belong in a bracket. Both limits count as inside it.
pub type Limits =
  | between(Integer, Integer)
  | at_least(Integer)  // An open top bracket.
  | at_most(Integer)   // An open bottom bracket, which holds losses of any size.

pub fn Limits.lower(self) -> Integer? {
  match self {
    :between(lower, _) | :at_least(lower) => lower
    :at_most(_) => none
  }
}

pub fn Limits.upper(self) -> Integer? {
  match self {
    :between(_, upper) | :at_most(upper) => upper
    :at_least(_) => none
  }
}

pub fn Limits.is_backwards(self) -> Bool {
  self is :between(lower, upper) and lower.compare(upper) > 0
}

// Whether the bracket holds no losses.
pub fn Limits.is_from_zero_up(self) -> Bool {
  @lower() is some(lower) and lower.compare(Integer.from_int(0)) >= 0
}

// Whether it holds incomes on both sides of 0.
pub fn Limits.spans_zero(self) -> Bool {
  claim result == (@allow(-1, 1) and @allow(1, 1))

  not @is_from_zero_up()
    and not (@upper() is some(upper) and upper.compare(Integer.from_int(0)) <= 0)
}

pub fn Limits.label(self) -> Text {
  match self {
    :between(lower, upper) => "{amount.text(lower)} to {amount.text(upper)}"
    :at_least(lower) => "{amount.text(lower)} or more"
    :at_most(upper) => "{amount.text(upper)} or less"
  }
}

// Whether `total`, shared equally among `count` people, gives each an income within the limits.
pub spec fn Limits.allow(self, total: Int, count: Int) -> Bool {
  match self {
    :between(lower, upper) => count * lower.value() <= total <= count * upper.value()
    :at_least(lower) => count * lower.value() <= total
    :at_most(upper) => total <= count * upper.value()
  }
}

// Claims about order and the extremes use `lower` and `upper`, so this says what those mean.
pub proof fn lower_and_upper_are_the_limits(limits: Limits, income: Int) {
  spec is_too_low = limits.lower() is some(lower) and income < lower.value()
  spec is_too_high = limits.upper() is some(upper) and income > upper.value()

  claim limits.allow(income, 1) == not (is_too_low or is_too_high)
}

pub type Headcount = Size where it > 0

pub type Bracket {
  pub readonly limits: Limits,
  pub readonly people: Headcount,
  pub readonly income: Integer,
  pub readonly tax: Integer,
}
  // No bracket's average lies outside its own limits.
  claim @limits.allow(@income.value(), @people)

// Each case holds the limit that the average is beyond.
pub type AverageOutside = below(Integer) | above(Integer)

pub fn Bracket.new(limits: Limits, people: Headcount, income: Integer, tax: Integer) -> Bracket {
  claim succeeds == limits.allow(income.value(), people)
  claim if succeeds {
    result.limits == limits
      and result.people == people
      and result.income == income
      and result.tax == tax
  }

  if limits.lower() is some(lower) and income.compare(lower.mul_int(people)) < 0 {
    fail AverageOutside.below(lower)
  }

  if limits.upper() is some(upper) and income.compare(upper.mul_int(people)) > 0 {
    fail AverageOutside.above(upper)
  }

  Bracket { limits, people: people, income, tax }
}

pub fn Bracket.of_non_filers(count: Headcount) -> Bracket {
  zero = Integer.from_int(0)
  Bracket { limits: :between(zero, zero), people: count, income: zero, tax: zero }
}

// Tax on losses or on no income doesn't count.
pub fn Bracket.has_more_tax_than_income(self) -> Bool {
  @income.compare(Integer.from_int(0)) > 0 and @tax.compare(@income) > 0
}

// Whether these, divided by `parts`, could be the real incomes of a bracket's people.
pub spec fn describes(bracket: Bracket, incomes: [Int], parts: Int) -> Bool {
  incomes.size == bracket.people
    and incomes.sum() == bracket.income.value() * parts
    and every earned in incomes { bracket.limits.allow(earned, parts) }
}

// Figures that were added up from real incomes are never rejected.
pub proof fn honest_figures_are_allowed(limits: Limits, incomes: [Int]) {
  require every earned in incomes { limits.allow(earned, 1) }

  claim limits.allow(incomes.sum(), incomes.size)
}
