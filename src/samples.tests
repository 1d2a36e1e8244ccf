// Small brackets and years for tests. Amounts are given in the smallest unit.
import big { Integer }
import ./bracket { Bracket }
import ./census { Portion, Published }
import ./group { Group }
import ./input
import ./percentage { Percentage }
import ./population
import ./range { Range }
import ./year { Year }

pub fn whole(n: Int) -> Integer { Integer.from_int(n) }

pub fn closed(lower: Int, upper: Int, filers: Int, income: Int, tax: Int = 0) -> Bracket {
  Bracket(:between(whole(lower), whole(upper)), filers, whole(income), whole(tax))
}

pub fn open_top(lower: Int, filers: Int, income: Int, tax: Int = 0) -> Bracket {
  Bracket(:at_least(whole(lower)), filers, whole(income), whole(tax))
}

pub fn open_bottom(upper: Int, filers: Int, income: Int, tax: Int = 0) -> Bracket {
  Bracket(:at_most(whole(upper)), filers, whole(income), whole(tax))
}

pub fn year_of(brackets: [Bracket]) -> Year {
  Year("2020", brackets, brackets.map(each => each.limits))
}

// The years as the program reads them, each with its population if the model gives it one.
pub fn years_of(published: Published) -> List<Year> {
  years = input.read_years(published.csv)
  List.filled_by(years.size, at => {
    model = published.years[at]
    has_population = model.rows.any(row => not row.has_filed)
    if has_population { population.add_to(years[at], model.incomes().size) } else { years[at] }
  })
}

// Generated filers, and limits to group them by. Values are small, so that they often tie.
//
// These are for testing one calculation. The incomes are drawn apart from the limits, so the same
// filers can be grouped in another way, and they're in millionths, where any rounding would show.
// `census.Draw` is for testing the whole command.
pub data Earners {
  earnings: List<Earning>,
  limits: List<Earning>,
  has_open_bottom: Bool,
  has_open_top: Bool,
}

pub type Earning = Int where -8 <= it <= 40

// Everyone's income, lowest first. One more filer is added if the total wouldn't be positive.
pub fn Earners.incomes(self) -> List<Int> {
  var incomes = @earnings.map(earned => Int(earned))
  while incomes.sum() <= 0 { incomes.push(40) }
  incomes.sorted()
}

// The table that a tax authority would publish for these filers. Tax is a third of income.
pub fn Earners.published(self) -> Year {
  var limits = ([-8] + @limits.map(limit => Int(limit)) + [41]).sorted()
  limits.dedup()

  var brackets = List<Bracket>()
  for i in 1..limits.size {
    (lower, upper) = (limits[i - 1], limits[i])
    inside = @incomes().filter(earned => lower <= earned < upper)
    if inside.is_empty() { continue }
    (filers, income, tax) = (inside.size, inside.sum(), inside.sum(earned => earned / 3))
    brackets.push(
      if @has_open_top and i == limits.size - 1 {
        open_top(lower, filers, income, tax)
      } else if @has_open_bottom and i == 1 {
        open_bottom(upper, filers, income, tax)
      } else {
        closed(lower, upper, filers, income, tax)
      }
    )
  }

  year_of(brackets)
}

// Every way for `filers` to earn whole amounts from `low` to `high` that come to `total`. Each way
// has the lowest first.
pub fn every_way(filers: Int, low: Int, high: Int, total: Int) -> List<List<Int>> {
  if filers == 0 {
    return if total == 0 { [[]] } else { [] }
  }

  var ways = List<List<Int>>()
  for first in low..=min(high, total.floor_div(filers)) {
    for rest in every_way(filers - 1, first, high, total - first) { ways.push([first] + rest) }
  }

  ways
}

// The sum of the income gaps between all pairs of filers.
pub fn plain_gaps(incomes: [Int]) -> Int { incomes.sum(a => incomes.sum(b => (a - b).abs())) / 2 }

pub fn holds(range: Range, part: Int, total: Int) -> Bool {
  scaled = range.denominator.mul_int(part)
  range.low.mul_int(total).compare(scaled) <= 0 and scaled.compare(range.high.mul_int(total)) <= 0
}

// Whether a range's low end, estimate and high end are these, to nine places.
pub fn is_about(range: Range, low: F64, estimate: F64, high: F64) -> Bool {
  [(range.low, low), (range.estimate, estimate), (range.high, high)].all(((part, expected)) => {
    part.divide_to_float(range.denominator) is some(found) and (found - expected).abs() < 1e-9
  })
}

pub fn estimate_of(range: Range) -> F64 {
  range.estimate.divide_to_float(range.denominator) else panic("samples are small")
}

pub fn group_of(portion: Portion) -> Group {
  Group {
    from: Percentage.units(100_000 * portion.from),
    to: Percentage.units(100_000 * portion.to),
  }
}
