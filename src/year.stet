// One year's brackets in order of income, with the cumulative totals at each boundary.
import big { Integer }
import ./bracket { Bracket, Limits }
import ./range { Range }

part proofs/year

// The totals of everyone below a boundary.
pub data Totals { people: Size, income: Integer, tax: Integer }

// The people beyond a year's filers. If there are any, they're its bracket `at`, from 0 to 0. So
// every total and figure counts them as it does filers who had no income and paid no tax.
pub data NonFilers { count: Size, at: Size }

// Bracket `i` lies between boundaries `i` and `i + 1`.
pub type Year {
  pub readonly name: Text,
  pub readonly brackets: List<Bracket>,
  pub readonly boundaries: List<Totals>,
  pub readonly row_limits: List<Limits>,  // Of every row, including those with no filers.
  pub readonly non_filers: NonFilers?,    // None unless the year was given a population.
}
  claim @brackets.size > 0 and @boundaries.size == @brackets.size + 1
  claim every i in 0..@boundaries.size { adds_up(@boundaries[i], @brackets[..i]) }
  claim every i in 1..@brackets.size { lies_below(@brackets[i - 1].limits, @brackets[i].limits) }
  claim @boundaries[@brackets.size].people > 0 and @boundaries[@brackets.size].income.value() > 0
  claim @row_limits.size > 0 and are_in_order(@row_limits)
  claim every limits in @row_limits { not limits.is_backwards() }

pub spec fn adds_up(totals: Totals, brackets: [Bracket]) -> Bool {
  totals.people == brackets.sum(each => each.people)
    and totals.income.value() == brackets.sum(each => each.income.value())
    and totals.tax.value() == brackets.sum(each => each.tax.value())
}

pub spec fn lies_below(poorer: Limits, richer: Limits) -> Bool {
  poorer.upper() is some(top) and richer.lower() is some(bottom) and top.value() <= bottom.value()
}

pub spec fn are_in_order(limits: [Limits]) -> Bool {
  every i in 1..limits.size { lies_below(limits[i - 1], limits[i]) }
}

pub type InvalidYear = no_filers | too_many_filers | no_income | overlap(Limits, Limits)

// `published` has the rows with filers, and `all_limits` has every row's limits. Both may come in
// any order, and may leave gaps.
pub fn Year.new(name: Str, published: [Bracket], all_limits: [Limits]) -> Year {
  require all_limits.size >= published.size
  require every limits in all_limits { not limits.is_backwards() }
  claim if succeeds {
    result.name == name and is_permutation(result.brackets, published)
  }

  claim if succeeds { is_permutation(result.row_limits, all_limits) }

  var row_limits = copy all_limits
  row_limits.sort_with(starts_before)
  refuse_overlaps(row_limits)

  if published.is_empty() { fail InvalidYear.no_filers }
  var brackets = copy published
  brackets.sort_with((a, b) => starts_before(a.limits, b.limits))
  refuse_overlaps(brackets.map(each => each.limits))

  boundaries = cumulative_totals(brackets)
  if boundaries[brackets.size].income.compare(Integer.from_int(0)) <= 0 {
    fail InvalidYear.no_income
  }

  Year { name, brackets, boundaries, row_limits, non_filers: none }
}

// Orders brackets by their lower limits, and then by their upper ones, so that "exactly 0" comes
// before "0 to 100".
fn starts_before(a: Limits, b: Limits) -> Bool {
  b_lower = b.lower() else return false
  a_lower = a.lower() else return true
  if a_lower != b_lower { return a_lower.compare(b_lower) < 0 }
  a_upper = a.upper() else return false
  b_upper = b.upper() else return true
  a_upper.compare(b_upper) < 0
}

fn refuse_overlaps(limits: [Limits]) {
  claim if succeeds {
    every i in 1..limits.size { lies_below(limits[i - 1], limits[i]) }
  }

  for i in 1..limits.size {
    (poorer, richer) = (limits[i - 1], limits[i])
    is_below =
      poorer.upper() is some(top) and richer.lower() is some(bottom) and top.compare(bottom) <= 0

    // A repeated row for a single income, such as 0 to 0, would otherwise be counted twice.
    if not is_below or poorer == richer { fail InvalidYear.overlap(poorer, richer) }
  }
}

fn cumulative_totals(brackets: [Bracket]) -> List<Totals> {
  claim if succeeds {
    result.size == brackets.size + 1
      and every i in 0..result.size { adds_up(result[i], brackets[..i]) and result[i].people >= i }
  }

  var sum = Totals { people: 0, income: Integer.from_int(0), tax: Integer.from_int(0) }
  var boundaries: List<Totals> = [sum]
  for at, bracket in brackets {
    invariant boundaries.size == at + 1 and adds_up(sum, brackets[..at]) and sum.people >= at

    // Each boundary so far is the sum of the brackets below it.
    invariant every i in 0..=at {
      adds_up(boundaries[i], brackets[..i]) and boundaries[i].people >= i
    }

    people = Size.of(sum.people + bracket.people) else fail InvalidYear.too_many_filers
    sum = Totals { people, income: sum.income.add(bracket.income), tax: sum.tax.add(bracket.tax) }
    boundaries.push(sum)
  }

  boundaries
}

pub type UnusablePopulation = below_filers | bracket_spans_zero(Limits)

// Whether some filers are in a bracket that allows both a loss and a gain.
pub spec fn Year.has_both_signs(self) -> Bool {
  any each in @brackets { each.limits.allow(-1, 1) and each.limits.allow(1, 1) }
}

// Whether this is `filed` with non-filers added to make up the population, and no other change.
pub spec fn Year.is_population_of(self, filed: Year, population: Int) -> Bool {
  added = @non_filers else return false
  @name == filed.name
    and @row_limits == filed.row_limits
    and @total().people == population
    and added.count == population - filed.total().people
    and if added.count == 0 {
      @brackets == filed.brackets
    } else {
      adds_non_filers(filed.brackets, @brackets, added.at, added.count)
    }
}

pub spec fn adds_non_filers(filed: [Bracket], all: [Bracket], at: Int, count: Int) -> Bool {
  0 <= at <= filed.size
    and all.size == filed.size + 1
    and all[..at] == filed[..at]
    and have_nothing(all[at], count)
    and all[at + 1..] == filed[at..]
}

pub spec fn have_nothing(bracket: Bracket, count: Int) -> Bool {
  bracket.people == count
    and bracket.income.value() == 0
    and bracket.tax.value() == 0
    and bracket.limits is :between(lower, upper)
    and lower.value() == 0
    and upper.value() == 0
}

// The same year, with everyone who didn't file.
pub fn Year.with_population(self, population: Size) -> Year {
  require @non_filers is none
  spec filers = @total().people
  claim succeeds == (population == filers or (population > filers and not @has_both_signs()))
  claim if succeeds { result.is_population_of(self, population) }

  // Non-filers never change the total income or tax.
  claim if succeeds {
    result.total().income.value() == @total().income.value()
      and result.total().tax.value() == @total().tax.value()
  }

  // With no non-filers, nothing changes that a figure is worked out from.
  claim if population == filers {
    succeeds and result.brackets == @brackets and result.boundaries == @boundaries
  }

  count = Size.of(population - @total().people) else fail UnusablePopulation.below_filers
  at = @brackets.find_where(each => each.limits.is_from_zero_up()) else @brackets.size
  non_filers = NonFilers { count, at }
  if count == 0 { return Year { ..self, non_filers } }

  // Nothing says how many of such a bracket's filers earned less than the non-filers.
  if @brackets.first_where(each => each.limits.spans_zero()) is some(spanning) {
    fail UnusablePopulation.bracket_spans_zero(spanning.limits)
  }

  brackets = @brackets[..at] + [Bracket.of_non_filers(count)] + @brackets[at..]
  proof only_people_are_added(@brackets, brackets, at, count)
  boundaries = cumulative_totals(brackets) catch _ { panic("a population is at most 2^56") }
  Year { name: @name, brackets, boundaries, row_limits: @row_limits, non_filers }
}

pub fn Year.total(self) -> read Totals {
  claim adds_up(result, @brackets)

  @boundaries[@brackets.size]
}

// The shares of the year's totals that lie below a boundary. Tax has no shares unless its total is
// above zero.
pub data Shares { people: Range, income: Range, tax: Range? }

pub fn Year.shares_at(self, boundary: Size) -> Shares {
  require boundary < @boundaries.size
  spec below = @boundaries[boundary]
  claim result.people.is_exactly(below.people, @total().people)
  claim result.income.is_exactly(below.income.value(), @total().income.value())
  claim (result.tax is none) == (@total().tax.value() <= 0)
  claim if result.tax is some(tax) { tax.is_exactly(below.tax.value(), @total().tax.value()) }

  (part, whole) = (@boundaries[boundary], @total())
  has_tax = whole.tax.compare(Integer.from_int(0)) > 0
  Shares {
    people: Range.exactly(Integer.from_int(part.people), Integer.from_int(whole.people)),
    income: Range.exactly(part.income, whole.income),
    tax: if has_tax { Range.exactly(part.tax, whole.tax) } else { none },
  }
}
