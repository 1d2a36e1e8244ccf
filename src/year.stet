// One year's brackets in order of income, with the cumulative totals at each boundary.
import big { Integer }
import ./bracket { Bracket, Limits }
import ./range { Range }

// The totals of everyone below a boundary.
pub data Totals { people: Size, income: Integer, tax: Integer }

// Whom a year's brackets count. Only the words in the report and the picture depend on this.
pub type Scope =
  | filers  // Just those in the table.
  // The table's `filers`, and any non-filers, who are in the bracket at `non_filers_at`.
  | population(filers: Size, non_filers_at: Size?)

// Bracket `i` lies between boundaries `i` and `i + 1`.
pub type Year {
  pub readonly name: Text,
  pub readonly brackets: List<Bracket>,
  pub readonly boundaries: List<Totals>,
  pub readonly row_limits: List<Limits>,  // Of every row, including those with no filers.
  pub readonly scope: Scope,
}
  claim @brackets.size > 0 and @boundaries.size == @brackets.size + 1
  claim every i in 0..@boundaries.size { adds_up(@boundaries[i], @brackets[..i]) }
  claim every i in 1..@brackets.size { lies_below(@brackets[i - 1].limits, @brackets[i].limits) }
  claim @boundaries[@brackets.size].people > 0 and @boundaries[@brackets.size].income.value() > 0
  claim @row_limits.size > 0 and are_in_order(@row_limits)
  claim every limits in @row_limits { not limits.is_backwards() }

pub spec fn adds_up(totals: Totals, brackets: [Bracket]) -> Bool {
  totals.people == brackets.sum(each => each.people)
    and totals.income.value() == brackets.sum(each => each.income.value())
    and totals.tax.value() == brackets.sum(each => each.tax.value())
}

pub spec fn lies_below(poorer: Limits, richer: Limits) -> Bool {
  poorer.upper() is some(top) and richer.lower() is some(bottom) and top.value() <= bottom.value()
}

pub spec fn are_in_order(limits: [Limits]) -> Bool {
  every i in 1..limits.size { lies_below(limits[i - 1], limits[i]) }
}

pub type InvalidYear = no_filers | too_many_filers | no_income | overlap(Limits, Limits)

// `published` has the rows with filers, and `all_limits` has every row's limits. Both may come in
// any order, and may leave gaps.
pub fn Year.new(name: Str, published: [Bracket], all_limits: [Limits]) -> Year {
  require all_limits.size >= published.size
  require every limits in all_limits { not limits.is_backwards() }
  claim if succeeds {
    result.name == name and is_permutation(result.brackets, published)
  }

  claim if succeeds { is_permutation(result.row_limits, all_limits) }

  // Even a row with no filers may not overlap another.
  var row_limits = copy all_limits
  row_limits.sort_with(starts_before)
  refuse_overlaps(row_limits)

  if published.is_empty() { fail InvalidYear.no_filers }
  var brackets = copy published
  brackets.sort_with((a, b) => starts_before(a.limits, b.limits))

  // This finds nothing new in a table, whose brackets are among its rows. But nothing here requires
  // `all_limits` to include them, so the claim that the brackets are in order needs its own check.
  refuse_overlaps(brackets.map(each => each.limits))

  boundaries = cumulative_totals(brackets)
  if boundaries[brackets.size].income.compare(Integer.from_int(0)) <= 0 {
    fail InvalidYear.no_income
  }

  Year { name, brackets, boundaries, row_limits, scope: :filers }
}

// Orders brackets by their lower limits, and then by their upper ones, so that "exactly 0" comes
// before "0 to 100".
fn starts_before(a: Limits, b: Limits) -> Bool {
  b_lower = b.lower() else return false
  a_lower = a.lower() else return true
  if a_lower != b_lower { return a_lower.compare(b_lower) < 0 }
  a_upper = a.upper() else return false
  b_upper = b.upper() else return true
  a_upper.compare(b_upper) < 0
}

fn refuse_overlaps(limits: [Limits]) {
  claim if succeeds {
    every i in 1..limits.size { lies_below(limits[i - 1], limits[i]) }
  }

  for i in 1..limits.size {
    (poorer, richer) = (limits[i - 1], limits[i])
    is_below =
      poorer.upper() is some(top) and richer.lower() is some(bottom) and top.compare(bottom) <= 0

    // A repeated row for a single income, such as 0 to 0, would otherwise be counted twice.
    if not is_below or poorer == richer { fail InvalidYear.overlap(poorer, richer) }
  }
}

fn cumulative_totals(brackets: [Bracket]) -> List<Totals> {
  claim if succeeds {
    result.size == brackets.size + 1
      and every i in 0..result.size { adds_up(result[i], brackets[..i]) and result[i].people >= i }
  }

  var sum = Totals { people: 0, income: Integer.from_int(0), tax: Integer.from_int(0) }
  var boundaries: List<Totals> = [sum]
  for at, bracket in brackets {
    invariant boundaries.size == at + 1 and adds_up(sum, brackets[..at]) and sum.people >= at

    // Each boundary so far is the sum of the brackets below it.
    invariant every i in 0..=at {
      adds_up(boundaries[i], brackets[..i]) and boundaries[i].people >= i
    }

    people = Size.of(sum.people + bracket.people) else fail InvalidYear.too_many_filers
    sum = Totals { people, income: sum.income.add(bracket.income), tax: sum.tax.add(bracket.tax) }
    boundaries.push(sum)
  }

  boundaries
}

// The same year and brackets, with another scope.
pub fn Year.with_scope(self, scope: Scope) -> Year { Year { ..self, scope } }

// The same year and rows, with other brackets in order of income.
pub fn Year.with_brackets(self, take brackets: List<Bracket>, scope: Scope) -> Year {
  proved require every i in 1..brackets.size {
    lies_below(brackets[i - 1].limits, brackets[i].limits)
  }

  proved require brackets.size > 0 and brackets.sum(each => each.income.value()) > 0
  proved require brackets.sum(each => each.people) <= 1 << 56
  claim result.brackets == old brackets and result.scope == scope
  claim result.name == @name and result.row_limits == @row_limits

  boundaries = cumulative_totals(brackets) catch _ { panic("their people come to at most 2^56") }
  Year { name: @name, brackets, boundaries, row_limits: @row_limits, scope }
}

pub fn Year.total(self) -> read Totals {
  claim adds_up(result, @brackets)

  @boundaries[@brackets.size]
}

// The shares of the year's totals that lie below a boundary. Tax has no shares unless its total is
// above zero.
pub data Shares { people: Range, income: Range, tax: Range? }

pub fn Year.shares_at(self, boundary: Size) -> Shares {
  require boundary < @boundaries.size
  spec below = @boundaries[boundary]
  claim result.people.is_exactly(below.people, @total().people)
  claim result.income.is_exactly(below.income.value(), @total().income.value())
  claim (result.tax is none) == (@total().tax.value() <= 0)
  claim if result.tax is some(tax) { tax.is_exactly(below.tax.value(), @total().tax.value()) }

  (part, whole) = (@boundaries[boundary], @total())
  has_tax = whole.tax.compare(Integer.from_int(0)) > 0
  Shares {
    people: Range.exactly(Integer.from_int(part.people), Integer.from_int(whole.people)),
    income: Range.exactly(part.income, whole.income),
    tax: if has_tax { Range.exactly(part.tax, whole.tax) } else { none },
  }
}
