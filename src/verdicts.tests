import ./samples { Earners, plain_gaps }
import ./year { Year }

fn named(name: Str, earners: Earners) -> Year {
  year = earners.published()
  Year(name, year.brackets, year.row_limits)
}

test "the year that's called more unequal really is" (a: Earners, b: Earners) {
  // The real Ginis, over one denominator.
  a_gini = plain_gaps(a.incomes()) * b.incomes().size * b.incomes().sum()
  b_gini = plain_gaps(b.incomes()) * a.incomes().size * a.incomes().sum()

  years = [named("A", a), named("B", b)]
  said = sentences(Series(:gini, years)).join(" ")
  match said {
    "A is more unequal than B." => expect a_gini > b_gini
    "B is more unequal than A." => expect b_gini > a_gini
    else => expect said == "B can't be ranked against A: the ranges overlap."
  }
}
