// A year's population is everyone who could have filed. Those beyond its filers become one more
// bracket, from 0 to 0, so every total and figure counts them as people with no income and no tax.
import ./bracket { Bracket, Limits, describes }
import ./extremes { Reality, ascending }
import ./label { appearance }
import ./lorenz { could_be }
import ./year { Year }

part proofs/population

// One `--population`, as the user gives it.
pub data Population { year: Text, people: Size }

pub Population is Shown {
  fn text(self) -> Text { "{@year}={@people}" }
}

pub Population is FromText {
  misfit = "must be YEAR=N, where N is a whole number up to 2^56"

  fn read(text: Str) -> Population? {
    (year, digits) = text.cut_last('=')
    people = try Size.of(try (try digits).parse_digits(10))
    if year.is_empty() { none } else { Population { year, people } }
  }
}

// Why the populations can't be used, in words for the person who gave them.
pub data Refused { reason: Text }

// Gives every year its population, unless none was given at all. Those of other years are ignored.
pub fn apply(take years: List<Year>, given: [Population]) -> List<Year> {
  require every year in years { year.scope is :filers }
  claim if given.is_empty() { succeeds and result == old years }

  // Unlike years are never compared: each has the one population that was given for it.
  claim if succeeds and not given.is_empty() {
    result.size == (old years).size
      and every i, whole in result { is_given(whole, (old years)[i], given) }
  }

  if given.is_empty() { return years }
  by_year = people_by_year(given)
  var whole = List<Year>()
  for at, year in years {
    invariant whole.size == at and every i, each in whole { is_given(each, years[i], given) }

    people = by_year.get(appearance(year.name)) else fail Refused {
      reason: "year {year.name} needs a --population too, or has to be left out by --year",
    }

    whole.push(add_to(year, people) catch e {
      fail Refused { reason: "year {year.name}: {explain(e, year, people)}" }
    })
  }

  whole
}

spec fn is_given(whole: Year, filed: Year, given: [Population]) -> Bool {
  any each in given {
    appearance(each.year) == appearance(filed.name) and is_population_of(whole, filed, each.people)
  }
}

fn people_by_year(given: [Population]) -> Map<Text, Size> {
  claim if succeeds {
    every name, people in result {
      any each in given { appearance(each.year) == name and each.people == people }
    }
  }

  var by_year = Map<Text, Size>()
  for population in given {
    name = appearance(population.year)
    if by_year.has(name) {
      fail Refused { reason: "year {name} has more than one --population" }
    }

    by_year[name] = population.people
  }

  by_year
}

pub type UnusablePopulation = below_filers | bracket_spans_zero(Limits)

// The same year, with everyone who didn't file.
pub fn add_to(filed: Year, people: Size) -> Year {
  require filed.scope is :filers
  spec published = filed.total()
  claim succeeds
    == (people == published.people or (people > published.people and not has_both_signs(filed)))
  claim if succeeds { is_population_of(result, filed, people) }

  // Non-filers never change the total income or tax.
  claim if succeeds {
    result.total().income.value() == published.income.value()
      and result.total().tax.value() == published.tax.value()
  }

  // With no non-filers, nothing changes that a figure is worked out from.
  claim if people == published.people {
    succeeds and result.brackets == filed.brackets and result.boundaries == filed.boundaries
  }

  filers = filed.total().people
  count = Size.of(people - filers) else fail UnusablePopulation.below_filers
  if count == 0 { return filed.with_scope(:population(filers, none)) }

  // Nothing says how many of such a bracket's filers earned less than the non-filers.
  if filed.brackets.first_where(each => each.limits.spans_zero()) is some(spanning) {
    fail UnusablePopulation.bracket_spans_zero(spanning.limits)
  }

  at = filed.brackets.find_where(each => each.limits.is_from_zero_up()) else filed.brackets.size
  brackets = filed.brackets[..at] + [Bracket.of_non_filers(count)] + filed.brackets[at..]
  proof only_people_are_added(filed.brackets, brackets, at, count)
  filed.with_brackets(brackets, :population(filers, at))
}

// Whether some filers are in a bracket that allows both a loss and a gain.
pub spec fn has_both_signs(year: Year) -> Bool {
  any each in year.brackets { each.limits.allow(-1, 1) and each.limits.allow(1, 1) }
}

// Whether `whole` is `filed` with non-filers added to make up `people`, and no other change.
pub spec fn is_population_of(whole: Year, filed: Year, people: Int) -> Bool {
  :population(filers, non_filers_at) = whole.scope else return false
  whole.name == filed.name
    and whole.row_limits == filed.row_limits
    and whole.total().people == people
    and filers == filed.total().people
    and if non_filers_at is some(at) {
      adds_non_filers(filed.brackets, whole.brackets, at, people - filers)
    } else {
      whole.brackets == filed.brackets
    }
}

spec fn adds_non_filers(filed: [Bracket], all: [Bracket], at: Int, count: Int) -> Bool {
  0 <= at <= filed.size
    and all.size == filed.size + 1
    and all[..at] == filed[..at]
    and have_nothing(all[at], count)
    and all[at + 1..] == filed[at..]
}

spec fn have_nothing(bracket: Bracket, count: Int) -> Bool {
  bracket.people == count
    and bracket.income.value() == 0
    and bracket.tax.value() == 0
    and bracket.limits is :between(lower, upper)
    and lower.value() == 0
    and upper.value() == 0
}

fn explain(unusable: UnusablePopulation, year: Year, people: Size) -> Text {
  match unusable {
    :below_filers => "a population of {people.with_commas()} is below its "
      + year.total().people.with_noun("filer", "filers")
    :bracket_spans_zero(limits) => "the bracket {limits.label()} spans 0, so the non-filers have "
      + "no known place among its filers (split it at 0, or start it at 0 if it has no losses)"
  }
}

// Whether `everyone` is the incomes of `filers`, with some zeros put among them from `start` on.
pub spec fn adds_zeros(filers: Reality, everyone: Reality, start: Int) -> Bool {
  end = start + everyone.incomes.size - filers.incomes.size
  everyone.parts == filers.parts
    and 0 <= start <= end <= everyone.incomes.size
    and everyone.incomes[..start] == filers.incomes[..start]
    and (every i in start..end { everyone.incomes[i] == 0 })
    and everyone.incomes[end..] == filers.incomes[start..]
}

// Whatever the filers really earned, those incomes and a zero for each non-filer fit the year with
// its population. So every range holds the whole population's real figure.
pub proof fn real_incomes_fit(filed: Year, whole: Year, people: Int, filers: Reality) {
  require is_population_of(whole, filed, people) and could_be(filed, filers)

  claim any everyone: Reality {
    any start: Int {
      adds_zeros(filers, everyone, start) and could_be(whole, everyone)
    }
  }

  if whole.scope is :population(_, some(at)) {
    count = people - filed.total().people
    start = filed.boundaries[at].people
    incomes = filers.incomes[..start] + zeros(count) + filers.incomes[start..]
    everyone = Reality { incomes, parts: filers.parts }

    // The zeros go where the filers from 0 up begin.
    prove adds_zeros(filers, everyone, start)
    fits_with_zeros(filed, whole, at, count, filers, everyone)
  } else {
    same_brackets_fit(filed, whole, filers)
  }
}

// No other incomes fit it. So whatever reaches the end of a range could really have happened.
pub proof fn no_other_incomes_fit(filed: Year, whole: Year, people: Int, everyone: Reality) {
  require is_population_of(whole, filed, people) and could_be(whole, everyone)

  claim any filers: Reality {
    any start: Int {
      adds_zeros(filers, everyone, start) and could_be(filed, filers)
    }
  }

  if whole.scope is :population(_, some(at)) {
    count = people - filed.total().people
    (start, end) = (whole.boundaries[at].people, whole.boundaries[at + 1].people)
    prove start <= end <= everyone.incomes.size
      and describes(whole.brackets[at], everyone.incomes[start..end], everyone.parts)
    filers = Reality { ..everyone, incomes: everyone.incomes[..start] + everyone.incomes[end..] }

    // What was taken out is the non-filers' bracket, which allows only zeros.
    prove adds_zeros(filers, everyone, start)
    fits_without_zeros(filed, whole, at, count, filers, everyone)
  } else {
    // There are no non-filers, so nothing is taken out.
    same_brackets_fit(whole, filed, everyone)
  }
}
