// The number of people who could have filed in a year, as the user gives it.
import ./bracket { describes }
import ./extremes { Reality, ascending }
import ./label { appearance }
import ./lorenz { could_be }
import ./year { UnusablePopulation, Year, adds_non_filers }

part proofs/population

pub data Population { year: Text, people: Size }

pub Population is Shown {
  fn text(self) -> Text { "{@year}={@people}" }
}

pub Population is FromText {
  misfit = "must be YEAR=N, where N is a whole number up to 2^56"

  fn read(text: Str) -> Population? {
    (year, digits) = text.cut_last('=')
    people = try Size.of(try (try digits).parse_digits(10))
    if year.is_empty() { none } else { Population { year, people } }
  }
}

// Why the populations can't be used, in words for the person who gave them.
pub data Refused { reason: Text }

// Gives every year its population, unless none was given at all. Those of other years are ignored.
pub fn apply(take years: List<Year>, given: [Population]) -> List<Year> {
  require every year in years { year.non_filers is none }
  claim if given.is_empty() { succeeds and result == old years }

  // Unlike years are never compared: each has the one population that was given for it.
  claim if succeeds and not given.is_empty() {
    result.size == (old years).size
      and every i, whole in result { is_given(whole, (old years)[i], given) }
  }

  if given.is_empty() { return years }
  by_year = people_by_year(given)
  var whole = List<Year>()
  for at, year in years {
    invariant whole.size == at and every i, each in whole { is_given(each, years[i], given) }

    people = by_year.get(appearance(year.name)) else fail Refused {
      reason: "year {year.name} needs a --population too, or has to be left out by --year",
    }

    whole.push(year.with_population(people) catch e {
      fail Refused { reason: "year {year.name}: {explain(e, year, people)}" }
    })
  }

  whole
}

spec fn is_given(whole: Year, filed: Year, given: [Population]) -> Bool {
  any each in given {
    appearance(each.year) == appearance(filed.name) and whole.is_population_of(filed, each.people)
  }
}

fn people_by_year(given: [Population]) -> Map<Text, Size> {
  claim if succeeds {
    every name, people in result {
      any each in given { appearance(each.year) == name and each.people == people }
    }
  }

  var by_year = Map<Text, Size>()
  for population in given {
    name = appearance(population.year)
    if by_year.has(name) {
      fail Refused { reason: "year {name} has more than one --population" }
    }

    by_year[name] = population.people
  }

  by_year
}

fn explain(unusable: UnusablePopulation, year: Year, people: Size) -> Text {
  match unusable {
    :below_filers => "a population of {people.with_commas()} is below its "
      + year.total().people.with_noun("filer", "filers")
    :bracket_spans_zero(limits) => "the bracket {limits.label()} spans 0, so the non-filers have "
      + "no known place among its filers (split it at 0, or start it at 0 if it has no losses)"
  }
}

// Whether `everyone` is the incomes of `filers`, with some zeros put among them from `start` on.
pub spec fn adds_zeros(filers: Reality, everyone: Reality, start: Int) -> Bool {
  end = start + everyone.incomes.size - filers.incomes.size
  everyone.parts == filers.parts
    and 0 <= start <= end <= everyone.incomes.size
    and everyone.incomes[..start] == filers.incomes[..start]
    and (every i in start..end { everyone.incomes[i] == 0 })
    and everyone.incomes[end..] == filers.incomes[start..]
}

// Whatever the filers really earned, those incomes and a zero for each non-filer fit the year with
// its population. So every range holds the whole population's real figure.
pub proof fn real_incomes_fit(filed: Year, whole: Year, people: Int, filers: Reality) {
  require whole.is_population_of(filed, people) and could_be(filed, filers)

  claim any everyone: Reality {
    any start: Int {
      adds_zeros(filers, everyone, start) and could_be(whole, everyone)
    }
  }

  added = whole.non_filers else return
  if added.count == 0 {
    same_brackets_fit(filed, whole, filers)
  } else {
    start = filed.boundaries[added.at].people
    incomes = filers.incomes[..start] + zeros(added.count) + filers.incomes[start..]
    everyone = Reality { incomes, parts: filers.parts }

    // The zeros go where the filers from 0 up begin.
    prove adds_zeros(filers, everyone, start)
    fits_with_zeros(filed, whole, added.at, added.count, filers, everyone)
  }
}

// No other incomes fit it. So whatever reaches the end of a range could really have happened.
pub proof fn no_other_incomes_fit(filed: Year, whole: Year, people: Int, everyone: Reality) {
  require whole.is_population_of(filed, people) and could_be(whole, everyone)

  claim any filers: Reality {
    any start: Int {
      adds_zeros(filers, everyone, start) and could_be(filed, filers)
    }
  }

  added = whole.non_filers else return
  if added.count == 0 {
    same_brackets_fit(whole, filed, everyone)
  } else {
    (start, end) = (whole.boundaries[added.at].people, whole.boundaries[added.at + 1].people)
    prove start <= end <= everyone.incomes.size
      and describes(whole.brackets[added.at], everyone.incomes[start..end], everyone.parts)
    filers = Reality { ..everyone, incomes: everyone.incomes[..start] + everyone.incomes[end..] }

    // What was taken out is the non-filers' bracket, which allows only zeros.
    prove adds_zeros(filers, everyone, start)
    fits_without_zeros(filed, whole, added.at, added.count, filers, everyone)
  }
}
