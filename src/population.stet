// The number of people who could have filed in a year, as the user gives it.
import ./year { UnusablePopulation, Year, appearance }

pub data Population { year: Text, people: Size }

pub Population is Shown {
  fn text(self) -> Text { "{@year}={@people}" }
}

pub Population is FromText {
  misfit = "must be YEAR=N, where N is a whole number up to 2^56"

  fn read(text: Str) -> Population? {
    (year, digits) = text.cut_last('=')
    people = try Size.of(try (try digits).parse_digits(10))
    if year.is_empty() { none } else { Population { year, people } }
  }
}

// Why the populations can't be used, in words for the person who gave them.
pub data Refused { reason: Text }

// Gives every year its population, unless none was given at all. Those of other years are ignored.
pub fn apply(take years: List<Year>, given: [Population]) -> List<Year> {
  require every year in years { year.non_filers is none }
  claim if given.is_empty() { succeeds and result == old years }

  // Unlike years are never compared: each has the one population that was given for it.
  claim if succeeds and not given.is_empty() {
    result.size == (old years).size
      and every i, whole in result { is_given(whole, (old years)[i], given) }
  }

  if given.is_empty() { return years }
  by_year = people_by_year(given)
  var whole = List<Year>()
  for at, year in years {
    invariant whole.size == at and every i, each in whole { is_given(each, years[i], given) }

    people = by_year.get(appearance(year.name)) else fail Refused {
      reason: "year {year.name} needs a --population too, or has to be left out by --year",
    }

    whole.push(year.with_population(people) catch e {
      fail Refused { reason: "year {year.name}: {explain(e, year, people)}" }
    })
  }

  whole
}

spec fn is_given(whole: Year, filed: Year, given: [Population]) -> Bool {
  any each in given {
    appearance(each.year) == appearance(filed.name) and whole.is_population_of(filed, each.people)
  }
}

fn people_by_year(given: [Population]) -> Map<Text, Size> {
  claim if succeeds {
    every name, people in result {
      any each in given { appearance(each.year) == name and each.people == people }
    }
  }

  var by_year = Map<Text, Size>()
  for population in given {
    name = appearance(population.year)
    if by_year.has(name) {
      fail Refused { reason: "year {name} has more than one --population" }
    }

    by_year[name] = population.people
  }

  by_year
}

fn explain(unusable: UnusablePopulation, year: Year, people: Size) -> Text {
  match unusable {
    :below_filers => "a population of {people.with_commas()} is below its "
      + year.total().filers.with_noun("filer", "filers")
    :bracket_spans_zero(limits) => "the bracket {limits.label()} spans 0, so the non-filers have "
      + "no known place among its filers (split it at 0, or start it at 0 if it has no losses)"
  }
}
