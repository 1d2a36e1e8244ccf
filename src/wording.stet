// What the report and the picture say about whom a year counts.
import ./amount
import ./year { Year }

// `heading` is over a column of the report, and `noun` is on an axis of the picture.
pub table Counted | heading: Str | noun: Str {
  filers          | "Filers"     | "filers"
  people          | "People"     | "people"
}

pub fn counted(year: Year) -> Counted {
  match year.scope {
    :filers => :filers
    :population(_, _) => :people
  }
}

pub fn summary(year: Year) -> Text {
  total = year.total()
  who = match year.scope {
    :filers => count_of_filers(total.people)
    :population(filers, _) =>
      "{count_of_filers(filers)} in a population of {total.people.with_commas()}"
  }

  "{who}, income {amount.text(total.income)}, tax {amount.text(total.tax)}"
}

fn count_of_filers(count: Size) -> Text { count.with_noun("filer", "filers") }

pub fn bracket_label(year: Year, at: Size) -> Text {
  require at < year.brackets.size

  is_non_filers = year.scope is :population(_, non_filers_at) and non_filers_at == at
  if is_non_filers { "Non-filers" } else { year.brackets[at].limits.label() }
}
