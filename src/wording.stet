// What the report and the picture say about whom a year counts.
import ./amount
import ./year { Year }

// `heading` is over a column of the report, and `noun` is on an axis of the picture.
pub table Counted | heading: Str | noun: Str {
  filers          | "Filers"     | "filers"
  people          | "People"     | "people"
}

pub fn counted(year: Year) -> Counted {
  if year.non_filers is none { :filers } else { :people }
}

pub fn summary(year: Year) -> Text {
  total = year.total()
  filers = (total.people - (year.non_filers?.count else 0)).with_noun("filer", "filers")
  among = if year.non_filers is none {
    ""
  } else {
    " in a population of {total.people.with_commas()}"
  }

  "{filers}{among}, income {amount.text(total.income)}, tax {amount.text(total.tax)}"
}

pub fn bracket_label(year: Year, at: Size) -> Text {
  require at < year.brackets.size

  is_non_filers = year.non_filers is some(added) and added.count > 0 and added.at == at
  if is_non_filers { "Non-filers" } else { year.brackets[at].limits.label() }
}
