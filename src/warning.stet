// Signs that a table is damaged. A good table can have any of them, so none rejects it.
import ./bracket { Limits }
import ./coverage { Stretch }
import ./ranking { Measured }
import ./year { Year }

pub type Warning = uncovered(year: Text, Stretch) | overtaxed(year: Text, Limits) | cut_short

pub fn Warning.message(self) -> Text {
  match self {
    :uncovered(year, stretch) => "year {year}: no row covers incomes {stretch.label()}"
    :overtaxed(year, limits) => "year {year}: the bracket {limits.label()} has more tax than income"
    :cut_short => "the table doesn't end with a line break, so it may be cut short"
  }
}

// Returns a run's warnings in the order in which they're given.
pub fn for_run(table: [u8], shown: [Measured]) -> List<Warning> {
  var warnings = shown.flat_map(each => for_year(each.year))
  if table.last() != '\n' { warnings.push(:cut_short) }
  warnings
}

fn for_year(year: Year) -> List<Warning> {
  overtaxed = year.brackets.filter(each => each.has_more_tax_than_income())
  coverage.uncovered(year).map(stretch => Warning.uncovered(year.name, stretch))
    + overtaxed.map(each => Warning.overtaxed(year.name, each.limits))
}
