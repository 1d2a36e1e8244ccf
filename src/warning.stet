// Signs that a table is damaged. A good table can have any of them, so none rejects it.
import ./bracket { Limits }
import ./coverage { Stretch, is_uncovered }
import ./year { Year }

pub type Warning = uncovered(year: Text, Stretch) | overtaxed(year: Text, Limits) | cut_short

pub fn Warning.message(self) -> Text {
  match self {
    :uncovered(year, stretch) => "year {year}: no row covers incomes {stretch.label()}"
    :overtaxed(year, limits) => "year {year}: the bracket {limits.label()} has more tax than income"
    :cut_short => "the table doesn't end with a line break, so it may be cut short"
  }
}

// The rules in README.md.
pub spec fn Warning.is_called_for(self, table: [u8], shown: [Year]) -> Bool {
  if self is :cut_short { return not table.ends_with("\n") }
  any year in shown { @is_true_of(year) }
}

pub spec fn Warning.is_true_of(self, year: Year) -> Bool {
  match self {
    :uncovered(name, stretch) => name == year.name and is_uncovered(stretch, year.row_limits)
    :overtaxed(name, limits) => name == year.name and any each in year.brackets {
      each.limits == limits and 0 < each.income.value() < each.tax.value()
    }
    :cut_short => false
  }
}

// Returns a run's warnings in the order in which they're given.
pub fn for_run(table: [u8], shown: [Year]) -> List<Warning> {
  claim every warning: Warning { result.has(warning) == warning.is_called_for(table, shown) }

  var warnings = shown.flat_map(year => for_year(year))
  if table.last() != '\n' { warnings.push(:cut_short) }
  warnings
}

fn for_year(year: Year) -> List<Warning> {
  claim every warning: Warning { result.has(warning) == warning.is_true_of(year) }

  overtaxed = year.brackets.filter(each => each.has_more_tax_than_income())
  coverage.uncovered(year).map(stretch => Warning.uncovered(year.name, stretch))
    + overtaxed.map(each => Warning.overtaxed(year.name, each.limits))
}
