// The incomes that none of a year's rows cover. A table can't show whether a row was lost there or
// nobody earned that much, so these are warned about and not rejected.
import big { Integer }
import ./amount
import ./bracket { Limits }
import ./year { Year }

pub type Stretch = below(Integer) | between(Integer, Integer) | above(Integer)

fn Stretch.label(self) -> Text {
  match self {
    :below(end) => "below {amount.text(end)}"
    :between(start, end) => "between {amount.text(start)} and {amount.text(end)}"
    :above(start) => "above {amount.text(start)}"
  }
}

pub fn warnings(year: Year) -> List<Text> {
  uncovered(year).map(stretch => "year {year.name}: no row covers incomes {stretch.label()}")
}

// Returns the stretches from the lowest up.
pub fn uncovered(year: Year) -> List<Stretch> {
  rows = year.row_limits
  var stretches = List<Stretch>()
  if rows[0].lower() is some(end) and is_above_one(end) { stretches.push(:below(end)) }
  for i in 1..rows.size {
    if gap_between(rows[i - 1], rows[i]) is some(gap) { stretches.push(gap) }
  }

  if rows[rows.size - 1].upper() is some(start) { stretches.push(:above(start)) }
  stretches
}

// A gap of up to 1 doesn't count, so that "0 to 9,999" may be followed by "10,000 to 19,999".
fn gap_between(poorer: Limits, richer: Limits) -> Stretch? {
  (start, end) = (try poorer.upper(), try richer.lower())
  if is_above_one(end.sub(start)) { :between(start, end) } else { none }
}

fn is_above_one(value: Integer) -> Bool { value.compare(Integer.from_int(amount.one)) > 0 }
