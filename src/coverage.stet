// The incomes that none of a year's rows cover. A table can't show whether a row was lost there or
// nobody earned that much, so these are warned about and not rejected.
import big { Integer }
import ./amount
import ./bracket { Limits }
import ./year { Year, are_in_order, lies_below }

pub type Stretch = below(Integer) | between(Integer, Integer) | above(Integer)

pub fn Stretch.label(self) -> Text {
  match self {
    :below(end) => "below {amount.text(end)}"
    :between(start, end) => "between {amount.text(start)} and {amount.text(end)}"
    :above(start) => "above {amount.text(start)}"
  }
}

// The rule in README.md. Amounts are in millionths.
pub spec fn is_uncovered(stretch: Stretch, rows: [Limits]) -> Bool {
  match stretch {
    :below(end) => rows.first() is some(first) and first.lower() == end and end.value() > 1_000_000
    :between(start, end) => end.value() - start.value() > 1_000_000
      and any i in 1..rows.size { rows[i - 1].upper() == start and rows[i].lower() == end }
    :above(start) => rows.last() is some(last) and last.upper() == start
  }
}

// The limits of a row that would just fill the stretch.
pub spec fn Stretch.limits(self) -> Limits {
  match self {
    :below(end) => :at_most(end)
    :between(start, end) => :between(start, end)
    :above(start) => :at_least(start)
  }
}

// Returns the stretches from the lowest up.
pub fn uncovered(year: Year) -> List<Stretch> {
  claim every stretch: Stretch {
    result.has(stretch) == is_uncovered(stretch, year.row_limits)
  }

  claim every i in 1..result.size { lies_below(result[i - 1].limits(), result[i].limits()) }

  rows = year.row_limits
  var stretches = List<Stretch>()
  if rows[0].lower() is some(end) and is_above_one(end) { stretches.push(:below(end)) }
  for at in 1..rows.size {
    invariant every stretch: Stretch {
      stretches.has(stretch) == (stretch is not :above(_) and is_uncovered(stretch, rows[..at]))
    }

    invariant every i in 1..stretches.size {
      lies_below(stretches[i - 1].limits(), stretches[i].limits())
    }

    invariant if stretches.last() is some(last) { lies_below(last.limits(), rows[at - 1]) }

    if gap_between(rows[at - 1], rows[at]) is some(gap) { stretches.push(gap) }
  }

  if rows[rows.size - 1].upper() is some(start) { stretches.push(:above(start)) }
  stretches
}

// A gap of up to 1 doesn't count, so that "0 to 9,999" may be followed by "10,000 to 19,999".
fn gap_between(poorer: Limits, richer: Limits) -> Stretch? {
  (start, end) = (try poorer.upper(), try richer.lower())
  if is_above_one(end.sub(start)) { :between(start, end) } else { none }
}

fn is_above_one(value: Integer) -> Bool { value.compare(Integer.from_int(amount.one)) > 0 }

pub spec fn are_apart(a: Limits, b: Limits) -> Bool { lies_below(a, b) or lies_below(b, a) }

// Nobody is sent to look for a row that's there.
pub proof fn no_row_reaches_into_a_stretch(year: Year, stretch: Stretch, row: Limits) {
  require year.row_limits.has(row)

  claim if uncovered(year).has(stretch) { are_apart(row, stretch.limits()) }

  spec rows = year.row_limits
  prove every j in 0..rows.size {
    every i in 0..j { lies_below(rows[i], rows[j]) }
  } by {
    earlier_row_lies_below(rows, i, j)
  }
}

proof fn earlier_row_lies_below(rows: [Limits], earlier: Int, later: Int) {
  require are_in_order(rows) and every row in rows { not row.is_backwards() }
  require 0 <= earlier < later < rows.size

  claim lies_below(rows[earlier], rows[later])

  if earlier < later - 1 { earlier_row_lies_below(rows, earlier, later - 1) }
}

// A lost row always lies within a stretch, if it was more than 1 wide and reached above 1.
pub proof fn a_lost_row_is_noticed(year: Year, lost: Limits) {
  require every row in year.row_limits { are_apart(row, lost) }
  require if lost.upper() is some(upper) { upper.value() > 1_000_000 }
  require if lost is :between(lower, upper) { upper.value() - lower.value() > 1_000_000 }

  claim any stretch in uncovered(year) { includes(stretch.limits(), lost) }

  spec rows = year.row_limits
  spec next = rows.find_where(row => not lies_below(row, lost)) else rows.size
  if next == 0 {
    prove rows[0].lower() is some(end)
      and is_uncovered(:below(end), rows)
      and uncovered(year).has(:below(end))
      and includes(:at_most(end), lost)
  } else if next == rows.size {
    prove rows[next - 1].upper() is some(start)
      and is_uncovered(:above(start), rows)
      and uncovered(year).has(:above(start))
      and includes(:at_least(start), lost)
  } else {
    prove rows[next - 1].upper() is some(start)
      and rows[next].lower() is some(end)
      and is_uncovered(:between(start, end), rows)
      and uncovered(year).has(:between(start, end))
      and includes(:between(start, end), lost)
  }
}

pub spec fn includes(outer: Limits, inner: Limits) -> Bool {
  every income: Int {
    if inner.allow(income, 1) { outer.allow(income, 1) }
  }
}
