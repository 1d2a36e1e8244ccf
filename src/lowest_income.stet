// The income of the lowest-earning filer who has any part in a group, in the table's own unit.
import big { Integer }
import ./amount
import ./band { Band }
import ./estimate
import ./group { Group }
import ./lorenz
import ./range { Range }
import ./year { Year }

pub fn of(year: Year, group: Group) -> Range {
  position = group.among(year.total().filers).start
  filer = Band { start: position, end: position + 1, before: 0, after: 0 }
  at = lorenz.bracket_at(year, position + 1)
  unit = Integer.from_int(amount.one)
  estimated = estimate.income_at(year.brackets[at], position - year.boundaries[at].filers)
  band.income_range(year, filer, unit, estimated.share_of(unit))
}
