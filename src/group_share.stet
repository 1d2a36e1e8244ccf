// The share of a year's income that a group of its filers holds.
import ./band
import ./group { Group }
import ./lorenz
import ./range { Range }
import ./rational { Rational }
import ./year { Year }

pub fn of(year: Year, group: Group) -> Range {
  total = year.total()
  members = group.among(total.filers)
  Range.around(
    band.least_income(year, members).share_of(total.income),
    members.rise(count => estimated_curve(year, count)),
    band.most_income(year, members).share_of(total.income),
  )
}

fn estimated_curve(year: Year, count: Size) -> Rational {
  proved require count <= year.total().filers

  share = lorenz.share_of_lowest(year, count)
  Rational(share.estimate, share.denominator)
}
