// The share of a year's income that a group of its filers holds.
import ./band
import ./figures { Figures }
import ./group { Group }
import ./lorenz
import ./range { Range }
import ./ranking { Measured }
import ./rational { Rational }
import ./year { Year }

pub fn of(year: Year, group: Group) -> Range {
  members = group.among(year.total().filers)
  estimate = members.rise(count => estimated_curve(year, count))
  band.income_range(year, members, year.total().income, estimate)
}

fn estimated_curve(year: Year, count: Size) -> Rational {
  proved require count <= year.total().filers

  share = lorenz.share_of_lowest(year, count)
  Rational(share.estimate, share.denominator)
}

// A group's share in each of the years that are shown, and the places to show them all with.
pub type Series {
  pub readonly group: Group,
  pub readonly shares: List<Range>,
  pub readonly places: Size,
}

pub fn Series.new(years: [Measured], group: Group) -> Series {
  shares = years.map(each => of(each.year, group))
  Series { group, shares, places: ranking.places_for(shares) }
}

pub fn Series.figures(self, year_at: Size) -> Figures {
  figures.percentages(@shares[year_at], @places)
}
