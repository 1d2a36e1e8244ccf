// The share of a year's income that a group of its people holds.
import ./band
import ./extremes { Reality }
import ./figures { Figures }
import ./group { Group, its_band_has_its_incomes, scaled_total }
import ./lorenz { could_be }
import ./range { Range }
import ./ranking { Measured }
import ./rational { Rational }
import ./year { Year }

pub fn of(year: Year, group: Group) -> Range {
  claim encloses_share(result, year, group) and reaches_both_ends(result, year, group)

  members = group.among(year.total().people)
  estimate = members.rise(count => estimated_curve(year, count))
  share = band.income_range(year, members, year.total().income, estimate)

  prove every real: Reality {
    if could_be(year, real) {
      members.income_in(real.incomes) == group.scaled_income(real.incomes)
        and real.parts * band.slivers * year.total().income.value() == scaled_total(real.incomes)
    }
  } by {
    its_band_has_its_incomes(group, members, real.incomes)
    lorenz.real_totals_are_published(year, real, year.brackets.size)
  }

  share
}

// Whatever people really earned, the group's share is in the range.
pub spec fn encloses_share(share: Range, year: Year, group: Group) -> Bool {
  every real: Reality {
    if could_be(year, real) {
      share.holds(group.scaled_income(real.incomes), scaled_total(real.incomes))
    }
  }
}

// Each end is reached by incomes that the brackets allow, so no narrower range would do.
pub spec fn reaches_both_ends(share: Range, year: Year, group: Group) -> Bool {
  (any real: Reality {
    could_be(year, real)
      and share.starts_at(group.scaled_income(real.incomes), scaled_total(real.incomes))
  })
    and any real: Reality {
      could_be(year, real)
        and share.ends_at(group.scaled_income(real.incomes), scaled_total(real.incomes))
    }
}

fn estimated_curve(year: Year, count: Size) -> Rational {
  proved require count <= year.total().people

  share = lorenz.share_of_lowest(year, count)
  Rational(share.estimate, share.denominator)
}

// A group's share in each of the years that are shown, and the places to show them all with.
pub type Series {
  pub readonly group: Group,
  pub readonly shares: List<Range>,
  pub readonly places: Size,
}
  // Two years' printed ranges are apart if, and only if, there's a verdict.
  claim every higher in @shares {
    every lower in @shares {
      higher.looks_above(lower, @places) == higher.lies_above(lower)
    }
  }

  // Any place beyond two decimals of a percentage is needed for that.
  claim @places == 4 or (@places > 4 and not ranking.shows_gaps(@shares, @shares, @places - 1))

pub fn Series.new(years: [Measured], group: Group) -> Series {
  claim result.group == group and result.is_about(years)

  shares = years.map(each => of(each.year, group))
  Series { group, shares, places: ranking.places_for(shares) }
}

pub spec fn Series.is_about(self, years: [Measured]) -> Bool {
  @shares.size == years.size and every at, share in @shares {
    encloses_share(share, years[at].year, @group)
      and reaches_both_ends(share, years[at].year, @group)
  }
}

pub fn Series.is_larger(self, year_at: Size, other_at: Size) -> Bool {
  claim result == @shares[year_at].lies_above(@shares[other_at])

  @shares[year_at].is_above(@shares[other_at])
}

pub fn Series.figures(self, year_at: Size) -> Figures {
  figures.percentages(@shares[year_at], @places)
}

// A verdict is never wrong, whatever people really earned in either year.
pub proof fn a_larger_share_really_is(
  years: [Measured],
  series: Series,
  year_at: Size,
  other_at: Size,
  ours: Reality,
  theirs: Reality,
) {
  require series.is_about(years)
  require year_at < years.size and could_be(years[year_at].year, ours)
  require other_at < years.size and could_be(years[other_at].year, theirs)
  require series.is_larger(year_at, other_at)

  spec our_income = series.group.scaled_income(ours.incomes)
  spec their_income = series.group.scaled_income(theirs.incomes)

  claim our_income * scaled_total(theirs.incomes) > their_income * scaled_total(ours.incomes)

  (year, other) = (years[year_at].year, years[other_at].year)
  lorenz.real_totals_are_published(year, ours, year.brackets.size)
  lorenz.real_totals_are_published(other, theirs, other.brackets.size)
  (higher, lower) = (series.shares[year_at], series.shares[other_at])
  range.all_values_are_above(
    higher,
    lower,
    our_income,
    scaled_total(ours.incomes),
    their_income,
    scaled_total(theirs.incomes),
  )
}
