// The share of a year's income that a group of its people holds.
import ./band
import ./extremes { Reality }
import ./group { Group, its_band_has_its_incomes, scaled_total }
import ./lorenz { could_be }
import ./range { Range }
import ./rational { Rational }
import ./year { Year }

pub fn of(year: Year, group: Group) -> Range {
  claim encloses_share(result, year, group) and reaches_both_ends(result, year, group)

  members = group.among(year.total().people)
  estimate = members.rise(count => estimated_curve(year, count))
  share = band.income_range(year, members, year.total().income, estimate)

  prove every real: Reality {
    if could_be(year, real) {
      members.income_in(real.incomes) == group.scaled_income(real.incomes)
        and real.parts * band.slivers * year.total().income.value() == scaled_total(real.incomes)
    }
  } by {
    its_band_has_its_incomes(group, members, real.incomes)
    lorenz.real_totals_are_published(year, real, year.brackets.size)
  }

  share
}

// Whatever people really earned, the group's share is in the range.
pub spec fn encloses_share(share: Range, year: Year, group: Group) -> Bool {
  every real: Reality {
    if could_be(year, real) {
      share.holds(group.scaled_income(real.incomes), scaled_total(real.incomes))
    }
  }
}

// Each end is reached by incomes that the brackets allow, so no narrower range would do.
pub spec fn reaches_both_ends(share: Range, year: Year, group: Group) -> Bool {
  (any real: Reality {
    could_be(year, real)
      and share.starts_at(group.scaled_income(real.incomes), scaled_total(real.incomes))
  })
    and any real: Reality {
      could_be(year, real)
        and share.ends_at(group.scaled_income(real.incomes), scaled_total(real.incomes))
    }
}

fn estimated_curve(year: Year, count: Size) -> Rational {
  proved require count <= year.total().people

  share = lorenz.share_of_lowest(year, count)
  Rational(share.estimate, share.denominator)
}
