// The income of the lowest-earning person who has any part in a group, in the table's own unit.
import big { Integer }
import ./amount
import ./band { Band }
import ./estimate
import ./extremes { Reality }
import ./group { Group, its_band_has_its_incomes }
import ./lorenz { could_be }
import ./range { Range }
import ./year { Year }

pub fn of(year: Year, group: Group) -> Range {
  // Whatever people really earned, it's in the range. Their incomes are in millionths.
  claim every real: Reality {
    if could_be(year, real) {
      result.holds(group.lowest_of(real.incomes), real.parts * 1_000_000)
    }
  }

  // Each end is reached by incomes that the brackets allow, so no narrower range would do.
  claim any real: Reality {
    could_be(year, real) and result.starts_at(group.lowest_of(real.incomes), real.parts * 1_000_000)
  }

  claim any real: Reality {
    could_be(year, real) and result.ends_at(group.lowest_of(real.incomes), real.parts * 1_000_000)
  }

  members = group.among(year.total().people)
  position = members.start
  person = Band { start: position, end: position + 1, before: 0, after: 0 }
  at = lorenz.bracket_at(year, position + 1)
  unit = Integer.from_int(amount.one)
  estimated = estimate.income_at(year.brackets[at], position - year.boundaries[at].people)
  income = band.income_range(year, person, unit, estimated.share_of(unit))

  // The band of that one person earns just the group's lowest income.
  prove every real: Reality {
    if could_be(year, real) {
      person.income_in(real.incomes) == group.lowest_of(real.incomes) * band.slivers
    }
  } by {
    // That person is the first of the group's own band.
    its_band_has_its_incomes(group, members, real.incomes)
  }

  income
}
