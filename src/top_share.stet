// The share of a year's income that its highest earners hold.
import ./extremes { Reality }
import ./lorenz { could_be }
import ./percentage { Percentage, everyone }
import ./range { Range }
import ./versions
import ./year { Year }

pub type TopPercent = Percentage where 0 < it <= 100, "has to be more than 0, and at most 100"

pub fn label(percent: TopPercent) -> Text { "Top {percent.text().without_trailing_zeros()}%" }

// The income of the top `percent` of people, multiplied by `everyone`. If the cut falls partway
// through a person, that part of their income counts.
pub spec fn scaled_top_income(incomes: [Int], percent: TopPercent) -> Int {
  size = incomes.size * percent.units
  cut = incomes.size - size / everyone
  incomes[cut..].sum() * everyone + if cut > 0 { incomes[cut - 1] * (size % everyone) } else { 0 }
}

// The claims below share `everyone` with the code, so this ties it to what a percentage means.
pub proof fn percentages_count_people(incomes: [Int]) {
  claim scaled_top_income(incomes, 100) == incomes.sum() * everyone
  claim if incomes.size == 100 { scaled_top_income(incomes, 1) == incomes[99] * everyone }
}

pub fn of(year: Year, percent: TopPercent) -> Range {
  // Whatever people really earned, their top share is in the range.
  claim every real: Reality {
    if could_be(year, real) {
      result.holds(scaled_top_income(real.incomes, percent), real.incomes.sum() * everyone)
    }
  }

  // Each end is reached by incomes that the brackets allow, so no narrower range would do.
  spec most = versions.of(year, :most_equal).incomes
  spec least = versions.of(year, :least_equal).incomes
  claim result.starts_at(scaled_top_income(most, percent), most.sum() * everyone)
  claim result.ends_at(scaled_top_income(least, percent), least.sum() * everyone)

  people = year.total().people
  size = i128(people) * percent.units
  cut = people - Int(size / everyone)
  part_of_a_person = Int(size % everyone)

  below_cut = lorenz.share_of_lowest(year, cut)
  one_fewer = lorenz.share_of_lowest(year, max(cut - 1, 0))  // It has no weight if the cut is 0.
  share = below_cut.toward(one_fewer, part_of_a_person, everyone).rest()

  prove every real: Reality {
    if could_be(year, real) {
      share.holds(scaled_top_income(real.incomes, percent), real.incomes.sum() * everyone)
    }
  } by {
    lorenz.real_totals_are_published(year, real, year.brackets.size)
    top_is_the_rest(real.incomes, percent, cut, part_of_a_person, below_cut, one_fewer)
  }

  proof ends_change_places(most, percent, cut, part_of_a_person, below_cut, one_fewer)
  proof ends_change_places(least, percent, cut, part_of_a_person, below_cut, one_fewer)
  share
}

proof fn top_is_the_rest(
  incomes: [Int],
  percent: TopPercent,
  cut: Size,
  part: Size,
  below_cut: Range,
  one_fewer: Range,
) {
  require cut == incomes.size - incomes.size * percent.units / everyone
  require part == incomes.size * percent.units % everyone
  require incomes.sum() > 0
  require below_cut.holds(incomes[..cut].sum(), incomes.sum())
  require one_fewer.holds(incomes[..max(cut - 1, 0)].sum(), incomes.sum())

  claim below_cut.toward(one_fewer, part, everyone)
    .rest()
    .holds(scaled_top_income(incomes, percent), incomes.sum() * everyone)

  (lowest, fewer) = (incomes[..cut].sum(), incomes[..max(cut - 1, 0)].sum())
  bottom = lowest * (everyone - part) + fewer * part
  prove incomes.sum() == lowest + incomes[cut..].sum()
  prove scaled_top_income(incomes, percent) == incomes.sum() * everyone - bottom
  range.toward_keeps(below_cut, one_fewer, part, everyone, lowest, fewer, incomes.sum())
  range.rest_keeps(below_cut.toward(one_fewer, part, everyone), bottom, incomes.sum() * everyone)
}

// Incomes that give the lowest earners their largest share give the top its smallest, and the
// other way round.
proof fn ends_change_places(
  incomes: [Int],
  percent: TopPercent,
  cut: Size,
  part: Size,
  below_cut: Range,
  one_fewer: Range,
) {
  require cut == incomes.size - incomes.size * percent.units / everyone
  require part == incomes.size * percent.units % everyone

  spec lowest = incomes[..cut].sum()
  spec fewer = incomes[..max(cut - 1, 0)].sum()
  spec share = below_cut.toward(one_fewer, part, everyone).rest()

  claim if below_cut.ends_at(lowest, incomes.sum()) and one_fewer.ends_at(fewer, incomes.sum()) {
    share.starts_at(scaled_top_income(incomes, percent), incomes.sum() * everyone)
  }

  claim if below_cut.starts_at(lowest, incomes.sum())
      and one_fewer.starts_at(fewer, incomes.sum()) {
    share.ends_at(scaled_top_income(incomes, percent), incomes.sum() * everyone)
  }

  bottom = lowest * (everyone - part) + fewer * part
  prove scaled_top_income(incomes, percent) == incomes.sum() * everyone - bottom
  range.toward_keeps_ends(below_cut, one_fewer, part, everyone, lowest, fewer, incomes.sum())
}
