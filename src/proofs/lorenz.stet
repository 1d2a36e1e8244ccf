// Lemmas that carry what's known of one bracket over to the whole year.
part of lorenz

pub proof fn boundaries_differ_by_a_bracket(year: Year, at: Int) {
  require 0 <= at < year.brackets.size

  claim year.boundaries[at + 1].people == year.boundaries[at].people + year.brackets[at].people
  claim year.boundaries[at + 1].income.value()
    == year.boundaries[at].income.value() + year.brackets[at].income.value()
}

pub proof fn boundaries_rise(year: Year, first: Int, second: Int) {
  require 0 <= first <= year.brackets.size and 0 <= second <= year.brackets.size

  claim if first < second {
    year.boundaries[first].people < year.boundaries[second].people
  }

  if first < second { boundaries_rise(year, first, second - 1) }
}

proof fn boundary_is_exact(year: Year, at: Int, inside: Range, boundary: Int) {
  require 0 <= at < year.brackets.size and 0 <= boundary <= year.brackets.size
  require year.boundaries[at].people <= year.boundaries[boundary].people
  require year.boundaries[boundary].people <= year.boundaries[at + 1].people
  require if boundary == at { inside.is_exactly(0, 1) }
  require if boundary == at + 1 { inside.is_exactly(year.brackets[at].income.value(), 1) }

  claim inside.plus(year.boundaries[at].income)
    .share_of(year.total().income)
    .is_exactly(year.boundaries[boundary].income.value(), year.total().income.value())

  boundaries_rise(year, boundary, at)
  boundaries_rise(year, at + 1, boundary)
  part = if boundary == at { 0 } else { year.brackets[at].income.value() }
  range.share_keeps(inside, part, 1, year.boundaries[at].income, year.total().income)
}

pub proof fn real_totals_are_published(year: Year, real: Reality, at: Int) {
  require could_be(year, real) and 0 <= at <= year.brackets.size

  spec below = year.boundaries[at]

  claim below.people <= real.incomes.size
  claim real.incomes[..below.people].sum() == below.income.value() * real.parts

  if at > 0 {
    real_totals_are_published(year, real, at - 1)
    boundaries_differ_by_a_bracket(year, at - 1)
  }
}

proof fn bracket_extends_to_year(year: Year, at: Int, count: Int, inside: Range, real: Reality) {
  require could_be(year, real) and 0 <= at < year.brackets.size
  require year.boundaries[at].people <= count <= year.boundaries[at + 1].people
  require encloses_lowest(inside, year.brackets[at], count - year.boundaries[at].people)

  claim inside.plus(year.boundaries[at].income)
    .share_of(year.total().income)
    .holds(real.incomes[..count].sum(), real.incomes.sum())

  before = year.boundaries[at]
  members = Reality { ..real, incomes: real.incomes[before.people..year.boundaries[at + 1].people] }
  real_totals_are_published(year, real, at)
  real_totals_are_published(year, real, year.brackets.size)
  prove could_fill(year.brackets[at], members)
  lowest = members.incomes[..count - before.people].sum()
  range.share_keeps(inside, lowest, real.parts, before.income, year.total().income)
}

pub proof fn version_adds_up(year: Year, version: versions.Version, at: Int, count: Int) {
  require 0 <= at < year.brackets.size
  require year.boundaries[at].people <= count <= year.boundaries[at + 1].people

  spec real = versions.of(year, version)
  spec before = year.boundaries[at]

  claim count <= real.incomes.size and count - before.people <= year.brackets[at].people
  claim real.incomes.sum() == year.total().income.value() * real.parts
  claim real.incomes[..count].sum()
    == versions.members(year, version, at)[..count - before.people].sum()
      + before.income.value() * real.parts

  versions.has_members(year, version, at)

  // The lowest earners are everyone below the bracket, and then its first few members.
  prove real.incomes[..count]
    == real.incomes[..before.people] + versions.members(year, version, at)[..count - before.people]
  real_totals_are_published(year, real, at)
  real_totals_are_published(year, real, year.brackets.size)
}

proof fn both_ends_are_reached(year: Year, at: Int, count: Int, inside: Range) {
  require 0 <= at < year.brackets.size
  require year.boundaries[at].people <= count <= year.boundaries[at + 1].people

  spec before = year.boundaries[at]
  spec bracket = year.brackets[at]
  spec counted = count - before.people

  require inside.starts_at(versions.least_total(bracket, counted), 1)
  require inside.ends_at(counted * bracket.income.value(), bracket.people)

  claim spans_versions(inside.plus(before.income).share_of(year.total().income), year, count)

  version_adds_up(year, :least_equal, at, count)
  version_adds_up(year, :most_equal, at, count)
  versions.lowest_members(year, at, counted)
  range.share_keeps_ends(
    inside,
    versions.least_total(bracket, counted),
    1,
    before.income,
    year.total().income,
  )

  most = versions.members(year, :most_equal, at)[..counted].sum()
  parts = versions.parts_for(year, :most_equal)
  prove inside.ends_at(most, parts)
  range.share_keeps_ends(inside, most, parts, before.income, year.total().income)
}
