// Why the versions fit a year's brackets, and what their lowest earners hold.
part of versions

proof fn headcounts_divide_the_product(brackets: [Bracket], at: Int) {
  require at >= 0

  claim product_of_headcounts(brackets, -1)
    == product_of_headcounts(brackets, at)
      * if at < brackets.size { brackets[at].people } else { 1 }

  if brackets.size > 0 {
    headcounts_divide_the_product(brackets[..brackets.size - 1], at)
  }
}

proof fn spread_out_adds_up(bracket: Bracket, count: Int) {
  require 0 <= count <= bracket.people

  claim spread_out(bracket, bracket.people)[..count].sum() == least_total(bracket, count)

  if count > 0 { spread_out_adds_up(bracket, count - 1) }
}

proof fn spread_out_fits(bracket: Bracket) {
  spec incomes = spread_out(bracket, bracket.people)
  claim ascending(incomes) and describes(bracket, incomes, 1)

  spread_out_adds_up(bracket, bracket.people)
  prove every i in 0..incomes.size {
    every j in i..incomes.size { incomes[i] <= incomes[j] }
  }
}

proof fn members_fit(year: Year, version: Version, at: Int) {
  require 0 <= at < year.brackets.size

  claim ascending(members(year, version, at))
  claim describes(year.brackets[at], members(year, version, at), parts_for(year, version))

  match version {
    :most_equal => headcounts_divide_the_product(year.brackets, at)
    :least_equal => spread_out_fits(year.brackets[at])
    :levelled(from, to) => levelled_members(year, from, to, at, 0)
  }
}

proof fn joined_size(year: Year, version: Version, count: Int) {
  require 0 <= count <= year.brackets.size

  claim joined(year, version, count).size == year.boundaries[count].people

  if count > 0 { joined_size(year, version, count - 1) }
}

proof fn joined_has_members(year: Year, version: Version, count: Int, at: Int) {
  require 0 <= at < count <= year.brackets.size

  spec start = year.boundaries[at].people
  spec end = year.boundaries[at + 1].people

  claim start <= end <= joined(year, version, count).size
  claim joined(year, version, count)[start..end] == members(year, version, at)

  joined_size(year, version, count)
  if at < count - 1 { joined_has_members(year, version, count - 1, at) }
}

// Brackets don't overlap, so each one's incomes start no lower than the last one's end.
proof fn joined_ascends(year: Year, version: Version, count: Int) {
  require 0 < count <= year.brackets.size

  spec incomes = joined(year, version, count)
  spec parts = parts_for(year, version)

  claim ascending(incomes) and incomes.size > 0
  claim year.brackets[count - 1].limits.allow(incomes[incomes.size - 1], parts)

  members_fit(year, version, count - 1)
  if count > 1 {
    joined_ascends(year, version, count - 1)
    (poorer, richer) = (joined(year, version, count - 1), members(year, version, count - 1))
    next_bracket_earns_more(year, count - 1, poorer[poorer.size - 1], richer[0], parts)
  }
}

proof fn next_bracket_earns_more(year: Year, at: Int, poorer: Int, richer: Int, parts: Int) {
  require 0 < at < year.brackets.size and parts > 0
  require year.brackets[at - 1].limits.allow(poorer, parts)
  require year.brackets[at].limits.allow(richer, parts)

  claim poorer <= richer
}

proof fn version_fits(year: Year, version: Version) {
  spec incomes = joined(year, version, year.brackets.size)
  spec parts = parts_for(year, version)
  claim could_be(year, Reality { incomes, parts })

  joined_size(year, version, year.brackets.size)
  joined_ascends(year, version, year.brackets.size)
  prove every at, bracket in year.brackets {
    (start, end) = (year.boundaries[at].people, year.boundaries[at + 1].people)
    start <= end <= incomes.size and describes(bracket, incomes[start..end], parts)
  } by {
    joined_has_members(year, version, year.brackets.size, at)
    members_fit(year, version, at)
  }
}

pub proof fn has_members(year: Year, version: Version, at: Int) {
  require 0 <= at < year.brackets.size

  spec start = year.boundaries[at].people
  spec end = year.boundaries[at + 1].people

  claim start <= end <= of(year, version).incomes.size
  claim of(year, version).incomes[start..end] == members(year, version, at)

  joined_has_members(year, version, year.brackets.size, at)
}

// The code's three groups of people are the least equal version that's written out here.
pub proof fn least_equal_agrees(bracket: Bracket, least: LeastEqual, count: Int) {
  require least.fits(bracket) and 0 <= count <= bracket.people

  claim least.lowest_total(count) == least_total(bracket, count)
}

pub proof fn lowest_members(year: Year, at: Int, count: Int) {
  require 0 <= at < year.brackets.size and 0 <= count <= year.brackets[at].people

  spec bracket = year.brackets[at]

  claim members(year, :least_equal, at)[..count].sum() == least_total(bracket, count)
  claim members(year, :most_equal, at)[..count].sum() * bracket.people
    == count * bracket.income.value() * parts_for(year, :most_equal)

  spread_out_adds_up(bracket, count)
  headcounts_divide_the_product(year.brackets, at)
  average = bracket.income.value() * product_of_headcounts(year.brackets, at)
  prove members(year, :most_equal, at)[..count] == repeated(average, count)
}

proof fn smaller_numbers_divide_the_product(last: Int, factor: Int) {
  require factor >= 0

  claim product_up_to(last, 0)
    == product_up_to(last, factor) * if 0 < factor <= last { factor } else { 1 }

  if last > 0 { smaller_numbers_divide_the_product(last - 1, factor) }
}

// Whether `level` is the average of the incomes from `start` up to `end`, multiplied by `parts`.
spec fn is_average(incomes: [Int], parts: Int, start: Int, end: Int, level: Int) -> Bool {
  0 <= start <= end <= incomes.size
    and level * (end - start) == (incomes[..end].sum() - incomes[..start].sum()) * parts
}

proof fn level_adds_up(incomes: [Int], parts: Int, start: Int, end: Int, level: Int, count: Int) {
  require is_average(incomes, parts, start, end, level) and 0 <= count <= incomes.size

  claim with_level(incomes, parts, start, end, level)[..count].sum()
    == if start < count < end {
      incomes[..start].sum() * parts + level * (count - start)
    } else {
      incomes[..count].sum() * parts
    }

  if count > 0 { level_adds_up(incomes, parts, start, end, level, count - 1) }
}

proof fn average_is_between(incomes: [Int], parts: Int, start: Int, end: Int, level: Int) {
  require is_average(incomes, parts, start, end, level) and ascending(incomes) and parts > 0
  require start < end

  claim incomes[start] * parts <= level <= incomes[end - 1] * parts

  extremes.sum_at_least(incomes[start..end], incomes[start])
  extremes.sum_at_most(incomes[start..end], incomes[end - 1])
}

proof fn level_fits(
  bracket: Bracket,
  incomes: [Int],
  parts: Int,
  start: Int,
  end: Int,
  level: Int,
) {
  require is_average(incomes, parts, start, end, level) and parts > 0
  require ascending(incomes) and describes(bracket, incomes, 1)

  spec levelled = with_level(incomes, parts, start, end, level)

  claim ascending(levelled) and describes(bracket, levelled, parts)

  level_adds_up(incomes, parts, start, end, level, incomes.size)
  if start < end { average_is_between(incomes, parts, start, end, level) }
  prove every i in 0..levelled.size {
    every j in i..levelled.size { levelled[i] <= levelled[j] }
  }

  prove every i in 0..levelled.size { bracket.limits.allow(levelled[i], parts) } by {
    if start <= i < end {
      // The level is between two incomes that the bracket allows.
      allowed_between(bracket, incomes[start], level, incomes[end - 1], parts)
    } else {
      allowed_between(bracket, incomes[i], levelled[i], incomes[i], parts)
    }
  }
}

proof fn allowed_between(bracket: Bracket, low: Int, income: Int, high: Int, parts: Int) {
  require bracket.limits.allow(low, 1) and bracket.limits.allow(high, 1)
  require parts > 0 and low * parts <= income <= high * parts

  claim bracket.limits.allow(income, parts)
}

// A levelled bracket's curve is the least equal one, with a straight line across the level part.
pub proof fn levelled_members(year: Year, from: Size, to: Size, at: Int, count: Int) {
  require 0 <= at < year.brackets.size and 0 <= count <= year.brackets[at].people

  spec bracket = year.brackets[at]
  spec start = min(max(from - year.boundaries[at].people, 0), bracket.people)
  spec end = min(max(to - year.boundaries[at].people, start), bracket.people)
  spec incomes = members(year, :levelled(from, to), at)
  spec parts = parts_for(year, :levelled(from, to))

  claim ascending(incomes) and describes(bracket, incomes, parts)
  claim every i in start..end { incomes[i] == incomes[start] }
  claim if start < count < end {
    incomes[..count].sum() * (end - start)
      == (least_total(bracket, start) * (end - count) + least_total(bracket, end) * (count - start))
        * parts
  } else {
    incomes[..count].sum() == least_total(bracket, count) * parts
  }

  least = spread_out(bracket, bracket.people)
  shared = least_total(bracket, end) - least_total(bracket, start)
  level = shared * product_up_to(year.total().people, end - start)
  smaller_numbers_divide_the_product(year.total().people, end - start)
  prove level * (end - start) == shared * parts
  spread_out_fits(bracket)
  spread_out_adds_up(bracket, start)
  spread_out_adds_up(bracket, count)
  level_fits(bracket, least, parts, start, end, level)
  level_adds_up(least, parts, start, end, level, count)
}
