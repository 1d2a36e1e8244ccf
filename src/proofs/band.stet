// Why the code's heights are those of a levelled version, and why no incomes that fit the brackets
// give a band more, or less, than the version that's chosen for it.
part of band

// Whether `height` is the income of the `count` lowest earners.
spec fn is_height(height: Rational, real: Reality, count: Int) -> Bool {
  0 <= count <= real.incomes.size and height.equals(real.incomes[..count].sum(), real.parts)
}

proof fn heights_give_the_income(
  band: Band,
  real: Reality,
  at_start: Rational,
  past_first: Rational,
  short_of_last: Rational,
  at_end: Rational,
) {
  require is_height(at_start, real, band.start) and is_height(past_first, real, band.start + 1)
  require is_height(short_of_last, real, band.end - 1) and is_height(at_end, real, band.end)

  spec bottom = at_start.toward(past_first, band.before, slivers)
  spec top = at_end.toward(short_of_last, band.after, slivers)

  claim top.minus(bottom).equals(band.income_in(real.incomes), real.parts * slivers)

  (a, b) = (real.incomes[..band.start].sum(), real.incomes[..band.start + 1].sum())
  (c, d) = (real.incomes[..band.end - 1].sum(), real.incomes[..band.end].sum())
  income_is_a_rise(band, real.incomes)
  rational.toward_is_exact(at_start, past_first, band.before, slivers, a, b, real.parts)
  rational.toward_is_exact(at_end, short_of_last, band.after, slivers, d, c, real.parts)
  rational.minus_is_exact(
    top,
    bottom,
    d * (slivers - band.after) + c * band.after,
    a * (slivers - band.before) + b * band.before,
    real.parts * slivers,
  )
}

pub proof fn income_is_a_rise(band: Band, incomes: [Int]) {
  require band.end <= incomes.size

  claim band.income_in(incomes)
    == incomes[..band.end].sum() * (slivers - band.after)
      + incomes[..band.end - 1].sum() * band.after
      - incomes[..band.start].sum() * (slivers - band.before)
      - incomes[..band.start + 1].sum() * band.before
}

// A levelled version's curve is the least equal one, with a straight line across each level part.
proof fn levelled_curve(year: Year, from: Size, to: Size, at: Int, count: Int) {
  require 0 <= at < year.brackets.size
  require year.boundaries[at].people <= count <= year.boundaries[at + 1].people

  spec below = year.boundaries[at]
  spec start = max(from, below.people)
  spec end = min(to, year.boundaries[at + 1].people)
  spec real = versions.of(year, :levelled(from, to))

  claim count <= real.incomes.size
  claim if start < count < end {
    real.incomes[..count].sum() * (end - start)
      == (
        least_height(year, at, start) * (end - count)
          + least_height(year, at, end) * (count - start)
      ) * real.parts
  } else {
    real.incomes[..count].sum() == least_height(year, at, count) * real.parts
  }

  lorenz.boundaries_differ_by_a_bracket(year, at)
  lorenz.version_adds_up(year, :levelled(from, to), at, count)
  versions.levelled_members(year, from, to, at, count - below.people)
}

spec fn least_height(year: Year, at: Int, count: Int) -> Int {
  require 0 <= at < year.brackets.size

  below = year.boundaries[at]
  below.income.value() + versions.least_total(year.brackets[at], count - below.people)
}

// How much more each person has in `ours` than in `theirs`, in a unit that suits both.
spec fn leads(ours: Reality, theirs: Reality, count: Int) -> [Int] {
  require 0 <= count <= min(ours.incomes.size, theirs.incomes.size)
  claim result.size == count
  claim every i in 0..count {
    result[i] == ours.incomes[i] * theirs.parts - theirs.incomes[i] * ours.parts
  }

  if count == 0 { return [] }
  lead = ours.incomes[count - 1] * theirs.parts - theirs.incomes[count - 1] * ours.parts
  leads(ours, theirs, count - 1) + [lead]
}

proof fn leads_add_up(ours: Reality, theirs: Reality, size: Int, count: Int) {
  require 0 <= count <= size <= min(ours.incomes.size, theirs.incomes.size)

  spec all = leads(ours, theirs, size)

  claim all[..count].sum()
    == ours.incomes[..count].sum() * theirs.parts - theirs.incomes[..count].sum() * ours.parts

  if count > 0 { leads_add_up(ours, theirs, size, count - 1) }
}

proof fn leads_give_the_difference(band: Band, ours: Reality, theirs: Reality, size: Int) {
  require band.end <= size <= min(ours.incomes.size, theirs.incomes.size)

  claim band.income_in(leads(ours, theirs, size))
    == band.income_in(ours.incomes) * theirs.parts - band.income_in(theirs.incomes) * ours.parts

  income_is_a_rise(band, leads(ours, theirs, size))
  income_is_a_rise(band, ours.incomes)
  income_is_a_rise(band, theirs.incomes)
  leads_add_up(ours, theirs, size, band.start)
  leads_add_up(ours, theirs, size, band.end - 1)
}

spec fn falls(values: [Int], start: Int, end: Int) -> Bool {
  0 <= start <= end <= values.size and every i in start..end {
    every j in i..end { values[i] >= values[j] }
  }
}

// The leads of a levelled version over the real incomes.
spec fn level_leads(year: Year, from: Size, to: Size, real: Reality) -> [Int] {
  require could_be(year, real)

  leads(versions.of(year, :levelled(from, to)), real, year.total().people)
}

// Real incomes rise where the version's are level, so its lead falls.
proof fn leads_fall(
  year: Year,
  from: Size,
  to: Size,
  real: Reality,
  at: Int,
  start: Int,
  end: Int,
) {
  require could_be(year, real) and 0 <= at < year.brackets.size
  require max(from, year.boundaries[at].people) == start and start <= end
  require end == min(to, year.boundaries[at + 1].people)

  spec all = level_leads(year, from, to, real)

  claim falls(all, start, end)

  (version, below) = (versions.of(year, :levelled(from, to)), year.boundaries[at].people)
  members = versions.members(year, :levelled(from, to), at)
  versions.has_members(year, :levelled(from, to), at)

  // The version is level here.
  prove every i in start..end { version.incomes[i] == members[start - below] }

  prove every i in start..end {
    every j in i..end { all[i] >= all[j] }
  } by {
    // The real incomes rise, in any unit.
    range.scale_both_sides(real.incomes[i], real.incomes[j], version.parts)
  }
}

proof fn no_lead_at_a_boundary(year: Year, from: Size, to: Size, real: Reality, at: Int) {
  require could_be(year, real) and 0 <= at <= year.brackets.size

  spec count = year.boundaries[at].people

  claim count <= year.total().people and level_leads(year, from, to, real)[..count].sum() == 0

  version = versions.of(year, :levelled(from, to))
  lorenz.real_totals_are_published(year, real, at)
  lorenz.real_totals_are_published(year, version, at)
}

// Outside its level part, the version's curve is as low as any can be.
proof fn trails_outside(year: Year, from: Size, to: Size, real: Reality, count: Size) {
  require could_be(year, real) and count <= year.total().people and (count <= from or to <= count)

  claim level_leads(year, from, to, real)[..count].sum() <= 0

  at = lorenz.bracket_at(year, count)
  version = versions.of(year, :levelled(from, to))
  levelled_curve(year, from, to, at, count)
  none_is_below_the_least(year, real, at, count)
  range.scale_both_sides(
    least_height(year, at, count) * real.parts,
    real.incomes[..count].sum(),
    version.parts,
  )
}

proof fn none_is_below_the_least(year: Year, real: Reality, at: Int, count: Int) {
  require could_be(year, real) and 0 <= at < year.brackets.size
  require year.boundaries[at].people <= count <= year.boundaries[at + 1].people

  claim count <= real.incomes.size
  claim least_height(year, at, count) * real.parts <= real.incomes[..count].sum()

  (bracket, below) = (year.brackets[at], year.boundaries[at].people)
  members = Reality { ..real, incomes: real.incomes[below..year.boundaries[at + 1].people] }
  lorenz.real_totals_are_published(year, real, at)
  lowest_hold_the_least_total(bracket, members, count - below)
}

proof fn lowest_hold_the_least_total(bracket: Bracket, real: Reality, count: Int) {
  require extremes.could_fill(bracket, real) and 0 <= count <= bracket.people

  claim versions.least_total(bracket, count) * real.parts <= real.incomes[..count].sum()

  prove real.incomes.sum() == real.incomes[..count].sum() + real.incomes[count..].sum()

  if bracket.limits.lower() is some(lower) {
    extremes.sum_at_least(real.incomes[..count], lower.value() * real.parts)
  }

  if bracket.limits.upper() is some(upper) {
    extremes.sum_at_most(real.incomes[count..], upper.value() * real.parts)
  }
}

// In a bracket that's all level, the version's curve is as high as any can be.
proof fn leads_inside(year: Year, from: Size, to: Size, real: Reality, at: Int, count: Int) {
  require could_be(year, real) and 0 <= at < year.brackets.size

  spec start = year.boundaries[at].people
  spec end = year.boundaries[at + 1].people
  spec all = level_leads(year, from, to, real)

  require from <= start <= count <= end <= to

  claim count <= all.size and all[..count].sum() >= 0

  no_lead_at_a_boundary(year, from, to, real, at)
  no_lead_at_a_boundary(year, from, to, real, at + 1)
  leads_fall(year, from, to, real, at, start, end)
  if count < end { split_at(all, start, end, count) }
}

// Falling values are at least `values[at]` before it, and at most that after it.
proof fn split_at(values: [Int], start: Int, end: Int, at: Int) {
  require falls(values, start, end) and start <= at < end

  claim values[..at].sum() - values[..start].sum() >= (at - start) * values[at]
  claim values[..end].sum() - values[..at + 1].sum() <= (end - at - 1) * values[at]
  claim values[..at + 1].sum() == values[..at].sum() + values[at]

  extremes.sum_at_least(values[start..at], values[at])
  extremes.sum_at_most(values[at + 1..end], values[at])
}

// This is why `is_set_apart` chooses well. `edge` is the cut person's lead. The others in the
// bracket have the leads `inner` within the band, each at least `pivot`, and `outer` beyond it,
// each at most `pivot`. The band is then in the lead too.
proof fn the_choice_is_best(
  left_out: Slivers,
  others: Int,
  beyond: Int,
  edge: Int,
  inner: Int,
  outer: Int,
  pivot: Int,
) {
  require 0 <= beyond <= others * slivers
  require inner >= (others * slivers - beyond) * pivot and outer <= beyond * pivot
  require edge * slivers + inner + outer >= 0
  require if beyond < left_out * others { inner + outer >= 0 } else { edge >= pivot }

  claim edge * (slivers - left_out) + inner >= 0

  kept = slivers - left_out
  range.scale_both_sides(0, edge * slivers + inner + outer, kept)
  if (beyond < left_out * others) == (pivot >= 0) {
    range.scale_both_sides((others * slivers - beyond) * pivot, inner, left_out)
    range.scale_both_sides(outer, beyond * pivot, kept)
    prove (left_out * others - beyond) * pivot >= 0
    prove inner * left_out - outer * kept >= 0
  } else if pivot >= 0 {
    prove inner >= 0 and edge * kept >= 0
  } else {
    prove outer <= 0 and inner >= 0
    prove inner * left_out - outer * kept >= 0
  }
}

// For a band inside a bracket that ends at `end`, with the people from `from` on levelled.
proof fn band_leads(band: Band, all: [Int], from: Int, end: Int) {
  require band.end <= end and falls(all, from, end)
  require from
    == band.start
      + Int((end - band.end) * slivers + band.after < band.before * (end - band.start - 1))
  require all[..end].sum() == 0 and all[..band.start].sum() <= 0 and all[..from].sum() <= 0

  claim band.income_in(all) >= 0

  (first, last) = (band.start, band.end - 1)
  if first == last {
    // The band's one person has the largest of some leads whose sum isn't negative.
    split_at(all, first, end, first)
  } else {
    split_at(all, first + 1, end, last)
    inner = (all[..band.end].sum() - all[..first + 1].sum()) * slivers - all[last] * band.after
    outer = -all[..band.end].sum() * slivers + all[last] * band.after
    beyond = (end - band.end) * slivers + band.after
    the_choice_is_best(band.before, end - first - 1, beyond, all[first], inner, outer, all[last])
  }
}

// For a band inside a bracket that starts at `start`, with the people up to `to` levelled.
proof fn band_trails(band: Band, all: [Int], start: Int, to: Int) {
  require start <= band.start and band.end <= all.size and falls(all, start, to)
  require to
    == band.end
      - Int((band.start - start) * slivers + band.before < band.after * (band.end - 1 - start))
  require all[..start].sum() == 0 and all[..band.end].sum() <= 0 and all[..to].sum() <= 0

  claim band.income_in(all) <= 0

  (first, last) = (band.start, band.end - 1)
  if first == last {
    // The band's one person has the smallest of some leads whose sum isn't positive.
    split_at(all, start, band.end, first)
  } else {
    split_at(all, start, last, first)
    inner = (all[..last].sum() - all[..first].sum()) * slivers - all[first] * band.before
    outer = all[..first].sum() * slivers + all[first] * band.before
    beyond = (first - start) * slivers + band.before
    the_choice_is_best(band.after, last - start, beyond, -all[last], -inner, -outer, -all[first])
  }
}

proof fn none_has_more(year: Year, band: Band, at: Int, from: Size, real: Reality) {
  require could_be(year, real) and band.end <= year.total().people and 0 <= at < year.brackets.size

  spec end = year.boundaries[at + 1].people
  spec to = year.total().people
  spec version = versions.of(year, :levelled(from, to))

  require year.boundaries[at].people <= band.start < end
  require from
    == band.start
      + Int((end - band.end) * slivers + band.after < band.before * (end - band.start - 1))

  claim band.income_in(real.incomes) * version.parts <= band.income_in(version.incomes) * real.parts

  all = level_leads(year, from, to, real)
  trails_outside(year, from, to, real, band.start)
  trails_outside(year, from, to, real, from)
  if band.end <= end {
    no_lead_at_a_boundary(year, from, to, real, at + 1)
    leads_fall(year, from, to, real, at, from, end)
    band_leads(band, all, from, end)
  } else {
    prove from == band.start + 1
    last_at = lorenz.bracket_at(year, band.end)
    lorenz.boundaries_rise(year, last_at + 1, at + 1)
    leads_inside(year, from, to, real, last_at, band.end - 1)
    leads_inside(year, from, to, real, last_at, band.end)
    income_is_a_rise(band, all)
  }

  prove band.income_in(all) >= 0
  leads_give_the_difference(band, version, real, to)
}

proof fn none_has_less(year: Year, band: Band, at: Int, to: Size, real: Reality) {
  require could_be(year, real) and band.end <= year.total().people and 0 <= at < year.brackets.size

  spec start = year.boundaries[at].people
  spec version = versions.of(year, :levelled(0, to))

  require start < band.end <= year.boundaries[at + 1].people
  require to
    == band.end
      - Int((band.start - start) * slivers + band.before < band.after * (band.end - 1 - start))

  claim band.income_in(version.incomes) * real.parts <= band.income_in(real.incomes) * version.parts

  all = level_leads(year, 0, to, real)
  trails_outside(year, 0, to, real, band.end)
  trails_outside(year, 0, to, real, to)
  if start <= band.start {
    no_lead_at_a_boundary(year, 0, to, real, at)
    leads_fall(year, 0, to, real, at, start, to)
    band_trails(band, all, start, to)
  } else {
    prove to == band.end - 1
    first_at = lorenz.bracket_at(year, band.start + 1)
    leads_inside(year, 0, to, real, first_at, band.start)
    leads_inside(year, 0, to, real, first_at, band.start + 1)
    income_is_a_rise(band, all)
  }

  prove band.income_in(all) <= 0
  leads_give_the_difference(band, version, real, year.total().people)
}
