// A band of filers who are next to each other in order of income, and the least and the most that
// they could earn between them.
//
// The most equal and least equal versions aren't enough here. A band earns most when those below it
// have as little as they can, and it's level with those above it. It earns least when those above
// it have as much as they can, and it's level with those below it.
import big { Integer }
import ./extremes
import ./lorenz
import ./rational { Rational }
import ./year { Year }

// A filer is cut into this many slivers, so that a percentage with six places falls between two.
pub const slivers = 100_000_000
pub type Slivers = Int where 0 <= it < slivers

// The filers from `start` up to but not including `end`, counted from 0 for the lowest earner. The
// band leaves out `before` slivers of its first filer, and `after` slivers of its last.
pub data Band { start: Size, end: Size, before: Slivers, after: Slivers }
  where start < end and (start + 1 < end or before + after < slivers)

// How far a curve rises across the band, given its height after any number of whole filers.
pub fn Band.rise(self, height: fn(Size) -> Rational) -> Rational {
  bottom = height(@start).toward(height(@start + 1), @before, slivers)
  top = height(@end).toward(height(@end - 1), @after, slivers)
  top.minus(bottom)
}

pub fn most_income(year: Year, band: Band) -> Rational {
  proved require band.end <= year.total().filers

  bracket_end = year.boundaries[lorenz.bracket_at(year, band.start + 1) + 1].filers
  beyond = i128(bracket_end - band.end) * slivers + band.after
  is_first_apart = is_set_apart(band.before, bracket_end - band.start - 1, beyond)
  levelled_income(year, band.start + Int(is_first_apart), year.total().filers, band)
}

pub fn least_income(year: Year, band: Band) -> Rational {
  proved require band.end <= year.total().filers

  bracket_start = year.boundaries[lorenz.bracket_at(year, band.end)].filers
  beyond = i128(band.start - bracket_start) * slivers + band.before
  is_last_apart = is_set_apart(band.after, band.end - 1 - bracket_start, beyond)
  levelled_income(year, 0, band.end - Int(is_last_apart), band)
}

// A filer who is cut by the band's edge could be level with `others` in their bracket, or go with
// those outside the band. They go outside if more of them is left out than of the others, on
// average. `beyond` is how many of the others' slivers are left out, and it's negative if the band
// runs on into another bracket.
fn is_set_apart(left_out: Slivers, others: Size, beyond: i128) -> Bool {
  beyond < i128(left_out) * others
}

// The band's income in the least equal version, once the filers from `from` up to `to` have shared
// theirs equally within each bracket.
fn levelled_income(year: Year, from: Size, to: Size, band: Band) -> Rational {
  proved require from <= to and band.end <= year.total().filers

  band.rise(count => levelled_height(year, from, to, count))
}

// The same for the `count` lowest earners. Levelling makes part of each bracket's curve straight.
fn levelled_height(year: Year, from: Size, to: Size, count: Size) -> Rational {
  proved require from <= to and count <= year.total().filers

  at = lorenz.bracket_at(year, count)
  (below, least) = (year.boundaries[at], extremes.least_equal(year.brackets[at]))
  (start, end) = (max(from, below.filers), min(to, year.boundaries[at + 1].filers))
  if not (start < count < end) {
    income = below.income.add(least.income_of_lowest(count - below.filers))
    return Rational(income, Integer.from_int(1))
  }

  at_start = below.income.add(least.income_of_lowest(start - below.filers))
  at_end = below.income.add(least.income_of_lowest(end - below.filers))
  weighted = at_start.mul_int(end - count).add(at_end.mul_int(count - start))
  Rational(weighted, Integer.from_int(end - start))
}
