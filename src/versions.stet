// A year's extreme versions, written out person by person. Only claims use them, to say that each
// end of a range is reached by incomes that the brackets allow.
import ./bracket { Bracket, describes }
import ./extremes { LeastEqual, Reality, ascending }
import ./lorenz { could_be }
import ./range
import ./year { Year }

part proofs/versions

pub type Version =
  | most_equal
  | least_equal
  // The least equal version, once the people from one position up to another have shared their
  // incomes equally within each bracket.
  | levelled(Size, Size)

pub spec fn of(year: Year, version: Version) -> Reality {
  opaque

  claim could_be(year, result) by { version_fits(year, version) }
  claim result.parts == parts_for(year, version)

  Reality { incomes: joined(year, version, year.brackets.size), parts: parts_for(year, version) }
}

pub spec fn parts_for(year: Year, version: Version) -> Int {
  match version {
    :most_equal => product_of_headcounts(year.brackets, -1)
    :least_equal => 1
    :levelled(_, _) => product_up_to(year.total().people, 0)
  }
}

// Multiplies the numbers from 1 to `last`, but for `left_out`.
spec fn product_up_to(last: Int, left_out: Int) -> Int {
  claim result > 0

  if last <= 0 { return 1 }
  others = product_up_to(last - 1, left_out)
  if left_out == last { others } else { others * last }
}

// Multiplies the headcounts of every bracket but the one at `left_out`.
spec fn product_of_headcounts(brackets: [Bracket], left_out: Int) -> Int {
  claim result > 0

  last = brackets.last() else return 1
  others = product_of_headcounts(brackets[..brackets.size - 1], left_out)
  if left_out == brackets.size - 1 { others } else { others * last.people }
}

// The incomes in the first `count` brackets.
spec fn joined(year: Year, version: Version, count: Int) -> [Int] {
  require 0 <= count <= year.brackets.size

  if count == 0 {
    []
  } else {
    joined(year, version, count - 1) + members(year, version, count - 1)
  }
}

// The incomes in one bracket.
pub spec fn members(year: Year, version: Version, at: Int) -> [Int] {
  require 0 <= at < year.brackets.size

  bracket = year.brackets[at]
  match version {
    :most_equal =>
      repeated(bracket.income.value() * product_of_headcounts(year.brackets, at), bracket.people)
    :least_equal => spread_out(bracket, bracket.people)
    :levelled(from, to) => {
      start = min(max(from - year.boundaries[at].people, 0), bracket.people)
      end = min(max(to - year.boundaries[at].people, start), bracket.people)
      shared = least_total(bracket, end) - least_total(bracket, start)
      level = shared * product_up_to(year.total().people, end - start)
      with_level(spread_out(bracket, bracket.people), parts_for(year, version), start, end, level)
    }
  }
}

// Multiplies the incomes by `parts`, but puts `level` in place of those from `start` up to `end`.
spec fn with_level(incomes: [Int], parts: Int, start: Int, end: Int, level: Int) -> [Int] {
  claim result.size == incomes.size
  claim every i in 0..incomes.size {
    result[i] == if start <= i < end { level } else { incomes[i] * parts }
  }

  last = incomes.last() else return []
  others = with_level(incomes[..incomes.size - 1], parts, start, end, level)
  others + [if start <= others.size < end { level } else { last * parts }]
}

spec fn repeated(income: Int, count: Int) -> [Int] {
  require count >= 0
  claim result.size == count and every earned in result { earned == income }
  claim result.sum() == count * income

  if count == 0 { [] } else { repeated(income, count - 1) + [income] }
}

// A bracket's `count` lowest earners, each with as little as those before them leave possible.
pub spec fn spread_out(bracket: Bracket, count: Int) -> [Int] {
  require count >= 0
  claim result.size == count and every i in 0..count { result[i] == least_income(bracket, i) }

  if count == 0 {
    []
  } else {
    spread_out(bracket, count - 1) + [least_income(bracket, count - 1)]
  }
}

pub spec fn least_income(bracket: Bracket, position: Int) -> Int {
  least_total(bracket, position + 1) - least_total(bracket, position)
}

// The least that the `count` lowest earners can hold. Either they're all on the lower limit, or
// everyone else is on the upper.
pub spec fn least_total(bracket: Bracket, count: Int) -> Int {
  (income, others) = (bracket.income.value(), bracket.people - count)
  match bracket.limits {
    :between(lower, upper) => max(count * lower.value(), income - others * upper.value())
    :at_least(lower) => if others == 0 { income } else { count * lower.value() }
    :at_most(upper) => if count == 0 { 0 } else { income - others * upper.value() }
  }
}
