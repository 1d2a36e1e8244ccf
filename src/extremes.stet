// How unequal one bracket's people could be. In the most equal version they all earn the average.
// In the least equal, all but one of them sit on the bracket's limits, and that one has the rest.
import big { Integer }
import ./bracket { Bracket, describes }

// `at_bottom` people earn `bottom`, one earns `middle`, and `at_top` earn `top`.
pub data LeastEqual {
  at_bottom: Size,
  bottom: Integer,
  middle: Integer,
  at_top: Size,
  top: Integer,
}

// These are incomes that the bracket allows, so no bound that comes from them is looser than it
// has to be.
pub spec fn LeastEqual.fits(self, bracket: Bracket) -> Bool {
  @at_bottom + 1 + @at_top == bracket.people
    and @at_bottom * @bottom.value() + @middle.value() + @at_top * @top.value()
      == bracket.income.value()
    and @bottom.value() <= @middle.value() <= @top.value()
    and bracket.limits.allow(@bottom.value(), 1)
    and bracket.limits.allow(@top.value(), 1)
    and (@at_bottom == 0 or bracket.limits.lower() == @bottom)
    and (@at_top == 0 or bracket.limits.upper() == @top)
}

pub fn least_equal(bracket: Bracket) -> LeastEqual {
  claim result.fits(bracket)

  others = bracket.people - 1
  match bracket.limits {
    :at_least(bottom) => {
      richest = bracket.income.sub(bottom.mul_int(others))
      LeastEqual { at_bottom: others, bottom, middle: richest, at_top: 0, top: richest }
    }
    :at_most(top) => {
      poorest = bracket.income.sub(top.mul_int(others))
      LeastEqual { at_bottom: 0, bottom: poorest, middle: poorest, at_top: others, top }
    }
    :between(bottom, top) => {
      surplus = bracket.income.sub(bottom.mul_int(bracket.people))
      at_top = count_raised(surplus, top.sub(bottom), others)
      at_bottom = others - at_top
      middle = bracket.income.sub(bottom.mul_int(at_bottom)).sub(top.mul_int(at_top))
      LeastEqual { at_bottom, bottom, middle, at_top, top }
    }
  }
}

// How many people, up to `most`, a surplus can raise by a bracket's whole width.
fn count_raised(surplus: Integer, width: Integer, most: Size) -> Size {
  proved require width.value() >= 0 and 0 <= surplus.value() <= (most + 1) * width.value()
  claim result <= most
  claim 0 <= surplus.value() - result * width.value() <= width.value()

  if surplus.compare(width.mul_int(most)) >= 0 { return most }
  division = surplus.div_rem_floor(width) else panic("with no width, there's no surplus")
  division.quotient.to_int() else panic("the quotient is less than `most`")
}

// The total income of the `count` lowest earners.
pub fn LeastEqual.income_of_lowest(self, count: Size) -> Integer {
  claim result.value() == @lowest_total(count)

  if count <= @at_bottom { return @bottom.mul_int(count) }
  @bottom.mul_int(@at_bottom).add(@middle).add(@top.mul_int(count - @at_bottom - 1))
}

pub spec fn LeastEqual.lowest_total(self, count: Int) -> Int {
  if count <= @at_bottom { return count * @bottom.value() }
  @at_bottom * @bottom.value() + @middle.value() + (count - @at_bottom - 1) * @top.value()
}

pub proof fn least_is_below_most(bracket: Bracket, least: LeastEqual, count: Int) {
  require least.fits(bracket) and 0 <= count <= bracket.people

  claim least.lowest_total(count) * bracket.people <= count * bracket.income.value()

  (people, income) = (bracket.people, bracket.income.value())
  if count <= least.at_bottom {
    // Everyone who's counted earns at most the average.
    prove people * least.bottom.value() <= income
  } else {
    // Everyone who's left out earns at least the average.
    prove income <= people * least.top.value()
  }
}

// What some people really earned, for claims about every possibility. Its numbers have no limit.
// An amount's smallest unit is split into `parts`, so the incomes can be any fractions at all.
pub spec data Reality { incomes: List<Int>, parts: Int }

pub spec fn ascending(incomes: [Int]) -> Bool {
  every i in 0..incomes.size {
    every j in i..incomes.size { incomes[i] <= incomes[j] }
  }
}

// Whether these could be the real incomes of a bracket's people, lowest first.
pub spec fn could_fill(bracket: Bracket, real: Reality) -> Bool {
  real.parts > 0 and ascending(real.incomes) and describes(bracket, real.incomes, real.parts)
}

// Whatever a bracket's people really earned, any number of its lowest earners hold at least what
// they do in the least equal version, and at most what they do in the most equal.
pub proof fn extremes_enclose(bracket: Bracket, least: LeastEqual, real: Reality, count: Int) {
  require least.fits(bracket) and 0 <= count <= bracket.people and could_fill(bracket, real)

  claim least.lowest_total(count) * real.parts <= real.incomes[..count].sum()
  claim real.incomes[..count].sum() * bracket.people <= count * bracket.income.value() * real.parts

  lowest_earn_at_most_the_average(real.incomes, count)
  if count <= least.at_bottom {
    sum_at_least(real.incomes[..count], least.bottom.value() * real.parts)
  } else {
    sum_at_most(real.incomes[count..], least.top.value() * real.parts)
  }
}

proof fn lowest_earn_at_most_the_average(incomes: [Int], count: Int) {
  require ascending(incomes) and 0 <= count <= incomes.size

  claim incomes[..count].sum() * incomes.size <= count * incomes.sum()

  if count < incomes.size {
    sum_at_most(incomes[..count], incomes[count])
    sum_at_least(incomes[count..], incomes[count])
    prove incomes[..count].sum() * (incomes.size - count)
      <= count * incomes[count] * (incomes.size - count)
  }
}

pub proof fn sum_at_least(incomes: [Int], floor: Int) {
  require every earned in incomes { earned >= floor }

  claim incomes.sum() >= incomes.size * floor
}

pub proof fn sum_at_most(incomes: [Int], ceiling: Int) {
  require every earned in incomes { earned <= ceiling }

  claim incomes.sum() <= incomes.size * ceiling
}
