// Which years are known to be more unequal than which.
import ./extremes { Reality }
import ./gini { encloses_gini, pair_gaps }
import ./lorenz { could_be }
import ./range { Range }
import ./year { Year }

// A year with the range of its Gini coefficient.
pub type Measured { pub readonly year: Year, pub readonly gini: Range }
  claim encloses_gini(@gini, @year)

pub fn Measured.new(year: Year) -> Measured { Measured { year, gini: gini.of(year) } }

pub fn Measured.is_more_unequal_than(self, other: Measured) -> Bool {
  claim result == @gini.lies_above(other.gini)

  // A verdict is never wrong, whatever the filers of either year really earned.
  claim every ours: Reality {
    every theirs: Reality {
      if result and could_be(@year, ours.incomes) and could_be(other.year, theirs.incomes) {
        has_higher_gini(ours.incomes, theirs.incomes)
      }
    }
  }

  is_above = @gini.is_above(other.gini)
  prove every ours: Reality {
    every theirs: Reality {
      if is_above and could_be(@year, ours.incomes) and could_be(other.year, theirs.incomes) {
        has_higher_gini(ours.incomes, theirs.incomes)
      }
    }
  } by {
    verdict_is_sound(self, other, ours, theirs)
  }

  is_above
}

pub spec fn has_higher_gini(ours: [Int], theirs: [Int]) -> Bool {
  pair_gaps(ours) * (theirs.size * theirs.sum()) > pair_gaps(theirs) * (ours.size * ours.sum())
}

proof fn verdict_is_sound(higher: Measured, lower: Measured, ours: Reality, theirs: Reality) {
  require higher.gini.lies_above(lower.gini)
  require could_be(higher.year, ours.incomes) and could_be(lower.year, theirs.incomes)

  claim has_higher_gini(ours.incomes, theirs.incomes)

  lorenz.real_totals_are_published(higher.year, ours.incomes, higher.year.brackets.size)
  lorenz.real_totals_are_published(lower.year, theirs.incomes, lower.year.brackets.size)
  range.all_values_are_above(
    higher.gini,
    lower.gini,
    pair_gaps(ours.incomes),
    ours.incomes.size * ours.incomes.sum(),
    pair_gaps(theirs.incomes),
    theirs.incomes.size * theirs.incomes.sum(),
  )
}

const usual_places = 4

// How many decimal places to print Ginis with. It's more than usual if rounding would otherwise
// make two ranges seem to overlap when they don't.
pub fn places_to_show(years: [Measured]) -> Size {
  var places: Size = usual_places
  for higher in years {
    for lower in years {
      if not higher.is_more_unequal_than(lower) { continue }
      while not higher.gini.to_places(places).is_above(lower.gini.to_places(places)) { places += 1 }
    }
  }

  places
}
