// Which years are known to be more unequal than which.
import ./extremes { Reality }
import ./gini { encloses_gini, pair_gaps, spans_versions }
import ./lorenz { could_be }
import ./range { Range }
import ./year { Year }

// A year with the range of its Gini coefficient.
pub type Measured { pub readonly year: Year, pub readonly gini: Range }
  claim encloses_gini(@gini, @year)
  claim spans_versions(@gini, @year)

pub fn Measured.new(year: Year) -> Measured {
  claim result.year == year

  Measured { year, gini: gini.of(year) }
}

pub fn Measured.is_more_unequal_than(self, other: Measured) -> Bool {
  claim result == @gini.lies_above(other.gini)

  // A verdict is never wrong, whatever people really earned in either year.
  claim every ours: Reality {
    every theirs: Reality {
      if result and could_be(@year, ours) and could_be(other.year, theirs) {
        has_higher_gini(ours.incomes, theirs.incomes)
      }
    }
  }

  is_above = @gini.is_above(other.gini)
  prove every ours: Reality {
    every theirs: Reality {
      if is_above and could_be(@year, ours) and could_be(other.year, theirs) {
        has_higher_gini(ours.incomes, theirs.incomes)
      }
    }
  } by {
    verdict_is_sound(self, other, ours, theirs)
  }

  is_above
}

pub spec fn has_higher_gini(ours: [Int], theirs: [Int]) -> Bool {
  pair_gaps(ours) * (theirs.size * theirs.sum()) > pair_gaps(theirs) * (ours.size * ours.sum())
}

proof fn verdict_is_sound(higher: Measured, lower: Measured, ours: Reality, theirs: Reality) {
  require higher.gini.lies_above(lower.gini)
  require could_be(higher.year, ours) and could_be(lower.year, theirs)

  claim has_higher_gini(ours.incomes, theirs.incomes)

  lorenz.real_totals_are_published(higher.year, ours, higher.year.brackets.size)
  lorenz.real_totals_are_published(lower.year, theirs, lower.year.brackets.size)
  range.all_values_are_above(
    higher.gini,
    lower.gini,
    pair_gaps(ours.incomes),
    ours.incomes.size * ours.incomes.sum(),
    pair_gaps(theirs.incomes),
    theirs.incomes.size * theirs.incomes.sum(),
  )
}

const usual_places = 4

// How many decimal places to print Ginis with. It's more than usual if rounding would otherwise
// make two ranges seem to overlap when they don't.
pub fn places_to_show(years: [Measured]) -> Size {
  claim result >= usual_places

  // Two years' printed ranges are apart if, and only if, there's a verdict.
  claim every higher in years {
    every lower in years {
      higher.gini.looks_above(lower.gini, result) == higher.gini.lies_above(lower.gini)
    }
  }

  places_for(years.map(year => year.gini))
}

// The same for any figure's ranges.
pub fn places_for(ranges: [Range]) -> Size {
  claim result >= usual_places
  claim every higher in ranges {
    every lower in ranges {
      higher.looks_above(lower, result) == higher.lies_above(lower)
    }
  }

  claim is_needed(ranges, result)

  var places: Size = usual_places
  for at, higher in ranges {
    // The gaps so far all show, and each added place was needed for one of them.
    invariant shows_gaps(ranges[..at], ranges, places) and is_needed(ranges, places)

    for lower_at, lower in ranges {
      invariant shows_gaps(ranges[..at], ranges, places) and is_needed(ranges, places)
      invariant shows_gaps([higher], ranges[..lower_at], places)

      if not higher.is_above(lower) { continue }
      while not is_printed_above(higher, lower, places) {
        invariant shows_gaps(ranges[..at], ranges, places) and is_needed(ranges, places)
        invariant shows_gaps([higher], ranges[..lower_at], places)

        // A place that's added for this pair never hides the gap of an earlier one.
        proof another_place_keeps_gaps(ranges[..at], ranges, places)
        proof another_place_keeps_gaps([higher], ranges[..lower_at], places)
        places += 1
      }
    }
  }

  prove every higher in ranges {
    every lower in ranges {
      higher.looks_above(lower, places) == higher.lies_above(lower)
    }
  } by {
    range.a_gap_that_shows_is_real(higher, lower, places)
  }

  places
}

fn is_printed_above(higher: Range, lower: Range, places: Size) -> Bool {
  claim result == higher.looks_above(lower, places)

  proof range.rounding_shows_the_gap(higher, lower, places)
  higher.to_places(places).is_above(lower.to_places(places))
}

// Whether `places` shows every gap that has one of `highers` above one of `lowers`.
pub spec fn shows_gaps(highers: [Range], lowers: [Range], places: Int) -> Bool {
  every higher in highers {
    every lower in lowers {
      if higher.lies_above(lower) { higher.looks_above(lower, places) }
    }
  }
}

// Whether there are only the usual places, or one fewer would hide a gap.
spec fn is_needed(ranges: [Range], places: Int) -> Bool {
  places == usual_places or not shows_gaps(ranges, ranges, places - 1)
}

proof fn another_place_keeps_gaps(highers: [Range], lowers: [Range], places: Size) {
  require shows_gaps(highers, lowers, places)

  claim shows_gaps(highers, lowers, places + 1)

  prove every higher in highers {
    every lower in lowers {
      if higher.lies_above(lower) { higher.looks_above(lower, places + 1) }
    }
  } by {
    range.another_place_keeps_the_gap(higher, lower, places)
  }
}
