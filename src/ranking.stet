// Which years are known to be above which, by their Ginis or by a group's share.
import ./extremes { Reality }
import ./figures { Figures }
import ./gini { encloses_gini, pair_gaps, spans_versions }
import ./group { Group, scaled_total }
import ./group_share { encloses_share, reaches_both_ends }
import ./lorenz { could_be }
import ./range { Range }
import ./year { Year }

// A figure that years can be compared by.
pub type Measure = gini | share(Group)

pub fn Measure.label(self) -> Text {
  match self {
    :gini => "Gini"
    :share(group) => group.label()
  }
}

fn Measure.range_in(self, year: Year) -> Range {
  claim @has_range(result, year)

  match self {
    :gini => gini.of(year)
    :share(group) => group_share.of(year, group)
  }
}

// Whether the range holds the year's real figure, and no narrower one would do.
pub spec fn Measure.has_range(self, range: Range, year: Year) -> Bool {
  match self {
    :gini => encloses_gini(range, year) and spans_versions(range, year)
    :share(group) => encloses_share(range, year, group) and reaches_both_ends(range, year, group)
  }
}

// Whether the figure is higher for one set of real incomes than for another.
pub spec fn Measure.is_higher(self, ours: [Int], theirs: [Int]) -> Bool {
  match self {
    :gini =>
      pair_gaps(ours) * (theirs.size * theirs.sum()) > pair_gaps(theirs) * (ours.size * ours.sum())
    :share(group) => group.scaled_income(ours) * scaled_total(theirs)
      > group.scaled_income(theirs) * scaled_total(ours)
  }
}

// One measure's range in each of the years that are shown, and the places to show them all with.
pub type Series {
  pub readonly measure: Measure,
  pub readonly years: [Year],
  pub readonly ranges: List<Range>,
  pub readonly places: Size,
}
  claim @ranges.size == @years.size
    and every at, range in @ranges { @measure.has_range(range, @years[at]) }

  // Two years' printed ranges are apart if, and only if, there's a verdict.
  claim every higher in @ranges {
    every lower in @ranges {
      higher.looks_above(lower, @places) == higher.lies_above(lower)
    }
  }

  // Any place beyond a Gini's four, or a percentage's two, is needed for that.
  claim @places == 4 or (@places > 4 and not shows_gaps(@ranges, @ranges, @places - 1))

pub fn Series.new(measure: Measure, years: [Year]) -> Series {
  claim result.measure == measure and result.years == years

  ranges = years.map(year => measure.range_in(year))
  Series { measure, years, ranges, places: places_for(ranges) }
}

pub fn Series.figures(self, at: Size) -> Figures {
  match @measure {
    :gini => figures.decimals(@ranges[at], @places)
    :share(_) => figures.percentages(@ranges[at], @places)
  }
}

// Whether the year at `at` ranks above the one at `other_at`.
pub fn Series.is_above(self, at: Size, other_at: Size) -> Bool {
  claim result == @ranges[at].lies_above(@ranges[other_at])

  @ranges[at].is_above(@ranges[other_at])
}

// A verdict is never wrong, whatever people really earned in either year.
pub proof fn verdict_is_sound(
  series: Series,
  at: Size,
  other_at: Size,
  ours: Reality,
  theirs: Reality,
) {
  require at < series.years.size and could_be(series.years[at], ours)
  require other_at < series.years.size and could_be(series.years[other_at], theirs)
  require series.is_above(at, other_at)

  claim series.measure.is_higher(ours.incomes, theirs.incomes)

  (year, other) = (series.years[at], series.years[other_at])
  lorenz.real_totals_are_published(year, ours, year.brackets.size)
  lorenz.real_totals_are_published(other, theirs, other.brackets.size)
  (higher, lower) = (series.ranges[at], series.ranges[other_at])
  match series.measure {
    :gini => range.all_values_are_above(
      higher,
      lower,
      pair_gaps(ours.incomes),
      ours.incomes.size * ours.incomes.sum(),
      pair_gaps(theirs.incomes),
      theirs.incomes.size * theirs.incomes.sum(),
    )
    :share(group) => range.all_values_are_above(
      higher,
      lower,
      group.scaled_income(ours.incomes),
      scaled_total(ours.incomes),
      group.scaled_income(theirs.incomes),
      scaled_total(theirs.incomes),
    )
  }
}

const usual_places = 4

// How many decimal places to print the ranges with. It's more than usual if rounding would
// otherwise make two of them seem to overlap when they don't.
fn places_for(ranges: [Range]) -> Size {
  claim result >= usual_places
  claim every higher in ranges {
    every lower in ranges {
      higher.looks_above(lower, result) == higher.lies_above(lower)
    }
  }

  claim is_needed(ranges, result)

  var places: Size = usual_places
  for at, higher in ranges {
    // The gaps so far all show, and each added place was needed for one of them.
    invariant shows_gaps(ranges[..at], ranges, places) and is_needed(ranges, places)

    for lower_at, lower in ranges {
      invariant shows_gaps(ranges[..at], ranges, places) and is_needed(ranges, places)
      invariant shows_gaps([higher], ranges[..lower_at], places)

      if not higher.is_above(lower) { continue }
      while not is_printed_above(higher, lower, places) {
        invariant shows_gaps([higher], ranges[..lower_at], places)

        // A place that's added for this pair never hides the gap of an earlier one.
        proof another_place_keeps_gaps(ranges[..at], ranges, places)
        proof another_place_keeps_gaps([higher], ranges[..lower_at], places)
        places += 1
      }
    }
  }

  prove every higher in ranges {
    every lower in ranges {
      higher.looks_above(lower, places) == higher.lies_above(lower)
    }
  } by {
    range.a_gap_that_shows_is_real(higher, lower, places)
  }

  places
}

fn is_printed_above(higher: Range, lower: Range, places: Size) -> Bool {
  claim result == higher.looks_above(lower, places)

  proof range.rounding_shows_the_gap(higher, lower, places)
  higher.to_places(places).is_above(lower.to_places(places))
}

// Whether `places` shows every gap that has one of `highers` above one of `lowers`.
pub spec fn shows_gaps(highers: [Range], lowers: [Range], places: Int) -> Bool {
  every higher in highers {
    every lower in lowers {
      if higher.lies_above(lower) { higher.looks_above(lower, places) }
    }
  }
}

// Whether there are only the usual places, or one fewer would hide a gap.
spec fn is_needed(ranges: [Range], places: Int) -> Bool {
  places == usual_places or not shows_gaps(ranges, ranges, places - 1)
}

proof fn another_place_keeps_gaps(highers: [Range], lowers: [Range], places: Size) {
  require shows_gaps(highers, lowers, places)

  claim shows_gaps(highers, lowers, places + 1)

  prove every higher in highers {
    every lower in lowers {
      if higher.lies_above(lower) { higher.looks_above(lower, places + 1) }
    }
  } by {
    range.another_place_keeps_the_gap(higher, lower, places)
  }
}
