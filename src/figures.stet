// Ranges as people read them. The report and the picture both use these, so they always agree.
import ./amount
import ./range { Range }

pub data Figures { low: Text, estimate: Text, high: Text }

pub fn decimals(range: Range, places: Size) -> Figures {
  rounded = range.to_places(places)
  Figures {
    low: amount.with_point(rounded.low, places),
    estimate: amount.with_point(rounded.estimate, places),
    high: amount.with_point(rounded.high, places),
  }
}

// Four places of a share are two of a percentage.
pub fn percentages(range: Range) -> Figures {
  rounded = range.to_places(4)
  Figures {
    low: "{amount.with_point(rounded.low, 2)}%",
    estimate: "{amount.with_point(rounded.estimate, 2)}%",
    high: "{amount.with_point(rounded.high, 2)}%",
  }
}
