// Ranges as people read them. The report and the picture both use these, so they always agree.
import ./amount
import ./range { Range }

pub data Figures { low: Text, estimate: Text, high: Text }

pub fn decimals(range: Range, places: Size) -> Figures {
  spec shown = range.to_places(places)
  claim amount.spells(result.low, shown.low.value(), places)
  claim amount.spells(result.estimate, shown.estimate.value(), places)
  claim amount.spells(result.high, shown.high.value(), places)

  rounded = range.to_places(places)
  Figures {
    low: amount.with_point(rounded.low, places),
    estimate: amount.with_point(rounded.estimate, places),
    high: amount.with_point(rounded.high, places),
  }
}

// Two places, and thousands separators.
pub fn money(range: Range) -> Figures {
  plain = decimals(range, 2)
  Figures {
    low: plain.low.with_commas(),
    estimate: plain.estimate.with_commas(),
    high: plain.high.with_commas(),
  }
}

// Four places of a share are two of a percentage.
pub fn percentages(range: Range) -> Figures {
  spec shown = range.to_places(4)
  claim spells_percentage(result.low, shown.low.value())
  claim spells_percentage(result.estimate, shown.estimate.value())
  claim spells_percentage(result.high, shown.high.value())

  rounded = range.to_places(4)
  Figures {
    low: "{amount.with_point(rounded.low, 2)}%",
    estimate: "{amount.with_point(rounded.estimate, 2)}%",
    high: "{amount.with_point(rounded.high, 2)}%",
  }
}

pub spec fn spells_percentage(text: [u8], hundredths: Int) -> Bool {
  text.last() == '%' and amount.spells(text[..text.size - 1], hundredths, 2)
}
