// Ranges as people read them.
import ./amount
import ./range { Range }

pub data Figures { low: Text, estimate: Text, high: Text }

pub fn decimals(range: Range, places: Size) -> Figures {
  spec shown = range.to_places(places)
  claim amount.spells(result.low, shown.low.value(), places)
  claim amount.spells(result.estimate, shown.estimate.value(), places)
  claim amount.spells(result.high, shown.high.value(), places)

  rounded = range.to_places(places)
  Figures {
    low: amount.with_point(rounded.low, places),
    estimate: amount.with_point(rounded.estimate, places),
    high: amount.with_point(rounded.high, places),
  }
}

// Two places, and thousands separators.
pub fn money(range: Range) -> Figures {
  plain = decimals(range, 2)
  Figures {
    low: plain.low.with_commas(),
    estimate: plain.estimate.with_commas(),
    high: plain.high.with_commas(),
  }
}

// Four places of a share are two of a percentage.
pub fn percentages(range: Range, places: Size = 4) -> Figures {
  require places > 2
  spec shown = range.to_places(places)
  claim spells_percentage(result.low, shown.low.value(), places - 2)
  claim spells_percentage(result.estimate, shown.estimate.value(), places - 2)
  claim spells_percentage(result.high, shown.high.value(), places - 2)

  rounded = range.to_places(places)
  Figures {
    low: "{amount.with_point(rounded.low, places - 2)}%",
    estimate: "{amount.with_point(rounded.estimate, places - 2)}%",
    high: "{amount.with_point(rounded.high, places - 2)}%",
  }
}

pub spec fn spells_percentage(text: [u8], units: Int, places: Size) -> Bool {
  text.last() == '%' and amount.spells(text[..text.size - 1], units, places)
}
