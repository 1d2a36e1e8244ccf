// The printed report: each year's figures, and then how the years compare.
import unicode
import ./figures { Figures }
import ./group { Group }
import ./lowest_income
import ./ranking { Series }
import ./top_share { Percent }
import ./verdicts
import ./wording
import ./year { Year }

pub fn text(years: [Year], tops: [Percent], groups: [Group]) -> Text {
  ginis = Series(:gini, years)
  shares = groups.map(group => Series(:share(group), years))
  var sections = List<Text>()
  for at, year in years {
    sections.push("{year.name}: {wording.summary(year)}\n")
    sections.push(boundary_table(year))
    sections.push(measure_table(year, tops, ginis.figures(at)))
    if not groups.is_empty() {
      sections.push(share_table(shares, at))
      sections.push(lowest_income_table(year, groups))
    }
  }

  if years.size > 1 {
    for series in [ginis] + shares {
      sections.push(series_table(series))
      sections.push("{verdicts.sentences(series).join("\n")}\n")
    }
  }

  sections.join("\n")
}

fn boundary_table(year: Year) -> Text {
  counted = wording.counted(year).heading
  var rows: List<List<Text>> = [["Up to and including", counted, "Income", "Tax"]]
  for at in 0..year.brackets.size {
    shares = year.shares_at(at + 1)
    rows.push([
      wording.bracket_label(year, at),
      figures.percentages(shares.people).estimate,
      figures.percentages(shares.income).estimate,
      if shares.tax is some(tax) { figures.percentages(tax).estimate } else { "n/a" },
    ])
  }

  aligned(rows)
}

fn measure_table(year: Year, tops: [Percent], gini: Figures) -> Text {
  var rows: List<List<Text>> = [range_header("Measure")]
  rows.push(range_row("Gini", gini))
  for top in tops {
    share = top_share.of(year, top)
    rows.push(range_row("{top_share.label(top)} share", figures.percentages(share)))
  }

  aligned(rows)
}

fn share_table(all_series: [Series], year_at: Size) -> Text {
  rows = all_series.map(each => range_row(each.measure.label(), each.figures(year_at)))
  aligned([range_header("Share of income")] + rows)
}

fn lowest_income_table(year: Year, groups: [Group]) -> Text {
  rows = groups.map(each => range_row(each.label(), figures.money(lowest_income.of(year, each))))
  aligned([range_header("Lowest income")] + rows)
}

fn series_table(series: Series) -> Text {
  rows =
    List.filled_by(series.years.size, at => range_row(series.years[at].name, series.figures(at)))
  aligned([range_header("{series.measure.label()} by year")] + rows)
}

fn range_header(title: Str) -> List<Text> { [title, "Estimate", "At least", "At most"] }

fn range_row(title: Str, range: Figures) -> List<Text> {
  [title, range.estimate, range.low, range.high]
}

fn aligned(rows: [List<Text>]) -> Text {
  unicode.format_table(rows, [:left, :right, :right, :right])
}
