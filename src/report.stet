// The printed report: each year's figures, and then how the years compare.
import unicode
import ./figures { Figures }
import ./group { Group }
import ./group_share { Series }
import ./lowest_income
import ./ranking { Measured }
import ./top_share { Percent }
import ./verdicts
import ./wording
import ./year { Year }

pub fn text(years: [Measured], tops: [Percent], groups: [Group]) -> Text {
  places = ranking.places_to_show(years)
  all_series = groups.map(group => Series(years, group))
  var sections = List<Text>()
  for at, measured in years {
    sections.push("{measured.year.name}: {wording.summary(measured.year)}\n")
    sections.push(boundary_table(measured.year))
    sections.push(measure_table(measured, tops, places))
    if not groups.is_empty() {
      sections.push(share_table(all_series, at))
      sections.push(lowest_income_table(measured.year, groups))
    }
  }

  if years.size > 1 {
    sections.push(gini_table(years, places))
    sections.push("{verdicts.sentences(years).join("\n")}\n")
    for series in all_series {
      sections.push(series_table(years, series))
      sections.push("{verdicts.share_sentences(years, series).join("\n")}\n")
    }
  }

  sections.join("\n")
}

fn boundary_table(year: Year) -> Text {
  counted = wording.counted(year).heading
  var rows: List<List<Text>> = [["Up to and including", counted, "Income", "Tax"]]
  for at in 0..year.brackets.size {
    shares = year.shares_at(at + 1)
    rows.push([
      wording.bracket_label(year, at),
      figures.percentages(shares.people).estimate,
      figures.percentages(shares.income).estimate,
      if shares.tax is some(tax) { figures.percentages(tax).estimate } else { "n/a" },
    ])
  }

  aligned(rows)
}

fn measure_table(measured: Measured, tops: [Percent], places: Size) -> Text {
  var rows: List<List<Text>> = [range_header("Measure")]
  rows.push(range_row("Gini", figures.decimals(measured.gini, places)))
  for top in tops {
    share = top_share.of(measured.year, top)
    rows.push(range_row("{top_share.label(top)} share", figures.percentages(share)))
  }

  aligned(rows)
}

fn share_table(all_series: [Series], year_at: Size) -> Text {
  rows = all_series.map(each => range_row(each.group.label(), each.figures(year_at)))
  aligned([range_header("Share of income")] + rows)
}

fn lowest_income_table(year: Year, groups: [Group]) -> Text {
  rows = groups.map(each => range_row(each.label(), figures.money(lowest_income.of(year, each))))
  aligned([range_header("Lowest income")] + rows)
}

fn gini_table(years: [Measured], places: Size) -> Text {
  rows = years.map(each => range_row(each.year.name, figures.decimals(each.gini, places)))
  aligned([range_header("Gini by year")] + rows)
}

fn series_table(years: [Measured], series: Series) -> Text {
  rows = List.filled_by(years.size, at => range_row(years[at].year.name, series.figures(at)))
  aligned([range_header("{series.group.label()} by year")] + rows)
}

fn range_header(title: Str) -> List<Text> { [title, "Estimate", "At least", "At most"] }

fn range_row(title: Str, range: Figures) -> List<Text> {
  [title, range.estimate, range.low, range.high]
}

fn aligned(rows: [List<Text>]) -> Text {
  unicode.format_table(rows, [:left, :right, :right, :right])
}
