// What a run shows about its years: each table of ranges, and each verdict. The report and the
// picture only lay these out, so they always agree.
import ./figures { Figures }
import ./group { Group }
import ./lowest_income
import ./ranking { Series }
import ./top_share { TopPercent }
import ./verdicts
import ./year { Year }

pub data Row { name: Text, figures: Figures }
pub data Table { title: Text, rows: List<Row> }

// Over the three columns of every table.
pub const headings = Figures { estimate: "Estimate", low: "At least", high: "At most" }

pub data YearTables { year: read Year, measures: Table, groups: GroupTables? }
pub data GroupTables { shares: Table, lowest_incomes: Table }

// The table has a row for each year of the series.
pub data Comparison { series: Series, table: Table, verdicts: List<Text> }

// There are no comparisons unless there are several years. Then the Gini's comes first.
pub data Findings { years: List<YearTables>, comparisons: List<Comparison> }

pub fn Findings.new(years: [Year], tops: [TopPercent], groups: [Group]) -> Findings {
  // One year's Gini and shares have the places that its comparison with the others needs.
  ginis = Series(:gini, years)
  shares = groups.map(group => Series(:share(group), years))

  var tables = List<YearTables>()
  for at, year in years {
    measures = Table {
      title: "Measure",
      rows: [series_row(ginis.measure.label(), ginis, at)] + tops.map(top => top_row(year, top)),
    }

    about_groups = GroupTables {
      shares: Table {
        title: "Share of income",
        rows: shares.map(series => series_row(series.measure.label(), series, at)),
      },
      lowest_incomes: Table {
        title: "Lowest income",
        rows: groups.map(group => lowest_income_row(year, group)),
      },
    }

    tables.push(YearTables {
      year,
      measures,
      groups: if groups.is_empty() { none } else { about_groups },
    })
  }

  var comparisons = List<Comparison>()
  if years.size > 1 {
    comparisons.push(compare(ginis))
    for series in take shares { comparisons.push(compare(series)) }
  }

  Findings { years: tables, comparisons }
}

fn series_row(name: Str, series: Series, at: Size) -> Row {
  Row { name, figures: series.figures(at) }
}

fn top_row(year: Year, top: TopPercent) -> Row {
  range = top_share.of(year, top)
  Row { name: "{top_share.label(top)} share", figures: figures.percentages(range) }
}

fn lowest_income_row(year: Year, group: Group) -> Row {
  range = lowest_income.of(year, group)
  Row { name: group.label(), figures: figures.money(range) }
}

fn compare(take series: Series) -> Comparison {
  rows = List.filled_by(series.years.size, at => series_row(series.years[at].name, series, at))
  table = Table { title: "{series.measure.label()} by year", rows }
  Comparison { table, verdicts: verdicts.sentences(series), series }
}
