// What a run shows about its years: each table of ranges, and each verdict. The report and the
// picture only lay these out, so they always agree.
import ./figures { Figures }
import ./group { Group }
import ./lowest_income
import ./range { Range }
import ./ranking { Measure, Series }
import ./top_share { TopPercent }
import ./verdicts
import ./year { Year }

// `range` is exact, and `figures` is how it's printed.
pub data Row { name: Text, range: Range, figures: Figures }
pub data Table { title: Text, rows: List<Row> }

// Over the three columns of every table.
pub const headings = Figures { estimate: "Estimate", low: "At least", high: "At most" }

pub data YearTables { year: read Year, measures: Table, groups: GroupTables? }
pub data GroupTables { shares: Table, lowest_incomes: Table }

// The table has a row for each year.
pub data Comparison { measure: Measure, places: Size, table: Table, verdicts: List<Text> }

// There are no comparisons unless there are several years. Then the Gini's comes first.
pub data Findings { years: List<YearTables>, comparisons: List<Comparison> }

pub fn Findings.new(years: [Year], tops: [TopPercent], groups: [Group]) -> Findings {
  // One year's Gini and shares have the places that its comparison with the others needs.
  ginis = Series(:gini, years)
  shares = groups.map(group => Series(:share(group), years))

  var tables = List<YearTables>()
  for at, year in years {
    measures = Table {
      title: "Measure",
      rows: [series_row(ginis.measure.label(), ginis, at)] + tops.map(top => top_row(year, top)),
    }

    about_groups = GroupTables {
      shares: Table {
        title: "Share of income",
        rows: shares.map(series => series_row(series.measure.label(), series, at)),
      },
      lowest_incomes: Table {
        title: "Lowest income",
        rows: groups.map(group => lowest_income_row(year, group)),
      },
    }

    tables.push(YearTables {
      year,
      measures,
      groups: if groups.is_empty() { none } else { about_groups },
    })
  }

  comparisons: List<Comparison> = if years.size > 1 {
    [compare(ginis)] + shares.map(compare)
  } else {
    []
  }

  Findings { years: tables, comparisons }
}

fn series_row(name: Str, series: Series, at: Size) -> Row {
  Row { name, range: series.ranges[at], figures: series.figures(at) }
}

fn top_row(year: Year, top: TopPercent) -> Row {
  range = top_share.of(year, top)
  Row { name: "{top_share.label(top)} share", figures: figures.percentages(range), range }
}

fn lowest_income_row(year: Year, group: Group) -> Row {
  range = lowest_income.of(year, group)
  Row { name: group.label(), figures: figures.money(range), range }
}

fn compare(series: Series) -> Comparison {
  rows = List.filled_by(series.years.size, at => series_row(series.years[at].name, series, at))
  Comparison {
    measure: series.measure,
    places: series.places,
    table: Table { title: "{series.measure.label()} by year", rows },
    verdicts: verdicts.sentences(series),
  }
}
