// These tests take tables from their CSV to the printed report.
import server/scenarios { CommandResult, run_command }
import ./census {
  Census, DrawnPopulation, Draws, Portion, Published, Ratio, gini_of, money, read_figure, share_of,
  top_share_of,
}
import ./command { four_years, header, with_tool }
import ./group { Group }
import ./samples { group_of }
import ./top_share { TopPercent }

test "one year's report" with scenarios {
  expected = """
    A: 4 filers, income 50, tax 9

    Up to and including   Filers   Income      Tax
    0 to 10               50.00%   20.00%   11.11%
    10 or more           100.00%  100.00%  100.00%

    Measure          Estimate  At least  At most
    Gini               0.4000    0.3000   0.4500
    Top 50% share      80.00%    80.00%   80.00%
    Top 12.5% share    28.28%    20.00%   30.00%

    """

  with_tool(() => {
    expect run_command("in.csv --year A --top 50 --top 12.5") == CommandResult { stdout: expected }
    expect run_command("- -y A -t 50 -t 12.5", input: four_years).stdout == expected
  })
}

test "every pair of years gets one verdict" with scenarios {
  expected = """
    Gini by year  Estimate  At least  At most
    A               0.4000    0.3000   0.4500
    B               0.4500    0.4500   0.4500
    C               0.4600    0.4600   0.4600
    D               0.0000    0.0000   0.0000

    A is more unequal than D.
    B is more unequal than D.
    B can't be ranked against A: the ranges overlap.
    C is more unequal than A, B and D.

    """

  with_tool(() => {
    expect run_command("in.csv").stdout.last_bytes(expected.size) == expected
  })
}

test "printed bounds are rounded outward, and show the gap behind a verdict" with scenarios {
  rows = "X,0,1,1,1,0\nX,1,,1,2,0\nY,0,1,1,1,0\nY,1,,1,2.0001,0\n"
  with_tool(() => {
    report = run_command("- --top 50", input: header + rows).stdout
    expect report.contains("Top 50% share    66.67%    66.66%    66.67%\n")
    expect report.contains("X             0.166667  0.166666  0.166667\n")
    expect report.contains("Y             0.166678  0.166677  0.166678\n")
    expect report.ends_with("\n\nY is more unequal than X.\n")
  })
}

test "a gap between two years adds a place to every year's Gini" with scenarios {
  rows = """
    2022,0,10,2,10,1
    2022,10,,2,40,8
    2023,0,10,1,5,0
    2023,10,,1,95,9
    2024,0,10,1,4.999,0
    2024,10,,1,95.001,9

    """

  expected = """
    2022: 4 filers, income 50, tax 9

    Up to and including   Filers   Income      Tax
    0 to 10               50.00%   20.00%   11.11%
    10 or more           100.00%  100.00%  100.00%

    Measure        Estimate  At least  At most
    Gini            0.40000   0.30000  0.45000
    Top 50% share    80.00%    80.00%   80.00%

    2023: 2 filers, income 100, tax 9

    Up to and including   Filers   Income      Tax
    0 to 10               50.00%    5.00%    0.00%
    10 or more           100.00%  100.00%  100.00%

    Measure        Estimate  At least  At most
    Gini            0.45000   0.45000  0.45000
    Top 50% share    95.00%    95.00%   95.00%

    2024: 2 filers, income 100, tax 9

    Up to and including   Filers   Income      Tax
    0 to 10               50.00%    5.00%    0.00%
    10 or more           100.00%  100.00%  100.00%

    Measure        Estimate  At least  At most
    Gini            0.45001   0.45001  0.45001
    Top 50% share    95.00%    95.00%   95.01%

    Gini by year  Estimate  At least  At most
    2022           0.40000   0.30000  0.45000
    2023           0.45000   0.45000  0.45000
    2024           0.45001   0.45001  0.45001

    2023 can't be ranked against 2022: the ranges overlap.
    2024 is more unequal than 2022 and 2023.

    """

  with_tool(() => {
    expect run_command("- --top 50", input: header + rows) == CommandResult { stdout: expected }
  })
}

test "tax has no shares unless its total is above zero" with scenarios {
  with_tool(() => {
    report = run_command("-", input: "{header}X,0,9,1,5,{each(0, -1)}").stdout
    expect report.contains("100.00%  100.00%  n/a\n")
  })
}

test "refunds that cancel the tax leave it no shares in any row" with scenarios {
  rows = """
    2024,0,20000,530,5200000,-4100000
    2024,20000,,310,21300000,4100000

    """

  expected = """
    2024: 840 filers, income 26,500,000, tax 0

    Up to and including   Filers   Income  Tax
    0 to 20,000           63.10%   19.62%  n/a
    20,000 or more       100.00%  100.00%  n/a

    Measure        Estimate  At least  At most
    Gini             0.6391    0.4347   0.7075
    Top 10% share    54.96%    21.77%   63.33%

    """

  with_tool(() => {
    expect run_command("- --top 10", input: header + rows) == CommandResult { stdout: expected }
  })
}

// The rest generate filers, and compare the report with the plain model in census.tests.

// Each with its label, and its size in thousandths of the filers.
const tops: List<(TopPercent, Text, Int)> = [
  (100, "Top 100% share", 1000),
  (62.5, "Top 62.5% share", 625),
  (10, "Top 10% share", 100),
  (0.1, "Top 0.1% share", 1),
]

// A year has three paragraphs: its heading, its boundaries and its measures.
fn paragraphs_for(published: Published, groups: [Group] = []) -> List<Text> {
  found = Findings(samples.years_of(published), tops.map(top => top.0), groups)
  text(found).split_text("\n\n").map(paragraph => Text(paragraph))
}

// The cells below a table's header.
fn cells_of(table: Str) -> List<List<Text>> {
  table.lines()[1..].map(line => {
    line.split_text("  ").map(cell => Text(cell.trim())).filter(cell => not cell.is_empty())
  })
}

fn share(part: Int, whole: Int) -> Text {
  if whole > 0 { Ratio { part, whole }.percentage(:half_up) } else { "n/a" }
}

fn boundaries_of(year: Census) -> List<List<Text>> {
  all = year.incomes()
  var expected = List<List<Text>>(), filers = 0, tax = 0
  for row in year.occupied() {
    filers += row.incomes.size
    tax += row.tax
    income = all[..filers].sum()
    expected.push([
      row.label(),
      share(filers, all.size),
      share(income, all.sum()),
      share(tax, year.tax()),
    ])
  }

  expected
}

test "each year has its own totals and boundaries" (draws: Draws, seed: u64) {
  published = census.publish(draws, seed)
  paragraphs = paragraphs_for(published)
  expect paragraphs.size == 3 * draws.size + if draws.size > 1 { 2 } else { 0 }

  for at, year in published.years {
    all = year.incomes()
    expect paragraphs[3 * at]
      == "{year.name}: {all.size.with_noun("filer", "filers")}, "
        + "income {money(all.sum())}, tax {money(year.tax())}"

    expect cells_of(paragraphs[3 * at + 1]) == boundaries_of(year)
  }
}

// A row has a title, an estimate and two bounds.
fn is_within(row: [Text], value: Ratio) -> Bool {
  read_figure(row[2]).is_at_most(value) and value.is_at_most(read_figure(row[3]))
}

// `table` has the year's Gini and top shares. Only a comparison can add to the Gini's places.
fn check_measures(table: Str, year: Census, is_compared: Bool) {
  (rows, real, most, least) =
    (cells_of(table), year.incomes(), year.most_equal(), year.least_equal())
  expect rows.map(row => row[0]) == [Text("Gini")] + tops.map(top => top.1)
  expect rows.all(row => is_within(row, read_figure(row[1])))

  places = (rows[0][1].cut('.').1 else "").size
  expect places == 4 or (places > 4 and is_compared)
  expect is_within(rows[0], gini_of(real))
  expect rows[0][2] == gini_of(most).decimal(places, :floor)
  expect rows[0][3] == gini_of(least).decimal(places, :ceiling)
  for i, (_, _, size) in tops {
    expect is_within(rows[i + 1], top_share_of(real, size))
    expect rows[i + 1][2] == top_share_of(most, size).percentage(:floor)
    expect rows[i + 1][3] == top_share_of(least, size).percentage(:ceiling)
  }
}

test "the printed bounds are the extremes rounded outward, around the real figure and the estimate" (
  draws: Draws,
  seed: u64,
) {
  published = census.publish(draws, seed)
  paragraphs = paragraphs_for(published)
  for at, year in published.years {
    check_measures(paragraphs[3 * at + 2], year, is_compared: draws.size > 1)
  }
}

// Splits verdicts into one for each pair of years, such as "Y0 > Y2" or "Y1 ? Y0".
fn pairs_in(sentences: Str) -> List<Text> {
  sentences.lines().flat_map(line => {
    names = line.words().filter(word => word.starts_with("Y")).map(word => Text(word[..2]))
    is_verdict = line.contains(" is more unequal than ") or line.contains(" is larger in ")
    sign = if is_verdict { ">" } else { "?" }
    names[1..].map(other => "{names[0]} {sign} {other}")
  })
}

test "years are ranked just when their printed ranges are apart" (draws: Draws, seed: u64) {
  published = census.publish(draws + [draws[0]], seed)  // The repeat makes a tie.
  (years, paragraphs) = (published.years, paragraphs_for(published))
  ginis = cells_of(paragraphs[3 * years.size])
  expect ginis.map(row => row[0]) == years.map(year => year.name)

  var expected = List<Text>()
  for at, year in years {
    expect ginis[at][1..] == cells_of(paragraphs[3 * at + 2])[0][1..]
    for other_at, other in years {
      looks_above = not read_figure(ginis[at][2]).is_at_most(read_figure(ginis[other_at][3]))
      expect looks_above == year.ranks_above(other)
      if looks_above {
        expected.push("{year.name} > {other.name}")
      } else if other_at < at and not other.ranks_above(year) {
        expected.push("{year.name} ? {other.name}")
      }
    }
  }

  expect pairs_in(paragraphs[3 * years.size + 1]).sorted() == expected.sorted()
}

fn check_shares(table: Str, year: Census, portions: [Portion]) {
  rows = cells_of(table)
  expect rows.map(row => row[0]) == portions.map(portion => group_of(portion).label())
  for i, portion in portions {
    (least, most) = year.extremes_of(incomes => share_of(incomes, portion))
    expect rows[i][2..] == [least.percentage(:floor), most.percentage(:ceiling)]
    expect is_within(rows[i], share_of(year.incomes(), portion))
    expect is_within(rows[i], read_figure(rows[i][1]))
  }
}

test "a group's share has the tightest bounds, around its real one" (
  draw: census.Draw,
  a: Portion,
  b: Portion,
) {
  published = census.publish([draw], 0)
  check_shares(paragraphs_for(published, [a, b].map(group_of))[3], published.years[0], [a, b])
}

fn check_lowest_incomes(table: Str, year: Census, portions: [Portion]) {
  rows = cells_of(table)
  expect rows.map(row => row[0]) == portions.map(portion => group_of(portion).label())
  for i, portion in portions {
    (least, most) = year.extremes_of(incomes => year.lowest_income(incomes, portion))
    expect rows[i][2..] == [least.decimal(2, :floor), most.decimal(2, :ceiling)]
    expect is_within(rows[i], year.lowest_income(year.incomes(), portion))
    expect is_within(rows[i], read_figure(rows[i][1]))
  }
}

test "a group's lowest income has the tightest bounds, around its real one" (
  draw: census.Draw,
  a: Portion,
  b: Portion,
) {
  published = census.publish([draw], 0)
  table = paragraphs_for(published, [a, b].map(group_of))[4]
  check_lowest_incomes(table, published.years[0], [a, b])
}

test "a share is larger just when its exact range is above the other's" (
  draws: Draws,
  seed: u64,
  a: Portion,
  b: Portion,
) {
  published = census.publish(draws + [draws[0]], seed)  // The repeat makes a tie.
  (years, portions) = (published.years, [a, b])
  paragraphs = paragraphs_for(published, portions.map(group_of))
  expect paragraphs.size == 5 * years.size + 6

  for i, portion in portions {
    (table, sentences) =
      (paragraphs[5 * years.size + 2 * i + 2], paragraphs[5 * years.size + 2 * i + 3])
    (label, rows) = (group_of(portion).label(), cells_of(table))
    expect table.starts_with("{label} by year ")
    expect sentences.lines().all(line => line.starts_with("The share of {label} "))
    expect rows.map(row => row[0]) == years.map(year => year.name)

    ranges = years.map(year => year.extremes_of(incomes => share_of(incomes, portion)))
    var expected = List<Text>()
    for at, year in years {
      expect rows[at][1..] == cells_of(paragraphs[5 * at + 3])[i][1..]
      for other_at, other in years {
        is_larger = not ranges[at].0.is_at_most(ranges[other_at].1)
        expect is_larger == not read_figure(rows[at][2]).is_at_most(read_figure(rows[other_at][3]))
        if is_larger {
          expect not share_of(year.incomes(), portion)
            .is_at_most(share_of(other.incomes(), portion))
          expected.push("{year.name} > {other.name}")
        } else if other_at < at and ranges[other_at].0.is_at_most(ranges[at].1) {
          expected.push("{year.name} ? {other.name}")
        }
      }
    }

    expect pairs_in(sentences).sorted() == expected.sorted()
  }
}

test "a population is in the summary, and its non-filers have a row" (drawn: DrawnPopulation) {
  published = drawn.publish()
  (year, paragraphs) = (published.years[0], paragraphs_for(published))
  all = year.incomes()
  expect paragraphs[0]
    == "Y0: {(all.size - drawn.non_filers).with_noun("filer", "filers")} in a population of "
      + "{all.size}, income {money(all.sum())}, tax {money(year.tax())}"
  expect paragraphs[1].words().list()[4..7] == ["People", "Income", "Tax"]
  expect cells_of(paragraphs[1]) == boundaries_of(year)
}

test "every figure has the tightest bounds, around the whole population's real one" (
  drawn: DrawnPopulation,
  portion: Portion,
) {
  published = drawn.publish()
  (year, paragraphs) = (published.years[0], paragraphs_for(published, [group_of(portion)]))
  check_measures(paragraphs[2], year, is_compared: false)
  check_shares(paragraphs[3], year, [portion])
  check_lowest_incomes(paragraphs[4], year, [portion])
}
