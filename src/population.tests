// How a year gets its population, and what the command then shows. report.tests and picture.tests
// also give generated populations to the plain model.
import server/scenarios { CommandResult, read_file, run_command }
import ./census { Draws }
import ./command { eight_filers, example, header, with_tool }
import ./samples { closed, open_bottom, open_top, whole, year_of }

// Adding non-filers to a year.

test "non-filers come after the losses, and before the brackets from 0 up" {
  filed = year_of([
    open_bottom(-10, 1, -20),
    closed(-10, 0, 1, -10),
    closed(0, 0, 3, 0, tax: -8),
    open_top(0, 5, 580, tax: 200),
  ])

  year = add_to(filed, 17)
  expect year.scope == :population(10, 2)
  expect year.boundaries.map(totals => totals.people) == [0, 1, 2, 9, 12, 17]
  expect year.boundaries.map(totals => totals.income) == [0, -20, -30, -30, -30, 550].map(whole)
  expect year.boundaries.map(totals => totals.tax) == [0, 0, 0, 0, -8, 192].map(whole)
}

test "a population is anything from the year's filers to 2^56" {
  year = year_of([closed(0, 10, 3, 20)])
  expect add_to(year, each(0, 2)) fails :below_filers
  expect add_to(year, 3).brackets == year.brackets
  expect add_to(year, 1 << 56).total().people == 1 << 56
}

test "non-filers have no place in a year with a bracket that spans 0" {
  spanning = each(closed(-1, 1, 3, 2), open_bottom(1, 3, 2), open_top(-1, 3, 2))
  year = year_of([spanning])
  expect add_to(year, 4) fails UnusablePopulation.bracket_spans_zero(_)
  expect add_to(year, 3).boundaries == year.boundaries
}

// Runs with populations.

test "with 8 filers in a population of 10, the top 10% is one person" with scenarios {
  expected = """
    2024: 8 filers in a population of 10, income 1,000, tax 150

    Up to and including   People   Income      Tax
    Non-filers            20.00%    0.00%    0.00%
    0 to 100              70.00%   23.00%    6.67%
    100 to 300            90.00%   60.00%   40.00%
    300 or more          100.00%  100.00%  100.00%

    Measure        Estimate  At least  At most
    Gini             0.6103    0.5590   0.6360
    Top 10% share    40.00%    40.00%   40.00%
    Top 50% share    92.30%    86.20%   97.00%

    Share of income  Estimate  At least  At most
    0% to 20%           0.00%     0.00%    0.00%
    20% to 50%          7.70%     3.00%   13.80%

    Lowest income  Estimate  At least  At most
    0% to 20%          0.00      0.00     0.00
    20% to 50%         8.52      0.00    46.00

    """

  command = "- --population 2024=10 --top 10 --top 50 --group 0-20 --group 20-50"
  with_tool(() => {
    expect run_command(command, input: eight_filers) == CommandResult { stdout: expected }
  })
}

test "non-filers come after the losses, and a group may have some of each" with scenarios {
  rows = """
    2024,,0,50,-900000,0
    2024,0,20000,500,5100000,400000
    2024,20000,,300,21000000,4000000

    """

  expected = """
    2024: 850 filers in a population of 1,000, income 25,200,000, tax 4,400,000

    Up to and including   People   Income      Tax
    0 or less              5.00%   -3.57%    0.00%
    Non-filers            20.00%   -3.57%    0.00%
    0 to 20,000           70.00%   16.67%    9.09%
    20,000 or more       100.00%  100.00%  100.00%

    Measure        Estimate  At least  At most
    Gini             0.7694    0.5970   0.8264
    Top 10% share    60.88%    27.77%   67.47%

    Share of income  Estimate  At least  At most
    0% to 10%          -3.57%    -3.58%   -3.57%
    20% to 50%          7.42%     4.36%   12.15%

    Lowest income    Estimate     At least     At most
    0% to 10%      -88,416.41  -900,000.00  -18,000.00
    20% to 50%          20.82         0.00   10,200.00

    """

  command = "- --population 2024=1000 --top 10 --group 0-10 --group 20-50"
  with_tool(() => {
    expect run_command(command, input: header + rows) == CommandResult { stdout: expected }
  })
}

test "a population for a year that's left out is ignored" with scenarios {
  expected = """
    2024: 1,350,385 filers in a population of 1,600,000, income 83,691,297,411, tax 18,154,356,629

    Up to and including    People   Income      Tax
    Non-filers             15.60%    0.00%    0.00%
    0 to 15,000            28.66%    2.55%    0.28%
    15,000 to 40,000       60.93%   18.81%    6.34%
    40,000 to 80,000       82.88%   42.47%   22.72%
    80,000 to 200,000      96.42%   73.27%   55.82%
    200,000 to 1,000,000   99.87%   95.37%   90.80%
    1,000,000 or more     100.00%  100.00%  100.00%

    Measure         Estimate  At least  At most
    Gini              0.5985    0.5757   0.6100
    Top 10% share     44.57%    41.32%   46.65%
    Top 1% share      13.86%    10.20%   16.85%
    Top 0.1% share     4.07%     3.62%    4.10%

    Share of income  Estimate  At least  At most
    50% to 100%        88.49%    86.69%   89.55%

    Lowest income   Estimate   At least    At most
    50% to 100%    29,832.87  19,373.99  40,000.00

    """

  command = "- --year 2024 --population 2024=1600000 --population 2014=5 --group 50-100"
  with_tool(() => {
    expect run_command(command, input: example) == CommandResult { stdout: expected }
  })
}

test "a population that equals the filers adds no row, and can turn a verdict round"
    with scenarios {
  expected = """
    2019: 1,296,660 filers in a population of 1,700,000, income 56,117,959,327, tax 9,186,382,976

    Up to and including    People   Income      Tax
    Non-filers             23.73%    0.00%    0.00%
    0 to 15,000            37.40%    4.35%    0.66%
    15,000 to 40,000       72.42%   31.97%   14.20%
    40,000 to 80,000       91.26%   63.58%   42.84%
    80,000 to 200,000      98.98%   90.27%   79.92%
    200,000 to 1,000,000   99.99%   99.45%   98.57%
    1,000,000 or more     100.00%  100.00%  100.00%

    Measure       Estimate  At least  At most
    Gini            0.5751    0.5487   0.5883
    Top 1% share     9.62%     9.56%    9.62%

    2024: 1,350,385 filers in a population of 1,350,385, income 83,691,297,411, tax 18,154,356,629

    Up to and including    People   Income      Tax
    0 to 15,000            15.47%    2.55%    0.28%
    15,000 to 40,000       53.71%   18.81%    6.34%
    40,000 to 80,000       79.72%   42.47%   22.72%
    80,000 to 200,000      95.75%   73.27%   55.82%
    200,000 to 1,000,000   99.85%   95.37%   90.80%
    1,000,000 or more     100.00%  100.00%  100.00%

    Measure       Estimate  At least  At most
    Gini            0.5243    0.4973   0.5378
    Top 1% share    12.89%     9.20%   16.25%

    Gini by year  Estimate  At least  At most
    2019            0.5751    0.5487   0.5883
    2024            0.5243    0.4973   0.5378

    2019 is more unequal than 2024.

    """

  command = "- --year 2019 --year 2024 --population 2019=1700000 --population 2024=1350385 --top 1"
  with_tool(() => {
    expect run_command(command, input: example) == CommandResult { stdout: expected }
  })
}

// The same people in both years, but 150 more of those with no income filed in 2024.
const more_filed = """
  year,lower,upper,filers,income,tax
  2023,0,10,400,2130,0
  2023,10,30,350,6570,410
  2023,30,60,200,8310,1270
  2023,60,,50,4990,1320
  2024,0,0,150,0,0
  2024,0,10,400,2130,0
  2024,10,30,350,6570,410
  2024,30,60,200,8310,1270
  2024,60,,50,4990,1320

  """

test "years that differ only in who filed have the same figures" with scenarios {
  expected = """
    2023: 1,000 filers in a population of 1,230, income 22,000, tax 3,000

    Up to and including   People   Income      Tax
    Non-filers            18.70%    0.00%    0.00%
    0 to 10               51.22%    9.68%    0.00%
    10 to 30              79.67%   39.55%   13.67%
    30 to 60              95.93%   77.32%   56.00%
    60 or more           100.00%  100.00%  100.00%

    Measure        Estimate  At least  At most
    Gini             0.6003    0.5663   0.6175
    Top 10% share    39.69%    36.46%   42.60%

    Share of income  Estimate  At least  At most
    0% to 50%           9.01%     9.00%    9.32%

    Lowest income  Estimate  At least  At most
    0% to 50%          0.00      0.00     0.00

    2024: 1,150 filers in a population of 1,230, income 22,000, tax 3,000

    Up to and including   People   Income      Tax
    Non-filers             6.50%    0.00%    0.00%
    0 to 0                18.70%    0.00%    0.00%
    0 to 10               51.22%    9.68%    0.00%
    10 to 30              79.67%   39.55%   13.67%
    30 to 60              95.93%   77.32%   56.00%
    60 or more           100.00%  100.00%  100.00%

    Measure        Estimate  At least  At most
    Gini             0.6003    0.5663   0.6175
    Top 10% share    39.69%    36.46%   42.60%

    Share of income  Estimate  At least  At most
    0% to 50%           9.01%     9.00%    9.32%

    Lowest income  Estimate  At least  At most
    0% to 50%          0.00      0.00     0.00

    Gini by year  Estimate  At least  At most
    2023            0.6003    0.5663   0.6175
    2024            0.6003    0.5663   0.6175

    2024 can't be ranked against 2023: the ranges overlap.

    0% to 50% by year  Estimate  At least  At most
    2023                  9.01%     9.00%    9.32%
    2024                  9.01%     9.00%    9.32%

    The share of 0% to 50% in 2024 can't be ranked against 2023: the ranges overlap.

    """

  command = "- --population 2024=1230 --population 2023=1230 --top 10 --group 0-50"
  with_tool(() => {
    expect run_command(command, input: more_filed) == CommandResult { stdout: expected }
  })
}

test "a year ends at the last =, and non-filers don't end a warning" with scenarios {
  rows = "rate=20%,10000,30000,610,11300000,700000\nrate=20%,30000,,190,10900000,2100000\n"
  expected = """
    rate=20%: 800 filers in a population of 1,000, income 22,200,000, tax 2,800,000

    Up to and including   People   Income      Tax
    Non-filers            20.00%    0.00%    0.00%
    10,000 to 30,000      81.00%   50.90%   25.00%
    30,000 or more       100.00%  100.00%  100.00%

    Measure        Estimate  At least  At most
    Gini             0.4865    0.4027   0.5291
    Top 10% share    35.10%    25.84%   36.94%

    """

  command = "- --population rate=20%=1000 --top 10"
  with_tool(() => {
    expect run_command(command, input: header + rows) == CommandResult {
      stdout: expected,
      stderr: "lorenz: warning: year rate=20%: no row covers incomes below 10,000\n",
    }
  })
}

test "populations that equal the filers change only the words" (draws: Draws, seed: u64)
    with scenarios {
  published = census.publish(draws, seed)
  options = published.years.map(year => "--population {year.name}={year.incomes().size}").join(" ")
  with_tool(() => {
    before = run_command("- --deciles --svg out.svg", input: published.csv)
    drawn = read_file("out.svg")
    after = run_command("- --deciles --svg out.svg {options}", input: published.csv)
    expect CommandResult { ..after, stdout: as_filers(after.stdout) } == before
    expect read_file("out.svg").map(svg => as_filers(svg)) == drawn
  })
}

// Takes the population's words out of a report or a picture.
fn as_filers(output: Str) -> Text {
  pieces = output.split_text(" in a population of ").list()
  rest = pieces[1..].map(piece => piece.cut_text(", ").1 else panic("the income comes next"))
  ([pieces[0]] + rest).join(", ").replace("People", "Filers").replace("of people", "of filers")
}

// Populations that are refused.

test "a population that isn't YEAR=N is a mistake on the command line" with scenarios {
  message = "--population must be YEAR=N, where N is a whole number up to 2^56"
  number = each("", "-4", "+4", "4.0", "4e1", "4,000", "x", "72057594037927937", "9".repeat(30))
  with_tool(() => {
    for value in ["A={number}", "B={number}", "A", "4", "=4"] {
      expect run_command("in.csv --year A --population A=4 --population {value}")
        == CommandResult { exit_code: 2, stderr: "lorenz: {message} (see --help)\n" }
    }
  })
}

test "populations that can't be used give no report, picture or warning" with scenarios {
  missing = "needs a --population too, or has to be left out by --year"
  (options, message) = each(
    ("-y A --population A=3", "year A: a population of 3 is below its 4 filers"),
    ("-y D --population D=0", "year D: a population of 0 is below its 3,000 filers"),
    ("-y A -y D --population D=3000", "year A {missing}"),
    ("-y D --population A=4", "year D {missing}"),
    ("-y A --population A=4 --population Z=4", "the table has no year Z"),
    ("-y A --population a=4", "the table has no year a"),
    ("-y A --population A=4 --population A=4", "year A has more than one --population"),
    ("-y A --population A=4 --population A\u{200b}=5", "year A has more than one --population"),
    (
      "-y A --population A=4 --population B=2 --population B=3",
      "year B has more than one --population",
    ),
  )

  with_tool(() => {
    expect run_command("in.csv {options} --svg out.svg")
      == CommandResult { exit_code: 2, stderr: "lorenz: {message}\n" }
    expect read_file("out.svg") is none
  })
}

test "a population that's too small, missing or for no year is a mistake" with scenarios {
  (table, options, year) = each(
    (Text(eight_filers), "--population 2024=7", "2024"),
    (Text(more_filed), "--population 2024=1230", "2023"),
    (Text(eight_filers), "--population 2024=10 --population 1999=10", "1999"),
  )

  with_tool(() => {
    ran = run_command("- {options}", input: table)
    expect ran.exit_code == 2 and ran.stdout == "" and ran.stderr.contains("year {year}")
  })
}

test "non-filers are refused just where some filers are in a bracket that spans 0" with scenarios {
  rows = "2024,,5000,3,6000,0\n2024,5000,,1,9000,900\nE,-5,5,0,0,0\nE,5,,1,9,0\n"
  with_tool(() => {
    expect run_command("- -y 2024 --population 2024=5", input: header + rows) == CommandResult {
      exit_code: 2,
      stderr: "lorenz: year 2024: the bracket 5,000 or less spans 0, so the non-filers have no known "
        + "place among its filers (split it at 0, or start it at 0 if it has no losses)\n",
    }

    for options in ["--population 2024=4", "-y E --population 2024=5"] {
      expect run_command("- --population E=2 {options}", input: header + rows).exit_code == 0
    }
  })
}

test "a bracket of 1 or less spans 0, even if its total is a loss" with scenarios {
  rows = """
    2024,,1,50,-900000,0
    2024,1,20000,500,5000000,400000
    2024,20000,,300,21000000,4000000

    """

  with_tool(() => {
    expect run_command("- --population 2024=1000", input: header + rows) == CommandResult {
      exit_code: 2,
      stderr: "lorenz: year 2024: the bracket 1 or less spans 0, so the non-filers have no known "
        + "place among its filers (split it at 0, or start it at 0 if it has no losses)\n",
    }
  })
}
