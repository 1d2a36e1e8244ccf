// How groups are read, and what the command shows for them. report.tests and picture.tests also
// give generated groups to the plain model.
import server/scenarios { CommandResult, run_command }
import ./command { example, header, with_tool }

fn label_of(text: Str) -> Text? { Group.read(text)?.label() }

expect label_of("50-90") == "50% to 90%"
expect label_of("0-100") == "0% to 100%"
expect label_of("12.50-99.999999") == "12.5% to 99.999999%"

test "anything but two rising percentages is refused" {
  expect Group.read(each("", "-", "50", "50-", "-50", "a-b", "1-2-3", "1%-2%", "1 - 2")) is none
  expect Group.read(each("50-50", "60-50", "-1-5", "0--5", "90-100.5", "0-0.0000001")) is none
}

test "deciles come first, and a repeated group stays at its first place" {
  given = ["25-75", "10.0-20", "0-50", "25-75.0"].filter_map(text => Group.read(text))
  expect chosen(false, given).map(group => group.text()).join(" ") == "25-75 10-20 0-50"
  expect chosen(true, given).map(group => group.text()).join(" ")
    == "0-10 10-20 20-30 30-40 40-50 50-60 60-70 70-80 80-90 90-100 25-75 0-50"
}

expect Group { from: 50, to: 100 }.among(10) == Band { start: 5, end: 10, before: 0, after: 0 }

expect Group { from: 25, to: 72 }.among(10)
  == Band { start: 2, end: 8, before: 50_000_000, after: 80_000_000 }

test "a group that isn't two rising percentages is a mistake on the command line" with scenarios {
  message = "--group must be FROM-TO, where 0 <= FROM < TO <= 100 and each has up to 6 decimals"
  with_tool(() => {
    expect run_command("in.csv --group {each("50-50", "90-100.5", "-5-10", "50")}")
      == CommandResult { exit_code: 2, stderr: "lorenz: {message} (see --help)\n" }
  })
}

test "groups in the one year that's chosen" with scenarios {
  expected = """
    2024: 1,350,385 filers, income 83,691,297,411, tax 18,154,356,629

    Up to and including    Filers   Income      Tax
    0 to 15,000            15.47%    2.55%    0.28%
    15,000 to 40,000       53.71%   18.81%    6.34%
    40,000 to 80,000       79.72%   42.47%   22.72%
    80,000 to 200,000      95.75%   73.27%   55.82%
    200,000 to 1,000,000   99.85%   95.37%   90.80%
    1,000,000 or more     100.00%  100.00%  100.00%

    Measure         Estimate  At least  At most
    Gini              0.5243    0.4973   0.5378
    Top 10% share     41.18%    37.77%   44.26%
    Top 1% share      12.89%     9.20%   16.25%
    Top 0.1% share     3.72%     3.05%    3.81%

    Share of income  Estimate  At least  At most
    0% to 50%          16.50%    16.41%   17.24%
    50% to 90%         42.32%    38.50%   45.81%
    30% to 40%          4.16%     3.02%    5.38%
    99.9% to 100%       3.72%     3.05%    3.81%

    Lowest income      Estimate      At least       At most
    0% to 50%              0.08          0.00     10,207.89
    50% to 90%        37,090.17     24,895.06     40,000.00
    30% to 40%        22,910.42     15,000.00     33,320.46
    99.9% to 100%  1,216,317.78  1,000,000.00  2,355,311.06

    """

  command = "- --year 2024 --group 0-50 --group 50-90 --group 30-40 --group 99.9-100"
  with_tool(() => {
    expect run_command(command, input: example) == CommandResult { stdout: expected }
  })
}

test "deciles come first, and a repeated group is shown once" with scenarios {
  rows = "2024,0,100,10,500,50\n2024,100,,0,0,0\n"
  expected = """
    2024: 10 filers, income 500, tax 50

    Up to and including   Filers   Income      Tax
    0 to 100             100.00%  100.00%  100.00%

    Measure        Estimate  At least  At most
    Gini             0.3333    0.0000   0.5000
    Top 10% share    19.00%    10.00%   20.00%

    Share of income  Estimate  At least  At most
    0% to 10%           1.00%     0.00%   10.00%
    10% to 20%          3.00%     0.00%   11.12%
    20% to 30%          5.00%     0.00%   12.50%
    30% to 40%          7.00%     0.00%   14.29%
    40% to 50%          9.00%     0.00%   16.67%
    50% to 60%         11.00%     3.33%   20.00%
    60% to 70%         13.00%     5.71%   20.00%
    70% to 80%         15.00%     7.50%   20.00%
    80% to 90%         17.00%     8.88%   20.00%
    90% to 100%        19.00%    10.00%   20.00%
    25% to 75%         50.00%    35.71%   64.29%

    Lowest income  Estimate  At least  At most
    0% to 10%          5.00      0.00    50.00
    10% to 20%        15.00      0.00    55.56
    20% to 30%        25.00      0.00    62.50
    30% to 40%        35.00      0.00    71.43
    40% to 50%        45.00      0.00    83.34
    50% to 60%        55.00     16.66   100.00
    60% to 70%        65.00     28.57   100.00
    70% to 80%        75.00     37.50   100.00
    80% to 90%        85.00     44.44   100.00
    90% to 100%       95.00     50.00   100.00
    25% to 75%        25.00      0.00    62.50

    """

  command = "- --top 10 --group 25-75 --deciles --group 10.0-20"
  with_tool(() => {
    expect run_command(command, input: header + rows) == CommandResult { stdout: expected }
  })
}

test "groups with losses, and cuts through filers" with scenarios {
  rows = "2024,,0,2,-3000,0\n2024,0,20000,5,40000,2000\n2024,20000,,3,150000,40000\n"
  expected = """
    2024: 10 filers, income 187,000, tax 42,000

    Up to and including   Filers   Income      Tax
    0 or less             20.00%   -1.60%    0.00%
    0 to 20,000           70.00%   19.79%    4.76%
    20,000 or more       100.00%  100.00%  100.00%

    Measure        Estimate  At least  At most
    Gini             0.6653    0.5529   0.7150
    Top 25% share    74.21%    66.84%   74.87%

    Share of income  Estimate  At least  At most
    0% to 10%          -1.36%    -1.61%   -0.80%
    12.5% to 60%       12.11%    10.09%   17.12%
    75% to 100%        74.21%    66.84%   74.87%
    95% to 100%        25.84%    13.36%   29.42%

    Lowest income   Estimate   At least     At most
    0% to 10%      -2,539.72  -3,000.00   -1,500.00
    12.5% to 60%     -460.28  -1,500.00        0.00
    75% to 100%    22,457.55  20,000.00   50,000.00
    95% to 100%    96,659.10  50,000.00  110,000.00

    """

  command = "- --top 25 --group 0-10 --group 12.5-60 --group 75-100 --group 95-100"
  with_tool(() => {
    expect run_command(command, input: header + rows) == CommandResult { stdout: expected }
  })
}

test "groups that end on a boundary, in a year with a warning" with scenarios {
  rows = "2024,0,1000,3,1000,0\n2024,5000,,3,30000,6000\n"
  expected = """
    2024: 6 filers, income 31,000, tax 6,000

    Up to and including   Filers   Income      Tax
    0 to 1,000            50.00%    3.23%    0.00%
    5,000 or more        100.00%  100.00%  100.00%

    Measure        Estimate  At least  At most
    Gini             0.5824    0.4677   0.6398
    Top 50% share    96.77%    96.77%   96.78%

    Share of income  Estimate  At least  At most
    0% to 50%           3.23%     3.22%    3.23%
    50% to 100%        96.77%    96.77%   96.78%
    0% to 100%        100.00%   100.00%  100.00%

    Lowest income  Estimate  At least    At most
    0% to 50%         83.33      0.00     333.34
    50% to 100%    5,505.10  5,000.00  10,000.00
    0% to 100%        83.33      0.00     333.34

    """

  command = "- --top 50 --group 0-50 --group 50-100 --group 0-100"
  with_tool(() => {
    expect run_command(command, input: header + rows) == CommandResult {
      stdout: expected,
      stderr: "lorenz: warning: year 2024: no row covers incomes between 1,000 and 5,000\n",
    }
  })
}

test "each group's comparison follows the Gini's" with scenarios {
  expected = """
    2014: 1,213,867 filers, income 45,330,204,370, tax 6,710,042,631

    Up to and including    Filers   Income      Tax
    0 to 15,000            22.42%    6.21%    1.01%
    15,000 to 40,000       70.13%   38.90%   18.55%
    40,000 to 80,000       91.73%   70.66%   50.18%
    80,000 to 200,000      99.16%   93.10%   84.40%
    200,000 to 1,000,000   99.99%   99.71%   99.15%
    1,000,000 or more     100.00%  100.00%  100.00%

    Measure       Estimate  At least  At most
    Gini            0.4343    0.3963   0.4533
    Top 1% share     7.73%     7.37%    7.75%

    Share of income  Estimate  At least  At most
    0% to 50%          21.21%    17.34%   25.11%
    50% to 90%         45.88%    41.85%   50.78%

    Lowest income   Estimate   At least    At most
    0% to 50%           0.06       0.00  10,336.08
    50% to 90%     25,655.47  15,078.58  40,000.00

    2019: 1,296,660 filers, income 56,117,959,327, tax 9,186,382,976

    Up to and including    Filers   Income      Tax
    0 to 15,000            17.92%    4.35%    0.66%
    15,000 to 40,000       63.85%   31.97%   14.20%
    40,000 to 80,000       88.54%   63.58%   42.84%
    80,000 to 200,000      98.66%   90.27%   79.92%
    200,000 to 1,000,000   99.98%   99.45%   98.57%
    1,000,000 or more     100.00%  100.00%  100.00%

    Measure       Estimate  At least  At most
    Gini            0.4429    0.4083   0.4602
    Top 1% share     8.07%     7.39%    8.19%

    Share of income  Estimate  At least  At most
    0% to 50%          20.70%    19.17%   23.65%
    50% to 90%         45.68%    42.62%   48.25%

    Lowest income   Estimate   At least    At most
    0% to 50%           0.08       0.00  10,515.05
    50% to 90%     30,445.82  19,993.02  40,000.00

    2024: 1,350,385 filers, income 83,691,297,411, tax 18,154,356,629

    Up to and including    Filers   Income      Tax
    0 to 15,000            15.47%    2.55%    0.28%
    15,000 to 40,000       53.71%   18.81%    6.34%
    40,000 to 80,000       79.72%   42.47%   22.72%
    80,000 to 200,000      95.75%   73.27%   55.82%
    200,000 to 1,000,000   99.85%   95.37%   90.80%
    1,000,000 or more     100.00%  100.00%  100.00%

    Measure       Estimate  At least  At most
    Gini            0.5243    0.4973   0.5378
    Top 1% share    12.89%     9.20%   16.25%

    Share of income  Estimate  At least  At most
    0% to 50%          16.50%    16.41%   17.24%
    50% to 90%         42.32%    38.50%   45.81%

    Lowest income   Estimate   At least    At most
    0% to 50%           0.08       0.00  10,207.89
    50% to 90%     37,090.17  24,895.06  40,000.00

    Gini by year  Estimate  At least  At most
    2014            0.4343    0.3963   0.4533
    2019            0.4429    0.4083   0.4602
    2024            0.5243    0.4973   0.5378

    2019 can't be ranked against 2014: the ranges overlap.
    2024 is more unequal than 2014 and 2019.

    0% to 50% by year  Estimate  At least  At most
    2014                 21.21%    17.34%   25.11%
    2019                 20.70%    19.17%   23.65%
    2024                 16.50%    16.41%   17.24%

    The share of 0% to 50% is larger in 2014 than in 2024.
    The share of 0% to 50% is larger in 2019 than in 2024.
    The share of 0% to 50% in 2019 can't be ranked against 2014: the ranges overlap.

    50% to 90% by year  Estimate  At least  At most
    2014                  45.88%    41.85%   50.78%
    2019                  45.68%    42.62%   48.25%
    2024                  42.32%    38.50%   45.81%

    The share of 50% to 90% in 2019 can't be ranked against 2014: the ranges overlap.
    The share of 50% to 90% in 2024 can't be ranked against 2014 or 2019: the ranges overlap.

    """

  command = "- --top 1 --group 0-50 --group 50-90"
  with_tool(() => {
    expect run_command(command, input: example) == CommandResult { stdout: expected }
  })
}

test "a group's shares have the places that show the gap behind its verdicts" with scenarios {
  rows = """
    2022,0,30000,2,20000,0
    2022,30000,,2,80000,9000
    2023,0,30000,2,20003,0
    2023,30000,,2,79997,9000
    2024,0,30000,2,40000,0
    2024,30000,,2,160000,9000

    """

  expected = """
    2022: 4 filers, income 100,000, tax 9,000

    Up to and including   Filers   Income      Tax
    0 to 30,000           50.00%   20.00%    0.00%
    30,000 or more       100.00%  100.00%  100.00%

    Measure        Estimate  At least  At most
    Gini             0.3619    0.3000   0.4000
    Top 50% share    80.00%    80.00%   80.00%

    Share of income  Estimate  At least  At most
    0% to 50%         20.000%   20.000%  20.000%
    25% to 75%         48.68%    40.00%   60.00%

    Lowest income   Estimate   At least    At most
    0% to 50%       3,750.00       0.00  10,000.00
    25% to 75%     16,250.00  10,000.00  20,000.00

    2023: 4 filers, income 100,000, tax 9,000

    Up to and including   Filers   Income      Tax
    0 to 30,000           50.00%   20.00%    0.00%
    30,000 or more       100.00%  100.00%  100.00%

    Measure        Estimate  At least  At most
    Gini             0.3619    0.2999   0.4000
    Top 50% share    80.00%    79.99%   80.00%

    Share of income  Estimate  At least  At most
    0% to 50%         20.003%   20.003%  20.003%
    25% to 75%         48.68%    40.00%   60.01%

    Lowest income   Estimate   At least    At most
    0% to 50%       3,750.84       0.00  10,001.50
    25% to 75%     16,252.16  10,001.50  20,003.00

    2024: 4 filers, income 200,000, tax 9,000

    Up to and including   Filers   Income      Tax
    0 to 30,000           50.00%   20.00%    0.00%
    30,000 or more       100.00%  100.00%  100.00%

    Measure        Estimate  At least  At most
    Gini             0.4076    0.3000   0.4500
    Top 50% share    80.00%    80.00%   80.00%

    Share of income  Estimate  At least  At most
    0% to 50%         20.000%   20.000%  20.000%
    25% to 75%         31.44%    25.00%   55.00%

    Lowest income   Estimate   At least    At most
    0% to 50%      13,750.00  10,000.00  20,000.00
    25% to 75%     26,250.00  20,000.00  30,000.00

    Gini by year  Estimate  At least  At most
    2022            0.3619    0.3000   0.4000
    2023            0.3619    0.2999   0.4000
    2024            0.4076    0.3000   0.4500

    2023 can't be ranked against 2022: the ranges overlap.
    2024 can't be ranked against 2022 or 2023: the ranges overlap.

    0% to 50% by year  Estimate  At least  At most
    2022                20.000%   20.000%  20.000%
    2023                20.003%   20.003%  20.003%
    2024                20.000%   20.000%  20.000%

    The share of 0% to 50% is larger in 2023 than in 2022 and 2024.
    The share of 0% to 50% in 2024 can't be ranked against 2022: the ranges overlap.

    25% to 75% by year  Estimate  At least  At most
    2022                  48.68%    40.00%   60.00%
    2023                  48.68%    40.00%   60.01%
    2024                  31.44%    25.00%   55.00%

    The share of 25% to 75% in 2023 can't be ranked against 2022: the ranges overlap.
    The share of 25% to 75% in 2024 can't be ranked against 2022 or 2023: the ranges overlap.

    """

  command = "- --top 50 --group 0-50 --group 25-75"
  with_tool(() => {
    expect run_command(command, input: header + rows) == CommandResult { stdout: expected }
  })
}

test "--year narrows the groups in the picture, and their places" with scenarios {
  rows = "X,0,1,1,1,0\nX,1,,1,2,0\nY,0,1,1,1,0\nY,1,,1,2.0001,0\n"
  with_tool(() => {
    both = run_command("- --group 0-50 --svg -", input: header + rows).stdout
    expect both.contains(">33.3333%<") and both.contains(">0% to 50% by year<")
    one = run_command("- --group 0-50 --year X --svg -", input: header + rows).stdout
    expect one.contains(">33.33%<") and not one.contains("33.333") and not one.contains("by year")
  })
}
