// These tests run the command, and read its warnings.
import server/scenarios { CommandResult, read_file, run_command }
import ./census { Draws }
import ./command { example, header, with_tool }

// Incomes that no row covers.

test "the example is warned about when it loses its last two rows" with scenarios {
  expected = """
    2024: 1,293,025 filers, income 61,323,366,445, tax 10,133,119,319

    Up to and including   Filers   Income      Tax
    0 to 15,000           16.16%    3.48%    0.50%
    15,000 to 40,000      56.09%   25.67%   11.37%
    40,000 to 80,000      83.25%   57.96%   40.70%
    80,000 to 200,000    100.00%  100.00%  100.00%

    Measure         Estimate  At least  At most
    Gini              0.4218    0.3862   0.4396
    Top 10% share     29.00%    25.10%   30.67%
    Top 1% share       4.06%     2.51%    4.22%
    Top 0.1% share     0.42%     0.25%    0.43%

    """

  lines = example.lines()
  shortened = lines[..lines.size - 2].join("\n") + "\n"
  with_tool(() => {
    expect run_command("- --year 2024", input: shortened) == CommandResult {
      stdout: expected,
      stderr: "lorenz: warning: year 2024: no row covers incomes above 200,000\n",
    }
  })
}

test "whichever row the example loses, the warning gives that row's limits" with scenarios {
  with_tool(() => {
    expect run_command("-", input: example).stderr == ""
    for lost in example.lines()[1..] {
      [year, lower, upper, ..] = lost.split(',').list() else panic("a row has six cells")
      stretch = match (lower.to_int(), upper.to_int()) {
        (some(0), some(end)) => "below {end.with_commas()}"
        (some(start), some(end)) => "between {start.with_commas()} and {end.with_commas()}"
        (some(start), none) => "above {start.with_commas()}"
        (none, _) => panic("the example has no open bottom bracket")
      }

      expect run_command("-", input: example.replace("{lost}\n", "")).stderr
        == "lorenz: warning: year {year}: no row covers incomes {stretch}\n"
    }
  })
}

test "a gap between two rows is warned about, whatever their order" with scenarios {
  rows = "2024,20000,,1,30000,6000\n2024,0,10000,1,5000,0\n"
  expected = """
    2024: 2 filers, income 35,000, tax 6,000

    Up to and including   Filers   Income      Tax
    0 to 10,000           50.00%   14.29%    0.00%
    20,000 or more       100.00%  100.00%  100.00%

    Measure        Estimate  At least  At most
    Gini             0.3571    0.3571   0.3572
    Top 50% share    85.71%    85.71%   85.72%

    """

  with_tool(() => {
    expect run_command("- --top 50", input: header + rows) == CommandResult {
      stdout: expected,
      stderr: "lorenz: warning: year 2024: no row covers incomes between 10,000 and 20,000\n",
    }
  })
}

test "a first row that starts above 1 is warned about" with scenarios {
  rows = "2023/24,12570,50000,1,20000,1500\n2023/24,50000,,1,80000,18500\n"
  expected = """
    2023/24: 2 filers, income 100,000, tax 20,000

    Up to and including   Filers   Income      Tax
    12,570 to 50,000      50.00%   20.00%    7.50%
    50,000 or more       100.00%  100.00%  100.00%

    Measure        Estimate  At least  At most
    Gini             0.3000    0.3000   0.3000
    Top 50% share    80.00%    80.00%   80.00%

    """

  with_tool(() => {
    expect run_command("- --top 50", input: header + rows) == CommandResult {
      stdout: expected,
      stderr: "lorenz: warning: year 2023/24: no row covers incomes below 12,570\n",
    }
  })
}

test "a first row may start at 1, and the next 1 above its end" with scenarios {
  rows = "2024,1,9999,1,5000,0\n2024,10000,,1,15000,1000\n"
  expected = """
    2024: 2 filers, income 20,000, tax 1,000

    Up to and including   Filers   Income      Tax
    1 to 9,999            50.00%   25.00%    0.00%
    10,000 or more       100.00%  100.00%  100.00%

    Measure        Estimate  At least  At most
    Gini             0.2500    0.2500   0.2500
    Top 50% share    75.00%    75.00%   75.00%

    """

  with_tool(() => {
    expect run_command("- --top 50", input: header + rows) == CommandResult { stdout: expected }
  })
}

test "a gap of just over 1 is warned about among losses too" with scenarios {
  rows = "2024,,-1.01,1,-10,0\n2024,0,,1,110,10\n"
  expected = """
    2024: 2 filers, income 100, tax 10

    Up to and including   Filers   Income      Tax
    -1.01 or less         50.00%  -10.00%    0.00%
    0 or more            100.00%  100.00%  100.00%

    Measure        Estimate  At least  At most
    Gini             0.6000    0.6000   0.6000
    Top 50% share   110.00%   110.00%  110.00%

    """

  with_tool(() => {
    expect run_command("- --top 50", input: header + rows) == CommandResult {
      stdout: expected,
      stderr: "lorenz: warning: year 2024: no row covers incomes between -1.01 and 0\n",
    }
  })
}

test "a millionth over 1 is enough for a warning" with scenarios {
  rows = "y,1.000001,1999.50,1,5,0\ny,2000.500001,3000,1,3000,0\ny,3001,,0,0,0\n"
  with_tool(() => {
    expect run_command("-", input: header + rows).stderr.lines() == [
      "lorenz: warning: year y: no row covers incomes below 1.000001",
      "lorenz: warning: year y: no row covers incomes between 1,999.5 and 2,000.500001",
    ]
  })
}

test "rows with no filers cover their limits" with scenarios {
  rows = "2024,0,100,0,0,0\n2024,100,200,1,150,10\n2024,200,300,0,0,0\n2024,300,400,1,350,40\n2024,400,,0,0,0\n"
  expected = """
    2024: 2 filers, income 500, tax 50

    Up to and including   Filers   Income      Tax
    100 to 200            50.00%   30.00%   20.00%
    300 to 400           100.00%  100.00%  100.00%

    Measure        Estimate  At least  At most
    Gini             0.2000    0.2000   0.2000
    Top 50% share    70.00%    70.00%   70.00%

    """

  with_tool(() => {
    expect run_command("- --top 50", input: header + rows) == CommandResult { stdout: expected }
  })
}

test "a year that isn't shown isn't warned about, but an empty last row is" with scenarios {
  rows = "2023,50,100,2,150,10\n2024,0,100,2,100,10\n2024,100,500,0,0,0\n"
  expected = """
    2024: 2 filers, income 100, tax 10

    Up to and including   Filers   Income      Tax
    0 to 100             100.00%  100.00%  100.00%

    Measure        Estimate  At least  At most
    Gini             0.3333    0.0000   0.5000
    Top 50% share    75.00%    50.00%  100.00%

    """

  with_tool(() => {
    expect run_command("- --top 50 --year 2024", input: header + rows) == CommandResult {
      stdout: expected,
      stderr: "lorenz: warning: year 2024: no row covers incomes above 500\n",
    }
  })
}

test "an empty row ends a warning, and changes neither report nor picture" with scenarios {
  command = each("-", "- --svg -", "- --svg out.svg")
  table = header + "y,0,10,2,10,1\n"
  with_tool(() => {
    warned = run_command(command, input: table)
    saved = read_file("out.svg")
    expect warned.exit_code == 0
    expect warned.stderr == "lorenz: warning: year y: no row covers incomes above 10\n"

    expect run_command(command, input: table + "y,10,,0,0,0\n")
      == CommandResult { stdout: warned.stdout }
    expect read_file("out.svg") == saved
  })
}

// Brackets with more tax than income.

test "an extra 0 in one of the example's taxes is warned about" with scenarios {
  expected = """
    2024: 1,350,385 filers, income 83,691,297,411, tax 75,321,806,468

    Up to and including    Filers   Income      Tax
    0 to 15,000            15.47%    2.55%    0.07%
    15,000 to 40,000       53.71%   18.81%    1.53%
    40,000 to 80,000       79.72%   42.47%    5.48%
    80,000 to 200,000      95.75%   73.27%   13.45%
    200,000 to 1,000,000   99.85%   95.37%   97.78%
    1,000,000 or more     100.00%  100.00%  100.00%

    Measure         Estimate  At least  At most
    Gini              0.5243    0.4973   0.5378
    Top 10% share     41.18%    37.77%   44.26%
    Top 1% share      12.89%     9.20%   16.25%
    Top 0.1% share     3.72%     3.05%    3.81%

    """

  table = example.replace("6351938871", "63519388710")
  with_tool(() => {
    expect run_command("- --year 2024", input: table) == CommandResult {
      stdout: expected,
      stderr: "lorenz: warning: year 2024: the bracket 200,000 to 1,000,000 has more tax than income\n",
    }
  })
}

test "a tax is warned about just when it's above an income that's above zero" with scenarios {
  rising: List<Text> = [
    "-1",
    "-0.000001",
    "0",
    "0.000001",
    "9".repeat(30),
    "{"9".repeat(30)}.000001",
  ]
  zero = rising.find("0") else panic("it's in the list")
  (income, tax) = (each(0..rising.size), each(0..rising.size))
  top = "1{"0".repeat(30)}"
  rows = "y,,{top},1,{rising[income]},{rising[tax]}\ny,{top},,1,{top},0\n"
  warning =
    "lorenz: warning: year y: the bracket {top.with_commas()} or less has more tax than income\n"
  with_tool(() => {
    ran = run_command("-", input: header + rows)
    expect ran.exit_code == 0 and ran.stderr == if zero < income < tax { warning } else { "" }
  })
}

// A table that may be cut short.

const cut_short =
  "lorenz: warning: the table doesn't end with a line break, so it may be cut short\n"

test "the example is warned about when it loses its last five bytes" with scenarios {
  expected = """
    2024: 1,350,385 filers, income 83,691,297,411, tax 16,485,225,119

    Up to and including    Filers   Income      Tax
    0 to 15,000            15.47%    2.55%    0.31%
    15,000 to 40,000       53.71%   18.81%    6.99%
    40,000 to 80,000       79.72%   42.47%   25.02%
    80,000 to 200,000      95.75%   73.27%   61.47%
    200,000 to 1,000,000   99.85%   95.37%  100.00%
    1,000,000 or more     100.00%  100.00%  100.00%

    Measure         Estimate  At least  At most
    Gini              0.5243    0.4973   0.5378
    Top 10% share     41.18%    37.77%   44.26%
    Top 1% share      12.89%     9.20%   16.25%
    Top 0.1% share     3.72%     3.05%    3.81%

    """

  with_tool(() => {
    expect run_command("- --year 2024", input: example.first_bytes(example.size - 5))
      == CommandResult { stdout: expected, stderr: cut_short }
  })
}

table Output    | option: Str {
  report        | ""
  picture       | "--svg -"
  saved_picture | "--svg out.svg"
}

test "wherever a line is cut, the run fails or ends with a warning, and nothing else changes" (
  draws: Draws,
  seed: u64,
  lost: census.Distance,
  output: Output,
  has_one_year: Bool,
) with scenarios {
  // With a note at the end of each row, many cuts leave a table that's accepted, and none takes a
  // whole line.
  whole = census.publish(draws, seed).csv.replace("\n", ",a note of some length\n")
  table = whole.first_bytes(whole.size - 1 - lost)
  command = "- {output.option} {if has_one_year { "--year Y0" } else { "" }}"
  with_tool(() => {
    ended = run_command(command, input: "{table}\n")
    saved = read_file("out.svg")
    warning = if ended.exit_code == 0 { cut_short } else { "" }
    expect run_command(command, input: table)
      == CommandResult { ..ended, stderr: ended.stderr + warning }
    expect read_file("out.svg") == saved and not ended.stderr.contains("cut short")
  })
}

test "only LF or CR LF ends a table" with scenarios {
  (end, warning) = each(("\r\n", ""), ("\n\n", ""), ("\n ", cut_short), ("\n,,,,,", cut_short))
  with_tool(() => {
    ran = run_command("-", input: "{header}y,0,,1,5,0{end}")
    expect ran.exit_code == 0 and ran.stderr == warning
  })
}

// Which runs give warnings, and in what order.

test "a run gives just the warnings that its shown years are owed" (
  draws: Draws,
  seed: u64,
  picks: List<u8>,
) with scenarios {
  published = census.publish(draws, seed)
  asked = picks.map(pick => "Y{Int(pick) % draws.size}")
  shown = published.years.filter(year => asked.is_empty() or asked.has(year.name))
  options = asked.map(name => "--year {name}").join(" ")
  with_tool(() => {
    ran = run_command("- {options}", input: published.csv)
    expect ran.exit_code == 0
    expect ran.stderr == shown.map(year => year.warnings()).join("")
  })
}

test "warnings about tax follow their own year's stretches, and a cut comes last" with scenarios {
  rows = """
    2022,30,60,200,8310,12700
    2022,0,30,750,8700,8700.01
    2023,10,30,350,6570,410
    2023,30,,250,13300,2590
    2024,0,,1000,22000,30000
    """

  expected = """
    2022: 950 filers, income 17,010, tax 21,400.01

    Up to and including   Filers   Income      Tax
    0 to 30               78.95%   51.15%   40.65%
    30 to 60             100.00%  100.00%  100.00%

    Measure        Estimate  At least  At most
    Gini             0.4548    0.2780   0.5433
    Top 10% share    27.29%    23.20%   30.34%

    2023: 600 filers, income 19,870, tax 3,000

    Up to and including   Filers   Income      Tax
    10 to 30              58.33%   33.06%   13.67%
    30 or more           100.00%  100.00%  100.00%

    Measure        Estimate  At least  At most
    Gini             0.3639    0.2526   0.4245
    Top 10% share    29.93%    16.06%   38.25%

    Gini by year  Estimate  At least  At most
    2022            0.4548    0.2780   0.5433
    2023            0.3639    0.2526   0.4245

    2023 can't be ranked against 2022: the ranges overlap.

    """

  warnings = """
    lorenz: warning: year 2022: no row covers incomes above 60
    lorenz: warning: year 2022: the bracket 0 to 30 has more tax than income
    lorenz: warning: year 2022: the bracket 30 to 60 has more tax than income
    lorenz: warning: year 2023: no row covers incomes below 10

    """

  with_tool(() => {
    expect run_command("- --top 10 --year 2022 --year 2023", input: header + rows)
      == CommandResult { stdout: expected, stderr: warnings + cut_short }
  })
}

test "a warning names its year as the report does" with scenarios {
  name = each("tax year 2024", `a\x41`, "Anne\u{301}e\u{a0}1", "20\u{200b}24", "long".repeat(2000))
  rows = "{name},0,5,1,5,0\n\u{2060}{name},5,10,1,5,0\n"
  with_tool(() => {
    ran = run_command("-", input: header + rows)
    expect ran.stdout.starts_with("{name}: 2 filers")
    expect ran.stderr == "lorenz: warning: year {name}: no row covers incomes above 10\n"
  })
}

test "a population changes no warning" (drawn: census.DrawnPopulation) with scenarios {
  published = drawn.publish()
  with_tool(() => {
    ran = run_command("- --population Y0={published.years[0].incomes().size}", input: published.csv)
    expect ran.exit_code == 0 and ran.stderr == run_command("-", input: published.csv).stderr
  })
}

test "a rejected table gives its error alone" with scenarios {
  rows = "2023,0,100,2,100,10\n2024,0,10,2,100,1\n"
  with_tool(() => {
    expect run_command("-", input: header + rows) == CommandResult {
      exit_code: 1,
      stderr: "lorenz: line 3: the bracket's average income, 50, is above its upper limit of 10\n",
    }
  })
}

test "a run that fails after reading a table with gaps gives its error alone" with scenarios {
  with_tool(() => {
    expect run_command("in.csv").stderr.starts_with("lorenz: warning: year D: ")
    failed = run_command("in.csv {each("-y D -y Z", "--svg in.csv", "--svg missing/out.svg")}")
    expect failed.exit_code != 0
    expect failed.stderr.lines().size == 1 and not failed.stderr.contains("warning")
  })
}
