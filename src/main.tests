// These tests run the real main on a simulated machine.
import server/scenarios { CommandResult, read_file, run_command }
import ./census { Draws }
import ./command { eight_filers, example, four_years, header, with_tool }

test "one year's report" with scenarios {
  expected = """
    A: 4 filers, income 50, tax 9

    Up to and including   Filers   Income      Tax
    0 to 10               50.00%   20.00%   11.11%
    10 or more           100.00%  100.00%  100.00%

    Measure          Estimate  At least  At most
    Gini               0.4000    0.3000   0.4500
    Top 50% share      80.00%    80.00%   80.00%
    Top 12.5% share    28.28%    20.00%   30.00%

    """

  with_tool(() => {
    expect run_command("in.csv --year A --top 50 --top 12.5") == CommandResult { stdout: expected }
    expect run_command("- -y A -t 50 -t 12.5", input: four_years).stdout == expected
  })
}

test "every pair of years gets one verdict" with scenarios {
  expected = """
    Gini by year  Estimate  At least  At most
    A               0.4000    0.3000   0.4500
    B               0.4500    0.4500   0.4500
    C               0.4600    0.4600   0.4600
    D               0.0000    0.0000   0.0000

    A is more unequal than D.
    B is more unequal than D.
    B can't be ranked against A: the ranges overlap.
    C is more unequal than A, B and D.

    """

  with_tool(() => {
    expect run_command("in.csv").stdout.last_bytes(expected.size) == expected
  })
}

test "printed bounds are rounded outward, and show the gap behind a verdict" with scenarios {
  rows = "X,0,1,1,1,0\nX,1,,1,2,0\nY,0,1,1,1,0\nY,1,,1,2.0001,0\n"
  with_tool(() => {
    report = run_command("- --top 50", input: header + rows).stdout
    expect report.contains("Top 50% share    66.67%    66.66%    66.67%\n")
    expect report.contains("X             0.166667  0.166666  0.166667\n")
    expect report.contains("Y             0.166678  0.166677  0.166678\n")
    expect report.ends_with("\n\nY is more unequal than X.\n")
  })
}

test "a gap between two years adds a place to every year's Gini" with scenarios {
  rows = """
    2022,0,10,2,10,1
    2022,10,,2,40,8
    2023,0,10,1,5,0
    2023,10,,1,95,9
    2024,0,10,1,4.999,0
    2024,10,,1,95.001,9

    """

  expected = """
    2022: 4 filers, income 50, tax 9

    Up to and including   Filers   Income      Tax
    0 to 10               50.00%   20.00%   11.11%
    10 or more           100.00%  100.00%  100.00%

    Measure        Estimate  At least  At most
    Gini            0.40000   0.30000  0.45000
    Top 50% share    80.00%    80.00%   80.00%

    2023: 2 filers, income 100, tax 9

    Up to and including   Filers   Income      Tax
    0 to 10               50.00%    5.00%    0.00%
    10 or more           100.00%  100.00%  100.00%

    Measure        Estimate  At least  At most
    Gini            0.45000   0.45000  0.45000
    Top 50% share    95.00%    95.00%   95.00%

    2024: 2 filers, income 100, tax 9

    Up to and including   Filers   Income      Tax
    0 to 10               50.00%    5.00%    0.00%
    10 or more           100.00%  100.00%  100.00%

    Measure        Estimate  At least  At most
    Gini            0.45001   0.45001  0.45001
    Top 50% share    95.00%    95.00%   95.01%

    Gini by year  Estimate  At least  At most
    2022           0.40000   0.30000  0.45000
    2023           0.45000   0.45000  0.45000
    2024           0.45001   0.45001  0.45001

    2023 can't be ranked against 2022: the ranges overlap.
    2024 is more unequal than 2022 and 2023.

    """

  with_tool(() => {
    expect run_command("- --top 50", input: header + rows) == CommandResult { stdout: expected }
  })
}

test "chosen years come out as if the table had no others" (draws: Draws, seed: u64)
    with scenarios {
  published = census.publish(draws + [draws[0]], seed)
  without_y1 = published.csv.lines().filter(line => not line.starts_with("Y1,")).join("\n")
  years = input.read_years(without_y1)
  warnings = published.years.filter(year => year.name != "Y1").map(year => year.warnings())

  // The order of the options makes no difference.
  options = years.reversed().map(chosen => "--year {chosen.name}").join(" ")
  tops: List<Percent> = [10, 1, 0.1]
  with_tool(() => {
    expect run_command("- {options} --svg out.svg", input: published.csv)
      == CommandResult { stdout: report.text(Findings(years, tops, [])), stderr: warnings.join("") }
    expect read_file("out.svg") == picture.draw(Findings(years, tops, []))
  })
}

test "a no-break space after a year doesn't take its row out of that year" with scenarios {
  pasted = four_years.replace("A,10,", "A\u{a0},10,")
  with_tool(() => {
    expect run_command("- --year A", input: pasted) == run_command("in.csv --year A")
  })
}

table Unseen      | characters: Str {
  nothing         | ""
  zero_width      | "\u{200b}"
  joiner          | "\u{2060}"
  soft_hyphen     | "\u{ad}"
  byte_order_mark | "\u{feff}"
}

table Space | characters: Str {
  plain     | " "
  double    | "  "
  no_break  | "\u{a0}"
  narrow    | "\u{202f}"
}

// The ways to write a label that a reader can't tell apart.
data Spelling { unseen: Unseen, between: Space, around: Space?, has_separate_accent: Bool }

fn Spelling.of(self, number: Int) -> Text {
  (unseen, around) = (@unseen.characters, @around?.characters else "")
  letter = if @has_separate_accent { "e{unseen}\u{301}" } else { "\u{e9}" }
  "{unseen}{around}Ann{letter}e{@between.characters}{number}{around}{unseen}"
}

test "labels that look alike are one year" (poor: Spelling, rich: Spelling, asked: Spelling) {
  rows = "{poor.of(1)},0,10,2,10,1\n{poor.of(2)},0,10,1,5,0\n{rich.of(1)},10,,2,40,8"
  years = input.read_years(header + rows)
  expect years.map(year => year.total().people) == [4, 1]
  expect select(years, [asked.of(1)], []).map(chosen => chosen.total().people) == [4]
}

test "tax has no shares unless its total is above zero" with scenarios {
  with_tool(() => {
    report = run_command("-", input: "{header}X,0,9,1,5,{each(0, -1)}").stdout
    expect report.contains("100.00%  100.00%  n/a\n")
  })
}

test "refunds that cancel the tax leave it no shares in any row" with scenarios {
  rows = """
    2024,0,20000,530,5200000,-4100000
    2024,20000,,310,21300000,4100000

    """

  expected = """
    2024: 840 filers, income 26,500,000, tax 0

    Up to and including   Filers   Income  Tax
    0 to 20,000           63.10%   19.62%  n/a
    20,000 or more       100.00%  100.00%  n/a

    Measure        Estimate  At least  At most
    Gini             0.6391    0.4347   0.7075
    Top 10% share    54.96%    21.77%   63.33%

    """

  with_tool(() => {
    expect run_command("- --top 10", input: header + rows) == CommandResult { stdout: expected }
  })
}

test "a spreadsheet's export is read, with its own columns and blank rows" with scenarios {
  table = "\u{feff}Tax,%,Income,%,Filers,Upper,Lower,YEAR\r\n"
    + "4100000,91,21300000,80,310,,20000,2024\r\n"
    + ",,,,,,,\r\n"
    + "90,100,900,100,3,,0,2023\r\n"
    + "410000,9,5200000,20,530,20000,0,2024\r\n"
    + ",,,,,,,\r\n"

  expected = """
    2024: 840 filers, income 26,500,000, tax 4,510,000

    Up to and including   Filers   Income      Tax
    0 to 20,000           63.10%   19.62%    9.09%
    20,000 or more       100.00%  100.00%  100.00%

    Measure       Estimate  At least  At most
    Gini            0.6391    0.4347   0.7075
    Top 5% share    44.92%    10.88%   60.16%

    """

  with_tool(() => {
    expect run_command("- -y 2024 -t 5", input: table) == CommandResult { stdout: expected }
  })
}

test "a rejected bracket stops everything, even if its year wasn't asked for" with scenarios {
  with_tool(() => {
    expect run_command("- --year A", input: four_years + "E,0,10,2,21,0") == CommandResult {
      exit_code: 1,
      stderr: "lorenz: line 9: the bracket's average income, 10.5, is above its upper limit of 10\n",
    }
  })
}

test "an empty row that overlaps another stops everything too" with scenarios {
  rows = "2023,0,,8,1000,150\n2023,500,,0,0,0\n2024,0,,8,1000,150\n"
  with_tool(() => {
    expect run_command("- --year 2024", input: header + rows) == CommandResult {
      exit_code: 1,
      stderr: "lorenz: year 2023: the brackets 0 or more and 500 or more overlap\n",
    }
  })
}

test "a mistake on the command line exits with 2" with scenarios {
  with_tool(() => {
    expect run_command("x")
      == CommandResult { exit_code: 2, stderr: "lorenz: \"x\": no such file or folder\n" }
    expect run_command("in.csv --year Z")
      == CommandResult { exit_code: 2, stderr: "lorenz: the table has no year Z\n" }
    expect run_command("in.csv --top {each("0", "100.1", "-1", "x")}").exit_code == 2
  })
}

test "a population finds its year as --year does" (written: Spelling, asked: Spelling) {
  years = input.read_years("{header}{written.of(1)},0,10,2,10,1\n{written.of(2)},0,10,1,5,0")
  given = ["{asked.of(2)}=7", "{asked.of(1)}=72057594037927936"].filter_map(Population.read)
  expect select(years, [], given).map(chosen => chosen.total().people) == [1 << 56, 7]
}

test "a year may be spelled differently in each row and each option" with scenarios {
  rows = "FY 2024,0,100,5,230,10\nFY\u{a0}2024,100,300,2,370,50\nFY 20\u{200b}24,300,,1,400,90\n"
  expected = """
    FY 2024: 8 filers in a population of 12, income 1,000, tax 150

    Up to and including   People   Income      Tax
    Non-filers            33.33%    0.00%    0.00%
    0 to 100              75.00%   23.00%    6.67%
    100 to 300            91.67%   60.00%   40.00%
    300 or more          100.00%  100.00%  100.00%

    Measure        Estimate  At least  At most
    Gini             0.6753    0.6325   0.6967
    Top 25% share    77.00%    77.00%   77.00%

    """

  command = "- --year 'FY  2024' --population 'FY\u{a0}2024=12' --top 25"
  with_tool(() => {
    expect run_command(command, input: header + rows) == CommandResult { stdout: expected }
  })
}

fn swallowed_at(line: Int) -> CommandResult {
  CommandResult {
    exit_code: 1,
    stderr: "lorenz: line {line}: a quoted cell seems to have swallowed a row\n",
  }
}

test "ditto marks for a source can't make two equal years differ" with scenarios {
  table = """
    year,lower,upper,filers,income,tax,source
    2023,,0,50,-5000000,0,Table 1
    2023,0,20000,500,5000000,400000,Table 2
    2023,20000,,300,21000000,4000000,"
    2024,,0,50,-5000000,0,"
    2024,0,20000,500,5000000,400000,Table 3
    2024,20000,,300,21000000,4000000,Table 4

    """

  with_tool(() => { expect run_command("-", input: table) == swallowed_at(4) })
}

test "ditto marks for a year can't make a year out of a row" with scenarios {
  rows = "2024,0,100,5,230,10\n\",100,300,2,370,50\n\",300,,1,400,90\n"
  with_tool(() => {
    expect run_command("-", input: header + rows) == swallowed_at(3)
  })
}

test "notes with fewer commas than a row, or on one line, are accepted" with scenarios {
  table = """
    year,lower,upper,filers,income,tax,note
    2024,,0,50,-900000,700,"Losses from farms, trades, rents,
    shares, trusts, and estates"
    2024,0,0,20,0,300,
    2024,0,20000,500,5000000,5000000,"Wages, fees, tips, rents, pensions, interest, and dividends"
    2024,20000,,300,21000000,4000000,\"\"\"\"

    """

  expected = """
    2024: 870 filers, income 25,100,000, tax 9,001,000

    Up to and including   Filers   Income      Tax
    0 or less              5.75%   -3.59%    0.01%
    0 to 0                 8.05%   -3.59%    0.01%
    0 to 20,000           65.52%   16.33%   55.56%
    20,000 or more       100.00%  100.00%  100.00%

    Measure        Estimate  At least  At most
    Gini             0.7282    0.5292   0.7940
    Top 10% share    58.74%    24.26%   66.70%

    """

  with_tool(() => {
    expect run_command("- --top 10", input: table) == CommandResult { stdout: expected }
  })
}
