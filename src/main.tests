// The command line, and how its options find their years by their labels. The command's other tests
// are with their subjects: in input, report, picture, overwrite, warning, group and
// population.tests.
import server/scenarios { CommandResult, read_file, run_command }
import ./census { Draws }
import ./command { four_years, header, with_tool }

test "a mistake on the command line exits with 2" with scenarios {
  with_tool(() => {
    expect run_command("x")
      == CommandResult { exit_code: 2, stderr: "lorenz: \"x\": no such file or folder\n" }
    expect run_command("in.csv --year Z")
      == CommandResult { exit_code: 2, stderr: "lorenz: the table has no year Z\n" }
    expect run_command("in.csv --top {each("0", "100.1", "-1", "x")}").exit_code == 2
  })
}

test "chosen years come out as if the table had no others" (draws: Draws, seed: u64)
    with scenarios {
  published = census.publish(draws + [draws[0]], seed)
  without_y1 = published.csv.lines().filter(line => not line.starts_with("Y1,")).join("\n")
  years = input.read_years(without_y1)
  warnings = published.years.filter(year => year.name != "Y1").map(year => year.warnings())

  // The order of the options makes no difference.
  options = years.reversed().map(chosen => "--year {chosen.name}").join(" ")
  tops: List<TopPercent> = [10, 1, 0.1]
  with_tool(() => {
    expect run_command("- {options} --svg out.svg", input: published.csv)
      == CommandResult { stdout: report.text(Findings(years, tops, [])), stderr: warnings.join("") }
    expect read_file("out.svg") == picture.draw(Findings(years, tops, []))
  })
}

test "a no-break space after a year doesn't take its row out of that year" with scenarios {
  pasted = four_years.replace("A,10,", "A\u{a0},10,")
  with_tool(() => {
    expect run_command("- --year A", input: pasted) == run_command("in.csv --year A")
  })
}

table Unseen      | characters: Str {
  nothing         | ""
  zero_width      | "\u{200b}"
  joiner          | "\u{2060}"
  soft_hyphen     | "\u{ad}"
  byte_order_mark | "\u{feff}"
}

table Space | characters: Str {
  plain     | " "
  double    | "  "
  no_break  | "\u{a0}"
  narrow    | "\u{202f}"
}

// The ways to write a label that a reader can't tell apart.
data Spelling { unseen: Unseen, between: Space, around: Space?, has_separate_accent: Bool }

fn Spelling.of(self, number: Int) -> Text {
  (unseen, around) = (@unseen.characters, @around?.characters else "")
  letter = if @has_separate_accent { "e{unseen}\u{301}" } else { "\u{e9}" }
  "{unseen}{around}Ann{letter}e{@between.characters}{number}{around}{unseen}"
}

test "labels that look alike are one year" (poor: Spelling, rich: Spelling, asked: Spelling) {
  rows = "{poor.of(1)},0,10,2,10,1\n{poor.of(2)},0,10,1,5,0\n{rich.of(1)},10,,2,40,8"
  years = input.read_years(header + rows)
  expect years.map(year => year.total().people) == [4, 1]
  expect select(years, [asked.of(1)], []).map(chosen => chosen.total().people) == [4]
}

test "a population finds its year as --year does" (written: Spelling, asked: Spelling) {
  years = input.read_years("{header}{written.of(1)},0,10,2,10,1\n{written.of(2)},0,10,1,5,0")
  given = ["{asked.of(2)}=7", "{asked.of(1)}=72057594037927936"].filter_map(Population.read)
  expect select(years, [], given).map(chosen => chosen.total().people) == [1 << 56, 7]
}

test "a year may be spelled differently in each row and each option" with scenarios {
  rows = "FY 2024,0,100,5,230,10\nFY\u{a0}2024,100,300,2,370,50\nFY 20\u{200b}24,300,,1,400,90\n"
  expected = """
    FY 2024: 8 filers in a population of 12, income 1,000, tax 150

    Up to and including   People   Income      Tax
    Non-filers            33.33%    0.00%    0.00%
    0 to 100              75.00%   23.00%    6.67%
    100 to 300            91.67%   60.00%   40.00%
    300 or more          100.00%  100.00%  100.00%

    Measure        Estimate  At least  At most
    Gini             0.6753    0.6325   0.6967
    Top 25% share    77.00%    77.00%   77.00%

    """

  command = "- --year 'FY  2024' --population 'FY\u{a0}2024=12' --top 25"
  with_tool(() => {
    expect run_command(command, input: header + rows) == CommandResult { stdout: expected }
  })
}
