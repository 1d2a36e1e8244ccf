import decimal
import random
import server/scenarios { CommandResult, run_command }
import ./command { four_years, header, with_tool }

fn rejection(text: Str) -> Text {
  _ = read_years(text) catch e { return e.reason }
  "accepted"
}

// How the command ends when its table is rejected.
fn rejected(reason: Str) -> CommandResult {
  CommandResult { exit_code: 1, stderr: "lorenz: {reason}\n" }
}

fn summary(year: Year) -> Text {
  brackets = year.brackets.map(each => {
    "{each.limits.label()}: {each.people} {amount.text(each.income)} {amount.text(each.tax)}"
  })

  "{year.name}: {brackets.join("; ")}"
}

test "rows are grouped by year, whatever their order" {
  rows = "2024,10,,2,50.5,9\n2019/20,,0,1,-3,0\n2024,0,10,3,12,-1\n2019/20,0,9,1,8,2\n"
  expect read_years(header + rows).map(summary)
    == ["2024: 0 to 10: 3 12 -1; 10 or more: 2 50.5 9", "2019/20: 0 or less: 1 -3 0; 0 to 9: 1 8 2"]
}

test "a spreadsheet's habits are accepted" {
  text =
    "\u{feff}Tax, Note,Income,Filers ,Upper,Lower,YEAR\r\n1,\"a, b\", 8 ,2,9,0,2024\r\n,,,,,,\r\n"
  expect read_years(text).map(summary) == ["2024: 0 to 9: 2 8 1"]
}

test "a spreadsheet's export is read, with its own columns and blank rows" with scenarios {
  table = "\u{feff}Tax,%,Income,%,Filers,Upper,Lower,YEAR\r\n"
    + "4100000,91,21300000,80,310,,20000,2024\r\n"
    + ",,,,,,,\r\n"
    + "90,100,900,100,3,,0,2023\r\n"
    + "410000,9,5200000,20,530,20000,0,2024\r\n"
    + ",,,,,,,\r\n"

  expected = """
    2024: 840 filers, income 26,500,000, tax 4,510,000

    Up to and including   Filers   Income      Tax
    0 to 20,000           63.10%   19.62%    9.09%
    20,000 or more       100.00%  100.00%  100.00%

    Measure       Estimate  At least  At most
    Gini            0.6391    0.4347   0.7075
    Top 5% share    44.92%    10.88%   60.16%

    """

  with_tool(() => {
    expect run_command("- -y 2024 -t 5", input: table) == CommandResult { stdout: expected }
  })
}

test "other columns may share a heading" {
  text = "year,lower,upper,filers,%,income,%,tax,%\n2024,0,9,2,100,8,100,1,100"
  expect read_years(text).map(summary) == ["2024: 0 to 9: 2 8 1"]
}

fn quoted(cells: [Text]) -> Text {
  cells.map(each => "\"{each.replace("\"", "\"\"")}\"").join(",")
}

data OtherColumn { heading: Text, cell: Text, positions: List<u8> }

test "other columns never change what's read" (others: List<OtherColumn>) {
  check_other_columns(others)
}

test "another column's heading or cell can seem to have swallowed a row" {
  row = "\ny,0,9,1,5,0,"
  (heading, cell) = each((row, "a note"), ("two\nlines", row))
  check_other_columns([OtherColumn { heading, cell, positions: [3] }])
}

fn check_other_columns(others: [OtherColumn]) {
  var headings: List<Text> = ["year", "lower", "upper", "filers", "income", "tax"]
  var cells: List<Text> = ["2024", "0", "9", "2", "8", "1"]
  for other in others.filter(each => not headings.has(each.heading.trim().lower_ascii())) {
    for position in other.positions {
      at = Int(position) % (headings.size + 1)
      headings.insert(at, other.heading)
      cells.insert(at, other.cell)
    }
  }

  text = "{quoted(headings)}\n{quoted(cells)}"
  if seems_to_hide_a_row(headings) {
    expect rejection(text) == swallowed_at(1)
  } else if seems_to_hide_a_row(cells) {
    expect rejection(text) == swallowed_at(2 + quoted(headings).count("\n"))
  } else {
    expect read_years(text).map(summary) == ["2024: 0 to 9: 2 8 1"]
  }
}

fn seems_to_hide_a_row(cells: [Text]) -> Bool {
  cells.any(each => each.contains("\n") and each.split(',').count() >= cells.size)
}

test "a figure is never taken from a doubtful column" {
  repeated = each("year", "Lower", "upper ", "filers", "INCOME", "tax")
  expect rejection("{repeated},{header}1,y,0,9,1,5,0") == "line 1: two columns have the same name"
  expect rejection(header + each("y,0,9,1,5", "y,0,9,1,5,1,000"))
    == "line 2: a row has a different number of cells than the header"
}

test "a bracket with nobody in it is left out" {
  expect read_years(header + "y,0,9,0,0,0\ny,9,,1,9,0").map(summary) == ["y: 9 or more: 1 9 0"]
  expect rejection(header + "y,0,9,1,5,0\nz,0,9,0,0,0") == "year z: there are no filers"
  expect rejection(header + each("y,0,9,0,5,0", "y,0,9,0,0,5"))
    == "line 2: a bracket with no filers can't have income or tax"
}

test "an empty bracket can't contradict one that has filers" {
  expect rejection(header + "y,0,,2,100,1\ny,10,,0,0,0")
    == "year y: the brackets 0 or more and 10 or more overlap"
}

// Limits are small, so that brackets often touch or repeat.
type Limit = Int where 1 <= it <= 6
type Layout = closed(Limit, Limit) | open_top(Limit) | open_bottom(Limit)

// Any filers sit on a limit.
fn Layout.row(self, filers: Int) -> Text {
  match self {
    :closed(a, b) => "y,{min(a, b)},{max(a, b)},{filers},{filers * a},0\n"
    :open_top(lower) => "y,{lower},,{filers},{filers * lower},0\n"
    :open_bottom(upper) => "y,,{upper},{filers},{filers * upper},0\n"
  }
}

test "limits are judged the same with or without filers" (
  first: Layout,
  rest: List<(Layout, Bool)>,
) {
  start = header + first.row(1)
  all_filled = rest.map(((layout, _)) => layout.row(1)).join("")
  some_filled = rest.map(((layout, is_filled)) => layout.row(Int(is_filled))).join("")
  expect rejection(start + some_filled) == rejection(start + all_filled)
}

test "an average outside its limits is rejected, however narrowly" {
  expect rejection(header + "y,0,10,1,5,0\ny,10,20,3,60.000001,0")
    == "line 3: the bracket's average income, 20.000001, is above its upper limit of 20"
  expect rejection(header + "y,1000,,3,2999.999999,0")
    == "line 2: the bracket's average income, 999.999999, is below its lower limit of 1,000"
  expect rejection(header + "y,10,20,3,{each(30, 60)},0") == "accepted"
}

test "a row is rejected just when its average is past a limit" (lower: i16, width: u8, others: u8) {
  (upper, filers) = (Int(lower) + width, Int(others) + 1)
  (least, most) = (filers * lower * 1_000_000, filers * upper * 1_000_000)
  for (has_lower, has_upper) in [(true, true), (true, false), (false, true)] {
    limits = "{if has_lower { "{lower}" } else { "" }},{if has_upper { "{upper}" } else { "" }}"
    for millionths in [least - 1, least, least + 1, most - 1, most, most + 1] {
      said = rejection("{header}x,0,9,1,5,0\ny,{limits},{filers},{decimal.text(millionths, 6)},0")
      if has_lower and millionths < least {
        expect said.starts_with("line 3: ")
          and said.ends_with("lower limit of {Int(lower).with_commas()}")
      } else if has_upper and millionths > most {
        expect said.starts_with("line 3: ")
          and said.ends_with("upper limit of {upper.with_commas()}")
      } else if millionths <= 0 {
        expect said.starts_with("year y: total income isn't above zero")
      } else {
        expect said == "accepted"
      }
    }
  }
}

test "a bad row is named by its line" {
  expect rejection(header + "y,9,0,1,5,0") == "line 2: the lower limit is above the upper"
  expect rejection(header + "y,,,1,5,0").starts_with("line 2: a bracket needs a lower limit")
  expect rejection(header + "y,0,9,{each("", "-1", "1.5", "72057594037927937")},5,0")
    .starts_with("line 2: filers has to be a whole number")
  expect rejection(header + "y,0,9,1,5,").starts_with("line 2: tax has to be a plain number")
  expect rejection(header + "y,0,x,1,5,0").starts_with("line 2: upper has to be a plain number")
  expect rejection(header + "{each("", "\u{a0}\u{200b}", "a\tb")},0,9,1,5,0")
    .starts_with("line 2: the year has to")
  expect rejection(header + "y,0,9,1,5").starts_with("line 2: ")
}

test "a bad table or year is rejected" {
  expect rejection(header) == "the table has no brackets"
  expect rejection("").starts_with("the header has no column \"year\"")
  expect rejection("year,lower,upper,filers,income\n").starts_with("the header has no column \"tax")
  expect read_years([0xff]) fails Rejected { reason: "the table isn't UTF-8 text" }
  expect rejection(header + "y,5,,1,7,0\ny,0,9,1,5,0")
    == "year y: the brackets 0 to 9 and 5 or more overlap"
  expect rejection(header + "y,0,9,1,0,0").starts_with("year y: total income isn't above zero")
}

test "a rejected bracket stops everything, even if its year wasn't asked for" with scenarios {
  with_tool(() => {
    expect run_command("- --year A", input: four_years + "E,0,10,2,21,0")
      == rejected("line 9: the bracket's average income, 10.5, is above its upper limit of 10")
  })
}

test "an empty row that overlaps another stops everything too" with scenarios {
  rows = "2023,0,,8,1000,150\n2023,500,,0,0,0\n2024,0,,8,1000,150\n"
  with_tool(() => {
    expect run_command("- --year 2024", input: header + rows)
      == rejected("year 2023: the brackets 0 or more and 500 or more overlap")
  })
}

fn swallowed_at(line: Int) -> Text { "line {line}: a quoted cell seems to have swallowed a row" }

// A good table, with its columns in any order, and up to three more for notes.
data Sheet { notes: NoteCount, seed: u64, has_crlf: Bool }
type NoteCount = Int where 0 <= it <= 3

// The header, and then five brackets.
fn Sheet.rows(self) -> List<List<Text>> {
  var rows: List<List<Text>> = [["year", "lower", "upper", "filers", "income", "tax"]]
  for at in 1..=5 { rows.push(["y", "{at}", "{at + 1}", "1", "{at}", "0"]) }
  for edit row in rows {
    row.grow_by(@notes, "note")
    var rng = random.new(@seed)
    rng.shuffle(edit row)
  }

  rows
}

fn Sheet.line_end(self) -> Text {
  if @has_crlf { "\r\n" } else { "\n" }
}

// Writes the cells as they are, as someone who types a table would.
fn Sheet.typed(self, rows: [List<Text>]) -> Text {
  rows.map(row => row.join(",") + @line_end()).join("")
}

test "ditto marks in any one column never pass" (sheet: Sheet, column: u8, picks: List<u8>) {
  var rows = sheet.rows()
  marked = Set.of(picks.map(pick => Int(pick) % rows.size)).keys().sorted()
  at = Int(column) % rows[0].size
  for row in marked { rows[row][at] = "\"" }

  expect rejection(sheet.typed(rows)) == match marked {
    [] => "accepted"
    [only] => "line {only + 1}: a quote isn't closed"
    [first, ..] => swallowed_at(first + 1)
  }
}

test "a note is rejected just when it has a line break and a row's worth of commas" (sheet: Sheet) {
  good = sheet.rows().map(row => row + ["note"])
  width = good[0].size
  at = good[0].find("note") else panic("there's a note")
  for row in 0..good.size {
    for commas in width - 2..=width {
      for line_break in ["", sheet.line_end()] {
        var rows = copy good
        rows[row][at] = "\"a,{line_break}b{",".repeat(commas - 1)}\""
        is_suspect = not line_break.is_empty() and commas >= width - 1
        expected = if is_suspect { swallowed_at(row + 1) } else { "accepted" }
        expect rejection(sheet.typed(rows)) == expected
      }
    }
  }
}

test "a swallowing row is named by the line where it starts, whatever else is wrong with it" {
  start = "a,b,{header}\"two\nlines\",,y,0,9,1,5,0\n\n\"two\nlines\",\",y,9,10,1,9,0\n,\""
  expect rejection(start + each(",y,10,,1,10,0", ",y,10,,1,5,0", ",y")) == swallowed_at(5)
}

test "ditto marks for a source can't make two equal years differ" with scenarios {
  table = """
    year,lower,upper,filers,income,tax,source
    2023,,0,50,-5000000,0,Table 1
    2023,0,20000,500,5000000,400000,Table 2
    2023,20000,,300,21000000,4000000,"
    2024,,0,50,-5000000,0,"
    2024,0,20000,500,5000000,400000,Table 3
    2024,20000,,300,21000000,4000000,Table 4

    """

  with_tool(() => {
    expect run_command("-", input: table) == rejected(swallowed_at(4))
  })
}

test "ditto marks for a year can't make a year out of a row" with scenarios {
  rows = "2024,0,100,5,230,10\n\",100,300,2,370,50\n\",300,,1,400,90\n"
  with_tool(() => {
    expect run_command("-", input: header + rows) == rejected(swallowed_at(3))
  })
}

test "notes with fewer commas than a row, or on one line, are accepted" with scenarios {
  table = """
    year,lower,upper,filers,income,tax,note
    2024,,0,50,-900000,700,"Losses from farms, trades, rents,
    shares, trusts, and estates"
    2024,0,0,20,0,300,
    2024,0,20000,500,5000000,5000000,"Wages, fees, tips, rents, pensions, interest, and dividends"
    2024,20000,,300,21000000,4000000,\"\"\"\"

    """

  expected = """
    2024: 870 filers, income 25,100,000, tax 9,001,000

    Up to and including   Filers   Income      Tax
    0 or less              5.75%   -3.59%    0.01%
    0 to 0                 8.05%   -3.59%    0.01%
    0 to 20,000           65.52%   16.33%   55.56%
    20,000 or more       100.00%  100.00%  100.00%

    Measure        Estimate  At least  At most
    Gini             0.7282    0.5292   0.7940
    Top 10% share    58.74%    24.26%   66.70%

    """

  with_tool(() => {
    expect run_command("- --top 10", input: table) == CommandResult { stdout: expected }
  })
}
