// Reads a published table: CSV with a row for each bracket of each year.
import big { Integer }
import csv
import unicode
import ./amount
import ./bracket { AverageOutside, Bracket, Limits }
import ./label { appearance }
import ./year { InvalidYear, Year }

const columns: List<Text> = ["year", "lower", "upper", "filers", "income", "tax"]

// Why a table can't be used, in words for the person who made it.
pub data Rejected { reason: Text }

// One year's rows, under the name that the first of them gives it.
type YearRows {
  name: Text,
  limits: List<Limits> = [],     // Of every row.
  brackets: List<Bracket> = [],  // Of the rows that have filers.
}

// Returns the years in the order in which they first appear. One bad row rejects the whole table.
pub fn read_years(bytes: [u8]) -> List<Year> {
  text = bytes.utf8() else fail Rejected { reason: "the table isn't UTF-8 text" }
  rows = read_rows(text) catch csv.ParseError(e) {
    fail Rejected { reason: "line {e.line}: {e.kind.message()}" }
  }

  if rows.is_empty() { fail Rejected { reason: "the table has no brackets" } }
  var years = List<Year>()
  for _, found in rows {
    years.push(Year(found.name, found.brackets, found.limits) catch e {
      fail Rejected { reason: "year {found.name}: {explain_year(e)}" }
    })
  }

  years
}

// Returns the headings. Those of other columns may repeat, which `csv.named_reader` doesn't allow.
fn read_header(edit reader: csv.Reader) -> List<Text> {
  headings: List<Text> = if reader.next() {
    reader.row.map(each => each.trim().lower_ascii())
  } else {
    []
  }

  refuse_swallowed_rows(reader, headings.size)
  if columns.any(column => headings.count(each => each == column) > 1) {
    fail csv.ParseError { line: reader.line, kind: :duplicate_column }
  }

  if columns.first_where(column => not headings.has(column)) is some(missing) {
    fail Rejected {
      reason: "the header has no column \"{missing}\" (it needs {columns.join(",")})",
    }
  }

  headings
}

fn read_rows(text: Str) -> Map<Text, YearRows> {
  var reader = csv.reader(text, ',')
  headings = read_header(edit reader)
  var rows = Map<Text, YearRows>()
  while reader.next() {
    // Spreadsheets often end with rows of empty cells.
    if reader.row.all(each => each.is_blank()) { continue }
    refuse_swallowed_rows(reader, headings.size)
    if reader.row.size != headings.size {
      fail csv.ParseError { line: reader.line, kind: :wrong_cell_count }
    }

    add_row(edit rows, Row { headings, cells: reader.row }) catch e {
      fail Rejected { reason: "line {reader.line}: {e.reason}" }
    }
  }

  rows
}

// Two ditto marks are a pair of quotes to CSV, so all that's between them is read as one cell.
fn refuse_swallowed_rows(reader: csv.Reader, column_count: Size) {
  if reader.row.any(each => each.has('\n') and each.count(",") >= column_count - 1) {
    fail Rejected { reason: "line {reader.line}: a quoted cell seems to have swallowed a row" }
  }
}

type Row { headings: [Text], cells: [Text] }

fn add_row(edit years: Map<Text, YearRows>, row: Row) {
  (name, limits) = (read_name(row), read_limits(row))
  edit found = years.get_or_insert(appearance(name), YearRows { name })
  found.limits.push(limits)
  if read_bracket(row, limits) is some(occupied) { found.brackets.push(occupied) }
}

fn cell(row: Row, column: Str) -> Text {
  at = row.headings.find(column) else panic("the header has every column")
  row.cells[at].trim()
}

fn read_name(row: Row) -> Text {
  name = cell(row, "year")
  if appearance(name).is_empty() or name.char_list().any(each => each.is_unsafe_to_print()) {
    fail Rejected { reason: "the year has to be a label on one line, such as 2024 or 2023/24" }
  }

  unicode.trim(name)
}

// Returns none for a bracket that has nobody in it.
fn read_bracket(row: Row, limits: Limits) -> Bracket? {
  filers = read_filers(row)
  (income, tax) = (read_amount(row, "income"), read_amount(row, "tax"))
  if filers == 0 {
    if income.is_zero() and tax.is_zero() { return none }
    fail Rejected { reason: "a bracket with no filers can't have income or tax" }
  }

  Bracket(limits, filers, income, tax) catch e {
    fail Rejected { reason: explain_average(e, income, filers) }
  }
}

fn read_limits(row: Row) -> Limits {
  match (cell(row, "lower").is_empty(), cell(row, "upper").is_empty()) {
    (true, true) => fail Rejected { reason: "a bracket needs a lower limit, an upper one or both" }
    (true, false) => :at_most(read_amount(row, "upper"))
    (false, true) => :at_least(read_amount(row, "lower"))
    (false, false) => {
      limits = Limits.between(read_amount(row, "lower"), read_amount(row, "upper"))
      if limits.is_backwards() {
        fail Rejected { reason: "the lower limit is above the upper" }
      }

      limits
    }
  }
}

fn read_filers(row: Row) -> Size {
  text = cell(row, "filers")
  if text.parse_digits(10) is some(number) and Size.of(number) is some(filers) { return filers }
  fail Rejected { reason: "filers has to be a whole number from 0 to 2^56, but is \"{text}\"" }
}

fn read_amount(row: Row, column: Str) -> Integer {
  text = cell(row, column)
  amount.read(text) else fail Rejected {
    reason: "{column} has to be a plain number such as 1200.50, with up to {amount.max_digits} "
      + "digits and {amount.max_places} decimals, but is \"{text}\"",
  }
}

// The average is rounded away from the limit, so that the two never look equal.
fn explain_average(outside: AverageOutside, income: Integer, filers: Size) -> Text {
  (rounding, side, limit) = match outside {
    :below(lower) => (Round.floor, "below its lower", lower)
    :above(upper) => (Round.ceiling, "above its upper", upper)
  }

  average = income.div_rounded(Integer.from_int(filers), rounding) else panic("there are filers")
  "the bracket's average income, {amount.text(average)}, is {side} limit of {amount.text(limit)}"
}

fn explain_year(invalid: InvalidYear) -> Text {
  match invalid {
    :no_filers => "there are no filers"
    :too_many_filers => "there are more than 2^56 filers"
    :no_income => "total income isn't above zero, so it has no shares"
    :overlap(poorer, richer) => "the brackets {poorer.label()} and {richer.label()} overlap"
  }
}
