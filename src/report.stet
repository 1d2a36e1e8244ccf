// The printed report: each year's figures, and then how the years compare.
import unicode
import ./figures { Figures }
import ./findings { Findings, Table }
import ./wording
import ./year { Year }

pub fn text(found: Findings) -> Text {
  var sections = List<Text>()
  for tables in found.years {
    sections.push("{tables.year.name}: {wording.summary(tables.year)}\n")
    sections.push(boundary_table(tables.year))
    sections.push(range_table(tables.measures))
    if tables.groups is some(groups) {
      sections.push(range_table(groups.shares))
      sections.push(range_table(groups.lowest_incomes))
    }
  }

  for comparison in found.comparisons {
    sections.push(range_table(comparison.table))
    sections.push("{comparison.verdicts.join("\n")}\n")
  }

  sections.join("\n")
}

fn boundary_table(year: Year) -> Text {
  counted = wording.counted(year).heading
  var rows: List<List<Text>> = [["Up to and including", counted, "Income", "Tax"]]
  for at in 0..year.brackets.size {
    shares = year.shares_at(at + 1)
    rows.push([
      wording.bracket_label(year, at),
      figures.percentages(shares.people).estimate,
      figures.percentages(shares.income).estimate,
      if shares.tax is some(tax) { figures.percentages(tax).estimate } else { "n/a" },
    ])
  }

  aligned(rows)
}

fn range_table(table: Table) -> Text {
  aligned(
    [cells(table.title, findings.headings)] + table.rows.map(row => cells(row.name, row.figures))
  )
}

fn cells(name: Str, shown: Figures) -> List<Text> { [name, shown.estimate, shown.low, shown.high] }

fn aligned(rows: [List<Text>]) -> Text {
  unicode.format_table(rows, [:left, :right, :right, :right])
}
