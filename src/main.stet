// The command. It's the only module that reads or writes anything.
import cli
import io
import system
import ./findings { Findings }
import ./group { Group }
import ./input
import ./label { appearance }
import ./page
import ./picture
import ./population { Population }
import ./report
import ./top_share { TopPercent }
import ./warning
import ./year { Year }

part overwrite

// Finds the range of inequality that published income brackets leave possible. TABLE is a CSV file,
// or - for standard input, with the columns year, lower, upper, filers, income and tax.
data Options {
  table: cli.FileOrDash,
  svg: cli.FileOrDash?,  // draw a picture, which replaces the report if it's printed
  tops: List<TopPercent>,  // give the share of this top percent in place of 10, 1 and 0.1
  groups: List<Group>,  // give the share and the lowest income of the filers between two percents
  deciles: Bool,  // do that for the ten groups 0-10 to 90-100
  years: List<Text>,  // use only this year

  // count everyone in this year's population, whether they filed or not
  populations: List<Population>,
}

Options is cli.Cli {
  table as "TABLE",
  svg as "--svg FILE",
  tops as "-t --top PERCENT",
  groups as "--group FROM-TO",
  years as "-y --year YEAR",
  populations as "--population YEAR=N"
}

const usual_tops: List<TopPercent> = [10, 1, 0.1]

// Each case holds the message for the user.
type Failure = rejected(Text) | cannot_start(Text) | write_failed(Text)

// The picture is the only file that's written, and never over a table or another drawing.
claim never uses files except [files.read, io.save_or_print]

claim before io.save_or_print(output, _) {
  if output is some(path) { last is_safe_to_replace(path: path) returned true }
}

// A table that's rejected gives no picture and no report.
claim before picture.draw(_) { last input.read_years returned _ }
claim before report.text(_) { last input.read_years returned _ }

fn select(years: [Year], wanted: [Text], populations: [Population]) -> List<Year> {
  names = wanted.map(appearance)
  known = years.map(year => appearance(year.name))
  named = names + populations.map(each => appearance(each.year))
  if named.first_where(name => not known.has(name)) is some(missing) {
    fail Failure.cannot_start("the table has no year {missing}")
  }

  chosen = years.filter(year => names.is_empty() or names.has(appearance(year.name)))
  population.apply(chosen, populations) catch e { fail Failure.cannot_start(e.reason) }
}

fn read_table(path: Path?) -> List<u8> {
  reader = io.reader_or_stdin(path)
  reader.read_all()
}

// Returns none for standard output, under any of its names.
fn picture_file(output: cli.FileOrDash) -> Path? {
  path = try output.path()
  if io.is_same_file(path, "/dev/stdout") { none } else { path }
}

// Prints the picture if there's no path.
fn save_picture(output: Path?, drawn: Str) {
  if output is some(path) and not is_safe_to_replace(path) {
    fail Failure.cannot_start("--svg would overwrite a file that isn't an earlier picture")
  }

  io.save_or_print(output, add => add(drawn))
}

fn show(years: [Year], options: Options) {
  tops = if options.tops.is_empty() { usual_tops[..] } else { options.tops[..] }
  found = Findings(years, tops, group.chosen(options.deciles, options.groups))

  if options.svg is some(output) {
    {
      file = picture_file(output)
      save_picture(file, picture.draw(found))
      if file is none { return }
    } catch io.Error(e) {
      fail Failure.write_failed("the picture wasn't saved: {e}")
    }
  }

  io.with_stdout(add => add(report.text(found))) catch e {
    fail Failure.write_failed("the report is incomplete: {e}")
  }
}

// This doesn't use the log, which would cut a long label short.
fn warn(table: [u8], years: [Year]) {
  for each in warning.for_run(table, years) { io.print_error("lorenz: warning: {each.message()}") }
}

fn run(options: Options) {
  // Warnings are about the table that was read and the years that were shown, and come last. A run
  // that fails gives none.
  claim before warn(table, _) { last input.read_years(bytes: table) returned _ }
  claim before warn(_, years) { last show(years: years) returned _ }
  claim before show(_, _) { not warn called }
  claim warn.calls.size == Int(succeeds)
  claim never uses Stderr except [warn]

  bytes = read_table(options.table.path()) catch e { fail Failure.cannot_start("{e}") }
  all_years = input.read_years(bytes) catch e { fail Failure.rejected(e.reason) }
  years = select(all_years, options.years, options.populations)
  show(years, options)
  warn(bytes, years)
}

fn main() -> u8 {
  options = cli.read<Options>("lorenz") catch e { return cli.report(e) }
  run(options) catch failure {
    (code, message) = match failure {
      :rejected(message) => (u8(1), message)
      :cannot_start(message) => (u8(2), message)
      :write_failed(message) => (u8(3), message)
    }

    return io.report(code, "lorenz: {system.unquoted_line(message)}")
  }

  0
}
