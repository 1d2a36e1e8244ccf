// The command. It's the only module that reads or writes anything.
import cli
import io
import system
import ./input
import ./picture
import ./ranking { Measured }
import ./report
import ./top_share { Percent }
import ./year { Year }

// Finds the range of inequality that published income brackets leave possible. TABLE is a CSV file,
// or - for standard input, with the columns year, lower, upper, filers, income and tax.
data Options {
  table: cli.FileOrDash,
  svg: cli.FileOrDash?,  // draw a picture, which replaces the report if it's printed
  tops: List<Percent>,   // give the share of this top percent in place of 10, 1 and 0.1
  years: List<Text>,     // use only this year
}

Options is cli.Cli {
  table as "TABLE", svg as "--svg FILE", tops as "-t --top PERCENT", years as "-y --year YEAR"
}

const usual_tops: List<Percent> = [10, 1, 0.1]

// Each case holds the message for the user.
type Failure = rejected(Text) | cannot_start(Text) | write_failed(Text)

// The picture is the only file that's written, and only where no table was found.
claim never uses files except [files.read, io.save_or_print]

claim before io.save_or_print(output, _) {
  if output is some(path) { last holds_table(path: path) returned false }
}

// A table that's rejected gives no picture and no report.
claim before picture.draw(_, _) { last input.read_years returned _ }
claim before report.text(_, _) { last input.read_years returned _ }

fn select(years: [Year], wanted: [Text]) -> List<Measured> {
  if wanted.first_where(name => not years.any(year => year.name == name)) is some(missing) {
    fail Failure.cannot_start("the table has no year {missing}")
  }

  years.filter(year => wanted.is_empty() or wanted.has(year.name)).map(year => Measured(year))
}

fn read_table(path: Path?) -> List<u8> {
  reader = io.reader_or_stdin(path)
  reader.read_all()
}

// How much longer a file's header may be than all that was read, as it is if columns were cut out.
const header_allowance = 65_536

// Looks for a header, and not at names or whole contents, so that it also finds the file behind
// `grep … in.csv | lorenz - --svg in.csv`.
fn holds_table(path: Path, table: [u8]) -> Bool {
  stat = io.stat(path) else return false
  if stat.kind is not :file or stat.size == 0 { return false }
  start = io.open(path).read_exact(0, min(stat.size, table.size + header_allowance))
  input.starts_a_table(start else fail io.error(path, :changed))
}

// Prints the picture if there's no path.
fn save_picture(output: Path?, table: [u8], svg: Str) {
  {
    if output is some(path) and holds_table(path, table) {
      fail Failure.cannot_start("--svg would overwrite the table")
    }

    io.save_or_print(output, add => add(svg))
  } catch io.Error(e) {
    fail Failure.write_failed("the picture wasn't saved: {e}")
  }
}

fn run(options: Options) {
  bytes = read_table(options.table.path()) catch e { fail Failure.cannot_start("{e}") }
  all_years = input.read_years(bytes) catch e { fail Failure.rejected(e.reason) }
  years = select(all_years, options.years)
  tops = if options.tops.is_empty() { usual_tops[..] } else { options.tops[..] }

  if options.svg is some(output) {
    save_picture(output.path(), bytes, picture.draw(years, tops))
    if output.path() is none { return }
  }

  io.with_stdout(add => add(report.text(years, tops))) catch e {
    fail Failure.write_failed("the report is incomplete: {e}")
  }
}

fn main() -> u8 {
  options = cli.read<Options>("lorenz") catch e { return cli.report(e) }
  run(options) catch failure {
    (code, message) = match failure {
      :rejected(message) => (u8(1), message)
      :cannot_start(message) => (u8(2), message)
      :write_failed(message) => (u8(3), message)
    }

    return io.report(code, "lorenz: {system.unquoted_line(message)}")
  }

  0
}
