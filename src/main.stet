// The command. It's the only module that reads or writes anything.
import cli
import io
import system
import ./coverage
import ./group { Group }
import ./input
import ./picture
import ./population { Population }
import ./ranking { Measured }
import ./report
import ./svg
import ./top_share { Percent }
import ./year { Year, appearance }

// Finds the range of inequality that published income brackets leave possible. TABLE is a CSV file,
// or - for standard input, with the columns year, lower, upper, filers, income and tax.
data Options {
  table: cli.FileOrDash,
  svg: cli.FileOrDash?,  // draw a picture, which replaces the report if it's printed
  tops: List<Percent>,   // give the share of this top percent in place of 10, 1 and 0.1
  groups: List<Group>,   // give the share and the lowest income of the filers between two percents
  deciles: Bool,         // do that for the ten groups 0-10 to 90-100
  years: List<Text>,     // use only this year

  // count everyone in this year's population, whether they filed or not
  populations: List<Population>,
}

Options is cli.Cli {
  table as "TABLE",
  svg as "--svg FILE",
  tops as "-t --top PERCENT",
  groups as "--group FROM-TO",
  years as "-y --year YEAR",
  populations as "--population YEAR=N"
}

const usual_tops: List<Percent> = [10, 1, 0.1]

// Each case holds the message for the user.
type Failure = rejected(Text) | cannot_start(Text) | write_failed(Text)

// The picture is the only file that's written, and never over a table or another drawing.
claim never uses files except [files.read, io.save_or_print]

claim before io.save_or_print(output, _) {
  if output is some(path) { last is_safe_to_replace(path: path) returned true }
}

// A table that's rejected gives no picture and no report.
claim before picture.draw(_, _, _) { last input.read_years returned _ }
claim before report.text(_, _, _) { last input.read_years returned _ }

fn select(years: [Year], wanted: [Text], populations: [Population]) -> List<Measured> {
  names = wanted.map(appearance)
  known = years.map(year => appearance(year.name))
  named = names + populations.map(each => appearance(each.year))
  if named.first_where(name => not known.has(name)) is some(missing) {
    fail Failure.cannot_start("the table has no year {missing}")
  }

  chosen = years.filter(year => names.is_empty() or names.has(appearance(year.name)))
  shown = population.apply(chosen, populations) catch e { fail Failure.cannot_start(e.reason) }
  shown.map(year => Measured(year))
}

fn read_table(path: Path?) -> List<u8> {
  reader = io.reader_or_stdin(path)
  reader.read_all()
}

// Any other file could be someone's drawing, or the table in some form, as in
// `gunzip < in.gz | lorenz - --svg in.gz`.
fn is_safe_to_replace(path: Path) -> Bool {
  claim never uses files except [files.read]

  // Only an earlier picture may be lost.
  claim every contents: List<u8> {
    if succeeds and result and io.holds(path.display(), contents) and not is_picture(contents) {
      any io.stat(asked) returned found {
        asked == path and not (found is some(file) and file.kind is :file and file.size > 0)
      }
    }
  }

  stat = io.stat(path) else return true
  stat.kind is not :file or stat.size == 0 or holds_picture(path)
}

// The rule in README.md.
spec fn is_picture(contents: [u8]) -> Bool {
  first_break = contents.find('\n') else return false
  contents.starts_with(`<svg xmlns="http://www.w3.org/2000/svg"`)
    and is_line_at(contents, first_break + 1, "<title>Lorenz curves from income brackets</title>")
}

spec fn is_line_at(contents: [u8], at: Int, line: [u8]) -> Bool {
  end = at + line.size
  is_at(contents, at, line)
    and (end == contents.size or is_at(contents, end, "\n") or is_at(contents, end, "\r\n"))
}

spec fn is_at(contents: [u8], at: Int, text: [u8]) -> Bool {
  0 <= at <= contents.size and contents[at..].starts_with(text)
}

fn holds_picture(path: Path) -> Bool {
  claim never uses files except [files.read]
  claim every contents: List<u8> {
    if succeeds and io.holds(path.display(), contents) { result == is_picture(contents) }
  }

  file = io.open(path)
  if not has_at(file, 0, svg.opening) { return false }
  first_break = find_line_break(file) else return false
  end = first_break + 1 + picture.title_line.size
  has_at(file, first_break + 1, picture.title_line)
    and (file.size() == end or has_at(file, end, "\n") or has_at(file, end, "\r\n"))
}

fn has_at(file: io.File, at: Int, text: Str) -> Bool {
  require at >= 0 and not text.is_empty()
  claim never uses files except [files.read]
  claim every contents: List<u8> {
    if succeeds and io.holds(file.name, contents) { result == is_at(contents, at, text) }
  }

  file.read_exact(at, text.size) is some(found) and found == text.bytes
}

// Another program's drawing may be one huge line, so this doesn't keep what it has read.
fn find_line_break(file: io.File) -> Int? {
  claim never uses files except [files.read]
  claim every contents: List<u8> {
    if succeeds and io.holds(file.name, contents) { result == contents.find('\n') }
  }

  var reader = file.reader()
  while reader.fill(1) > 0 {
    invariant reader.name == file.name and reader.end == system.no_limit
    invariant every contents: List<u8> {
      if io.holds(file.name, contents) {
        reader.position() <= contents.size
          and every at in 0..reader.position() { contents[at] != '\n' }
      }
    }

    if reader.buffered().find('\n') is some(at) { return reader.position() + at }
    reader.skip(reader.buffered().size)
  }

  none
}

// Returns none for standard output, under any of its names.
fn picture_file(output: cli.FileOrDash) -> Path? {
  path = try output.path()
  if io.is_same_file(path, "/dev/stdout") { none } else { path }
}

// Prints the picture if there's no path.
fn save_picture(output: Path?, drawn: Str) {
  if output is some(path) and not is_safe_to_replace(path) {
    fail Failure.cannot_start("--svg would overwrite a file that isn't an earlier picture")
  }

  io.save_or_print(output, add => add(drawn))
}

fn show(years: [Measured], options: Options) {
  tops = if options.tops.is_empty() { usual_tops[..] } else { options.tops[..] }
  groups = group.chosen(options.deciles, options.groups)

  if options.svg is some(output) {
    {
      file = picture_file(output)
      save_picture(file, picture.draw(years, tops, groups))
      if file is none { return }
    } catch io.Error(e) {
      fail Failure.write_failed("the picture wasn't saved: {e}")
    }
  }

  io.with_stdout(add => add(report.text(years, tops, groups))) catch e {
    fail Failure.write_failed("the report is incomplete: {e}")
  }
}

// This doesn't use the log, which would cut a long label short.
fn warn(years: [Measured]) {
  for warning in years.flat_map(each => coverage.warnings(each.year)) {
    io.print_error("lorenz: warning: {warning}")
  }
}

fn run(options: Options) {
  // Warnings are about the years that were shown, and come last. A run that fails gives none.
  claim before warn(years) { last show(years: years) returned _ }
  claim before show(_, _) { not warn called }
  claim warn.calls.size == Int(succeeds)
  claim never uses Stderr except [warn]

  bytes = read_table(options.table.path()) catch e { fail Failure.cannot_start("{e}") }
  all_years = input.read_years(bytes) catch e { fail Failure.rejected(e.reason) }
  years = select(all_years, options.years, options.populations)
  show(years, options)
  warn(years)
}

fn main() -> u8 {
  options = cli.read<Options>("lorenz") catch e { return cli.report(e) }
  run(options) catch failure {
    (code, message) = match failure {
      :rejected(message) => (u8(1), message)
      :cannot_start(message) => (u8(2), message)
      :write_failed(message) => (u8(3), message)
    }

    return io.report(code, "lorenz: {system.unquoted_line(message)}")
  }

  0
}
