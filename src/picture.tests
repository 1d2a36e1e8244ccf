// These tests take tables from their CSV to the picture, and read that back. Most are generated.
import random
import server/scenarios { CommandResult, read_file, run_command }
import ./census { Census, DrawnPopulation, Draws, Portion, gini_of }
import ./command { example, header, with_tool }
import ./drawing { Drawing }
import ./group { Group }
import ./input
import ./population
import ./report
import ./samples { group_of }
import ./top_share { TopPercent }

const tops: List<TopPercent> = [62.5, 10]

// Every section below the key.
fn sections_for(csv: Str, groups: [Group] = []) -> List<Drawing> {
  drawing.sections_of(draw(Findings(input.read_years(csv), tops, groups)))[1..]
}

// A point for every number of filers.
fn curve_of(incomes: [Int]) -> List<Point> {
  List.filled_by(incomes.size + 1, count => {
    Point { x: F64(count) / F64(incomes.size), y: F64(incomes[..count].sum()) / F64(incomes.sum()) }
  })
}

// A point for every boundary, given an amount for each bracket that has filers.
fn at_boundaries(year: Census, amounts: [Int]) -> List<Point> {
  if amounts.sum() <= 0 { return [] }
  (across, up) = (curve_of(year.occupied().map(row => row.incomes.size)), curve_of(amounts))
  List.filled_by(across.size, i => Point { x: across[i].y, y: up[i].y })
}

fn heights_above(base: [Point], curve: [Point]) -> List<Point> {
  List.filled_by(curve.size, i => Point { x: curve[i].x, y: curve[i].y - base[i].y })
}

fn check_shaded_range(plot: Drawing, most: [Point], estimate: [Point], least: [Point]) {
  expect plot.shows("most-equal", most)
  expect plot.shows("estimate", estimate)
  expect plot.shows("least-equal", least)
  expect plot.shows("range", most + least.reversed())
}

fn check_plots(published: census.Published) {
  years = samples.years_of(published)
  sections = copy drawing.sections_of(draw(Findings(years, tops, [])))[1..]
  expect sections.size == published.years.size + Int(published.years.size > 1)

  for at, year in published.years {
    (plot, magnified) = sections.last_items(years.size)[at].plots()
    (most, least) = (curve_of(year.most_equal()), curve_of(year.least_equal()))
    estimate = trace.of(years[at]).estimate  // Its shape is tested in lorenz.tests.
    for i, real in curve_of(year.incomes()) {
      expect least[i].y <= real.y <= most[i].y and least[i].y <= estimate[i].y <= most[i].y
    }

    boundaries = at_boundaries(year, year.occupied().map(row => row.incomes.sum()))
    check_shaded_range(plot, most, estimate, least)
    expect plot.shows("boundary", boundaries)
    expect plot.shows("equality", [Point { x: 0.0, y: 0.0 }, Point { x: 1.0, y: 1.0 }])

    tax = at_boundaries(year, year.occupied().map(row => row.tax))
    expect plot.shows("tax", tax) and plot.shows("tax-boundary", tax)
    expect plot.words().has("No tax curve: total tax isn't above zero") == (year.tax() <= 0)

    around = [most, estimate, least].map(curve => heights_above(estimate, curve))
    check_shaded_range(magnified, around[0], around[1], around[2])
    expect magnified.shows("boundary", heights_above(boundaries, boundaries))
  }
}

// Pixels on the page, for a panel that's just below the key.
fn in_first_panel(pixels: [(F64, F64)]) -> List<Point> {
  pixels.map(((x, y)) => Point { x, y: 96.0 + y })
}

test "the picture draws income and tax through the published totals" with scenarios {
  with_tool(() => {
    drawn = run_command("in.csv --year A --svg -").stdout
    expect drawn.starts_with("<svg ") and drawn.ends_with("</svg>\n")

    // The plot is 480 pixels square, with its origin at 90,544. Half of A's filers hold a fifth of
    // its income, and pay a ninth of its tax.
    (plot, _) = drawing.sections_of(drawn)[1].plots()
    start = (90.0, 544.0)
    half = (330.0, 448.0)
    end = (570.0, 64.0)
    most = in_first_panel([start, (210.0, 496.0), half, (450.0, 256.0), end])
    least = in_first_panel([start, (210.0, 544.0), half, (450.0, 352.0), end])
    estimate = in_first_panel([start, (210.0, 520.0), half, (450.0, 335.53), end])
    expect plot.points_of("tax") == in_first_panel([start, (330.0, 490.67), end])
    expect plot.points_of("most-equal") == most
    expect plot.points_of("least-equal") == least
    expect plot.points_of("estimate") == estimate
    expect plot.points_of("range") == most + least.reversed()
  })
}

test "each year's plots show its own curves, within their axes" (draws: Draws, seed: u64) {
  check_plots(census.publish(draws, seed))
}

test "the plots cover the whole population" (drawn: DrawnPopulation) {
  check_plots(drawn.publish())
}

test "a year with a population says so, in its summary and on its axis" {
  year = input.read_years("{header}2024,0,,8,1000,150")[0]
  people = each(8, 10)
  words =
    drawing.sections_of(draw(Findings([population.add_to(year, people)], tops, [])))[1].words()
  expect words[1] == "8 filers in a population of {people}, income 1,000, tax 150"
  expect words.has("Lowest-earning share of people")
  expect not words[2..].any(each => each.contains("filers"))
}

test "losses and refunds stay on the plot" {
  // The least equal curve dips further than the most equal, and tax may go below both, or above 1.
  (poor_tax, rich_tax) = each((1, 1), (-90, 100), (100, -90))
  rows: List<census.Row> = [
    census.Row { lower: none, upper: 30, incomes: [-20, 0, 10], tax: poor_tax },
    census.Row { lower: 30, upper: none, incomes: [40], tax: rich_tax },
  ]

  check_plots(census.publish_years([Census { name: "Y0", rows }], 0))
}

test "the picture gives the same figures as the report" with scenarios {
  with_tool(() => {
    words = drawing.sections_of(run_command("in.csv --year A --top 12.5 --svg -").stdout)[1].words()
    expect words.join("|").contains(
      "Estimate|At least|At most|Gini|0.4000|0.3000|0.4500|Top 12.5% share|28.28%|20.00%|30.00%"
    )
  })
}

test "the picture compares years as the report does, if there are several" with scenarios {
  with_tool(() => {
    words = drawing.sections_of(run_command("in.csv --svg -").stdout)[1].words().join("|")
    expect words.contains("|A|0.4000 (0.3000 to 0.4500)|B|0.4500 (0.4500 to 0.4500)|")
    expect words.ends_with(
      "|A is more unequal than D.|B is more unequal than D."
        + "|B can't be ranked against A: the ranges overlap.|C is more unequal than A, B and D."
    )
    expect not run_command("in.csv --year A --svg -").stdout.contains("Years compared")
  })
}

test "a year's name can't add markup to the picture" with scenarios {
  with_tool(() => {
    drawn = run_command("- --svg -", input: header + "<b>&,0,9,1,5,0").stdout
    expect drawn.contains("&lt;b&gt;&amp;") and not drawn.contains("<b>")
  })
}

fn check_words(csv: Str) {
  (years, sections) = (input.read_years(csv), sections_for(csv))
  printed = report.text(Findings(years, tops, []))
  paragraphs = printed.split_text("\n\n").map(paragraph => paragraph.words().list().join(" "))
  for at, panel in sections.last_items(years.size) {
    words = panel.words()
    expect "{words[0]}: {words[1]}" == paragraphs[3 * at]
    expect words.join(" ").ends_with(paragraphs[3 * at + 2].trim_prefix("Measure"))
  }

  if years.size == 1 { return }
  ginis = paragraphs[3 * years.size].trim_prefix("Gini by year Estimate At least At most")
  compared = sections[0].words().join(" ").replace("(", "").replace(" to ", " ").replace(")", "")
  expect compared.ends_with("{ginis} {paragraphs[3 * years.size + 1]}")
}

test "every year's figures and verdicts are the report's" (draws: Draws, seed: u64) {
  check_words(census.publish(draws, seed).csv)
}

test "the comparison has enough places to show the gap behind a verdict" {
  csv = "{header}X,0,1,1,1,0\nX,1,,1,2,0\nY,0,1,1,1,0\nY,1,,1,2.0001,0"
  check_words(csv)
  expect sections_for(csv)[0].words().last_items(5).join("|")
    == "X|0.166667 (0.166666 to 0.166667)|Y|0.166678 (0.166677 to 0.166678)"
      + "|Y is more unequal than X."
}

test "each year's bar spans its own Gini range, beside its name" (draws: Draws, seed: u64) {
  published = census.publish(draws + [draws[0]], seed)
  compared = sections_for(published.csv)[0]
  scale = compared.across(1.0)
  for at, year in published.years {
    (name, bar) = (compared.of_class("strong")[at], compared.of_class("gini-range")[at].points)
    expect name.words == year.name and bar.all(end => end.y == name.points[0].y - 4.0)
    expect scale.shows(bar[0].x, gini_of(year.most_equal()).float())
    expect scale.shows(bar[1].x, gini_of(year.least_equal()).float())
    expect compared.of_class("gini-estimate")[at].points.all(end => bar[0].x <= end.x <= bar[1].x)
  }
}

test "no section runs into the next, or off the page" (
  draws: Draws,
  top_count: census.Distance,
  has_deciles: Bool,
  given: Portion?,
) {
  groups = group.chosen(has_deciles, [given].filter_map(each => each.map(group_of)))
  picture = draw(
    Findings(
      input.read_years(census.publish(draws, 0).csv),
      List.filled(top_count, tops[0]),
      groups,
    )
  )
  var bottom = 0.0
  for section in drawing.sections_of(picture) {
    heights = section.shapes.flat_map(shape => shape.points.map(point => point.y))
    expect heights.all(y => y > bottom)
    for y in heights { bottom = max(bottom, y) }
  }

  expect 0.0 < bottom < drawing.height_of(picture)
}

test "the key names each kind of line" {
  key = drawing.sections_of(draw(Findings([], tops, [])))[0].shapes[1..]
  expect key.chunks(2).map(entry => "{entry[0].class}: {entry[1].words}") == [
    "boundary: Published total",
    "estimate: Estimated income",
    "range-key: Possible range",
    "most-equal: Most equal",
    "least-equal: Least equal",
    "tax: Tax, known only at the rings",
    "equality: Perfect equality",
  ]
}

fn paragraphs_of(csv: Str, groups: [Group]) -> List<Text> {
  printed = report.text(Findings(input.read_years(csv), tops, groups))
  printed.split_text("\n\n").map(paragraph => paragraph.words().list().join(" "))
}

test "each year's tables about groups are the report's" (
  draws: Draws,
  seed: u64,
  a: Portion,
  b: Portion,
) {
  (csv, groups) = (census.publish(draws, seed).csv, [a, b].map(group_of))
  paragraphs = paragraphs_of(csv, groups)
  for at, panel in sections_for(csv, groups).last_items(draws.size) {
    tables = paragraphs[5 * at + 2..5 * at + 5].join(" ")
    expect panel.words().join(" ").ends_with(tables.trim_prefix("Measure"))
  }
}

// Whether the words on each line keep apart and on the page, at 8 pixels to a character.
fn has_room(section: Drawing) -> Bool {
  boxes = section.shapes.filter(shape => not shape.words.is_empty()).map(shape => {
    (point, length) = (shape.points[0], 8.0 * F64(shape.words.size))
    shift = if shape.class.contains("end") {
      1.0
    } else if shape.class.contains("middle") {
      0.5
    } else {
      0.0
    }

    (point.y, point.x - shift * length, point.x + (1.0 - shift) * length)
  })

  boxes.all(((y, left, right)) => {
    0.0 <= left
      and right <= 1080.0
      and boxes.count(other => (other.0 - y).abs() < 14.0 and other.1 < right and left < other.2)
        == 1
  })
}

test "the tables about groups make room for long labels and large incomes" {
  income = each("50", "5000000", "5000000000000000000")
  groups =
    group.chosen(true, [each(Group { from: 0, to: 50 }, Group { from: 99.999998, to: 99.999999 })])
  shapes = sections_for("{header}Y,0,,2,{income},0", groups)[0].shapes
  start = shapes.find_where(shape => shape.words == "Share of income") else panic("it has a title")
  expect has_room(Drawing { shapes: shapes[start..] })
  expect shapes[..start].all(
    shape => shape.points.all(point => point.y < shapes[start].points[0].y - 20.0)
  )
}

test "each group's comparison has the report's figures and sentences" (
  draws: Draws,
  seed: u64,
  a: Portion,
  b: Portion,
) {
  (csv, groups) = (census.publish(draws + [draws[0]], seed).csv, [a, b].map(group_of))
  sections = sections_for(csv, groups)
  paragraphs = copy paragraphs_of(csv, groups).last_items(4)
  expect sections.size == 3 + draws.size + 1
  for i, compared in sections[1..3] {
    (heading, some(rows)) =
      paragraphs[2 * i].cut_text(" Estimate At least At most") else panic("a table has a header")
    expect compared.words()[0] == heading
    words = compared.words().join(" ").replace("(", "").replace(")", "")
    expect words.replace("% to ", "% ")
      .ends_with("{rows} {paragraphs[2 * i + 1]}".replace("% to ", "% "))
  }
}

test "each year's bar spans its own range for the group's share" (
  draws: Draws,
  seed: u64,
  portion: Portion,
) {
  published = census.publish(draws + [draws[0]], seed)
  compared = sections_for(published.csv, [group_of(portion)])[1]
  scale = compared.across(100.0)
  for at, year in published.years {
    (name, bar) = (compared.of_class("strong")[at], compared.of_class("gini-range")[at].points)
    (least, most) = year.extremes_of(incomes => census.share_of(incomes, portion))
    expect name.words == year.name and bar.all(end => end.y == name.points[0].y - 4.0)
    expect scale.shows(bar[0].x, least.float()) and scale.shows(bar[1].x, most.float())
    expect compared.of_class("gini-estimate")[at].points.all(end => bar[0].x <= end.x <= bar[1].x)
  }
}

test "shares with many places keep clear of their bars and of the scale's labels" {
  name = each("Y", "The year that ran from April 2023 to March 2024")
  rows = "X,0,1,1,1,0\nX,1,,1,2,0\n{name},0,1,1,1,0\n{name},1,,1,2.000001,0"
  csv = "{header}{rows}"
  compared = sections_for(csv, [Group { from: 0, to: 50 }])[1]
  figures = compared.of_class("end")[0].words
  expect figures == "33.333333% (33.333333% to 33.333334%)"
  expect compared.points_of("grid").all(point => point.x < 1040.0 - 8.0 * F64(figures.size))
  expect has_room(compared)
}

test "a narrow group's bars are far enough apart to see its verdict" {
  csv = "{header}X,0,1,1,1,0\nX,1,,1,2,0\nY,0,1,1,1,0\nY,1,,1,9,0"
  compared = sections_for(csv, [Group { from: 0, to: 0.000001 }])[1]
  bars = compared.of_class("gini-range")
  expect bars[0].points[0].x - bars[1].points[1].x > 100.0 and has_room(compared)
}

// What a reader sees as one character.
table Glyph | characters: Str      | columns: Int {
  letter    | "a"                  | 1
  digit     | "7"                  | 1
  accented  | "e\u{301}"           | 1
  wide      | "\u{5e74}"           | 2
  flag      | "\u{1f1ec}\u{1f1e7}" | 2
  family    | "\u{1f468}\u{200d}\u{1f469}\u{200d}\u{1f467}" | 2
}

fn spelled(glyphs: [Glyph]) -> Text { glyphs.map(glyph => glyph.characters).join("") }

fn columns_of(glyphs: [Glyph]) -> Int { glyphs.sum(glyph => glyph.columns) }

fn bar_name(label: [Glyph]) -> Text {
  if columns_of(label) <= 40 { return spelled(label) }
  var start = label, end = label
  while columns_of(start) > 19 { start = start[..start.size - 1] }
  while columns_of(end) > 20 { end = end[1..] }
  "{spelled(start)}…{spelled(end)}"
}

test "a bar's name keeps both ends of its label, and splits no character" (seed: u64) {
  var rng = random.new(seed), label = List<Glyph>()
  while columns_of(label) < 44 {
    label.push(Glyph.all[rng.below(Glyph.all.size)])
    if columns_of(label) < 39 { continue }
    csv = "{header}X,0,,1,1,0\n{spelled(label)},0,,1,1,0\n"
    for compared in sections_for(csv, [Group { from: 0, to: 50 }])[..2] {
      expect compared.of_class("strong").map(name => name.words) == ["X", bar_name(label)]
    }
  }
}

test "long labels that differ at their ends give their bars different names" with scenarios {
  first = "Income of individuals before tax in tax year 2014/15"
  second = "Income of individuals before tax in tax year 2024/25"
  lines = example.lines().filter(line => not line.starts_with("2019,"))
  table = "{lines.join("\n")}\n".replace("\n2014", "\n{first}").replace("\n2024", "\n{second}")
  edited_picture = """
    <svg xmlns="http://www.w3.org/2000/svg" width="1080" height="710" viewBox="0 0 1080 710">
    <title>Lorenz curves from income brackets</title>
    <text x="32" y="46">My caption</text>
    </svg>

    """

  expected = """
    {first}: 1,213,867 filers, income 45,330,204,370, tax 6,710,042,631

    Up to and including    Filers   Income      Tax
    0 to 15,000            22.42%    6.21%    1.01%
    15,000 to 40,000       70.13%   38.90%   18.55%
    40,000 to 80,000       91.73%   70.66%   50.18%
    80,000 to 200,000      99.16%   93.10%   84.40%
    200,000 to 1,000,000   99.99%   99.71%   99.15%
    1,000,000 or more     100.00%  100.00%  100.00%

    Measure        Estimate  At least  At most
    Gini             0.4343    0.3963   0.4533
    Top 10% share    32.92%    31.88%   33.05%

    Share of income  Estimate  At least  At most
    0% to 50%          21.21%    17.34%   25.11%

    Lowest income  Estimate  At least    At most
    0% to 50%          0.06      0.00  10,336.08

    {second}: 1,350,385 filers, income 83,691,297,411, tax 18,154,356,629

    Up to and including    Filers   Income      Tax
    0 to 15,000            15.47%    2.55%    0.28%
    15,000 to 40,000       53.71%   18.81%    6.34%
    40,000 to 80,000       79.72%   42.47%   22.72%
    80,000 to 200,000      95.75%   73.27%   55.82%
    200,000 to 1,000,000   99.85%   95.37%   90.80%
    1,000,000 or more     100.00%  100.00%  100.00%

    Measure        Estimate  At least  At most
    Gini             0.5243    0.4973   0.5378
    Top 10% share    41.18%    37.77%   44.26%

    Share of income  Estimate  At least  At most
    0% to 50%          16.50%    16.41%   17.24%

    Lowest income  Estimate  At least    At most
    0% to 50%          0.08      0.00  10,207.89

    Gini by year                                          Estimate  At least  At most
    {first}    0.4343    0.3963   0.4533
    {second}    0.5243    0.4973   0.5378

    {second} is more unequal than {first}.

    0% to 50% by year                                     Estimate  At least  At most
    {first}    21.21%    17.34%   25.11%
    {second}    16.50%    16.41%   17.24%

    The share of 0% to 50% is larger in {first} than in {second}.

    """

  with_tool(() => {
    scenarios.write_file("p.svg", edited_picture)
    expect run_command("- --top 10 --group 0-50 --svg p.svg", input: table)
      == CommandResult { stdout: expected }
    for compared in drawing.sections_of(read_file("p.svg") else "")[1..3] {
      expect compared.of_class("strong").map(name => name.words)
        == ["Income of individua… in tax year 2014/15", "Income of individua… in tax year 2024/25"]
    }
  })
}
