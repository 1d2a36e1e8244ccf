// Generated filers, the CSV that a tax authority would publish for them, and a plain model of the
// figures that it allows. This uses none of the program's code, so that it can't share a mistake.
import random

// One year, as it's generated. Values are small, so that they often tie or land on a limit.
//
// Unlike `samples.Earners`, this draws the rows first and then their filers, and is published as
// CSV. So it has what only a table can, such as gaps, empty rows and any tax.
pub data Draw {
  lowest_limit: Signed,
  brackets: DrawnBrackets,
  has_open_bottom: Bool,
  has_open_top: Bool,
}

pub type Draws = List<Draw> where 1 <= it.size <= 4
pub type DrawnBrackets = List<DrawnBracket> where it.size <= 5
pub data DrawnBracket { gap_below: Gap?, width: Distance, filers: DrawnFilers }
pub type DrawnFilers = List<DrawnFiler> where it.size <= 5
pub data DrawnFiler { from_limit: Distance, tax: Signed }
pub type Distance = Int where 0 <= it <= 30
pub type Signed = Int where -20 <= it <= 20

// A gap is warned about once it's more than 100 hundredths.
pub table Gap | hundredths: Int {
  tiny        | 1
  under_one   | 99
  one         | 100
  over_one    | 101
  wide        | 250
}

// One year and its non-filers, as they're generated.
pub data DrawnPopulation { draw: Draw, non_filers: NonFilers }
pub type NonFilers = Int where 0 <= it <= 8

// The CSV has just the filers, and the year has everyone. A bracket that would span 0 is published
// as two, since non-filers have no place beside it.
pub fn DrawnPopulation.publish(self) -> Published {
  filers = Census { name: "Y0", rows: @draw.rows().flat_map(row => row.split_at_zero()) }
  Published { csv: publish_years([filers], 0).csv, years: [filers.with_non_filers(@non_filers)] }
}

fn Row.split_at_zero(self) -> List<Row> {
  if not (is_less(@lower, 0) and is_less(0, @upper)) { return [self] }
  (losses, gains) = (@incomes.filter(earned => earned < 0), @incomes.filter(earned => earned >= 0))
  loss_tax = if gains.is_empty() { @tax } else { 0 }
  [
    Row { lower: @lower, upper: 0, incomes: losses, tax: loss_tax },
    Row { lower: 0, upper: @upper, incomes: gains, tax: @tax - loss_tax },
  ]
}

// Any bracket's filers can share this many equally.
const shareable = 60

pub data Row { lower: Int?, upper: Int?, incomes: List<Int>, tax: Int, has_filed: Bool = true }

// A year's rows, poorest first. Some may have no filers.
pub data Census { name: Text, rows: List<Row> }

// The years are in the order in which the CSV first has them.
pub data Published { csv: Text, years: List<Census> }

pub fn publish(draws: [Draw], seed: u64) -> Published {
  years = List.filled_by(draws.size, at => Census { name: "Y{at}", rows: draws[at].rows() })
  publish_years(years, seed)
}

// `seed` shuffles the rows. Every amount is written as that many hundredths.
pub fn publish_years(years: [Census], seed: u64) -> Published {
  var lines = years.flat_map(year => year.rows.map(row => "{year.name},{row.cells()}"))
  var rng = random.new(seed)
  rng.shuffle(edit lines)
  Published {
    csv: "year,lower,upper,filers,income,tax\n{lines.join("\n")}\n",
    years: years.sorted_by(year => {
      lines.find_where(line => line.starts_with(year.name)) else panic("every year has a row")
    }),
  }
}

fn Draw.rows(self) -> List<Row> {
  var rows = List<Row>(), limit: Int = @lowest_limit
  for at, drawn in @brackets {
    would_repeat = at > 0 and drawn.width == 0 and @brackets[at - 1].width == 0
    lower = limit + (drawn.gap_below?.hundredths else Int(would_repeat))
    limit = lower + drawn.width
    offsets = drawn.filers.map(filer => Int(filer.from_limit))
    tax = drawn.filers.sum(filer => Int(filer.tax))
    rows.push(
      if @has_open_bottom and at == 0 {
        Row { lower: none, upper: limit, incomes: offsets.map(offset => limit - offset), tax }
      } else {
        Row {
          lower,
          upper: limit,
          incomes: offsets.map(offset => lower + offset % (drawn.width + 1)),
          tax,
        }
      }
    )
  }

  // A year needs a total above zero. This one is barely so, which makes its losses' shares large.
  total = rows.sum(row => row.incomes.sum())
  if total <= 0 {
    richest = max(limit + 1, 1 - total)
    rows.push(Row { lower: limit + 1, upper: richest, incomes: [richest], tax: 7 })
  }

  edit top = rows[rows.size - 1]
  if @has_open_top and top.lower is not none { top.upper = none }
  rows
}

fn Row.cells(self) -> Text {
  (lower, upper) = (@lower.map(money) else "", @upper.map(money) else "")
  "{lower},{upper},{@incomes.size},{money(@incomes.sum())},{money(@tax)}"
}

pub fn Row.label(self) -> Text {
  if not @has_filed { return "Non-filers" }
  match (@lower, @upper) {
    (some(lower), some(upper)) => "{money(lower)} to {money(upper)}"
    (some(lower), none) => "{money(lower)} or more"
    (none, some(upper)) => "{money(upper)} or less"
    (none, none) => panic("a bracket has a limit")
  }
}

pub fn money(hundredths: Int) -> Text { pointed(hundredths, 2).without_trailing_zeros() }

fn pointed(units: Int, places: Int) -> Text {
  (size, one) = (units.abs(), 10.pow(places))
  "{if units < 0 { "-" } else { "" }}{size / one}.{(size % one).zero_pad(places)}"
}

pub fn Census.occupied(self) -> List<Row> { @rows.filter(row => not row.incomes.is_empty()) }

// Adds people with no income and no tax, ahead of the brackets from 0 up. They aren't published.
pub fn Census.with_non_filers(self, count: Int) -> Census {
  added = Row { lower: 0, upper: 0, incomes: List.filled(count, 0), tax: 0, has_filed: false }
  (losses, others) =
    (@rows.filter(row => is_less(row.lower, 0)), @rows.filter(row => not is_less(row.lower, 0)))
  Census { name: @name, rows: losses + [added] + others }
}

pub fn Census.tax(self) -> Int { @rows.sum(row => row.tax) }

// The warnings that a year is owed.
pub fn Census.warnings(self) -> Text {
  gaps = @stretches().map(each => "no row covers incomes {each}")
  taxes = @rows
    .filter(row => 0 < row.incomes.sum() < row.tax)
    .map(row => "the bracket {row.label()} has more tax than income")
  (gaps + taxes).map(each => "lorenz: warning: year {@name}: {each}\n").join("")
}

// Instead of looking at neighbours, this tries every limit and every pair of limits against all the
// rows.
fn Census.stretches(self) -> List<Text> {
  (lowers, uppers) = (@rows.filter_map(row => row.lower), @rows.filter_map(row => row.upper))
  var stretches = List<Text>()
  for end in lowers {
    if end > 100 and not @reaches_into(none, end) { stretches.push_unique("below {money(end)}") }
  }

  for start in uppers.sorted() {
    for end in lowers {
      if end - start > 100 and not @reaches_into(start, end) {
        stretches.push_unique("between {money(start)} and {money(end)}")
      }
    }

    if not @reaches_into(start, none) { stretches.push_unique("above {money(start)}") }
  }

  stretches
}

fn Census.reaches_into(self, start: Int?, end: Int?) -> Bool {
  @rows.any(row => is_less(start, row.upper) and is_less(row.lower, end))
}

// A missing limit is endless.
fn is_less(lower: Int?, upper: Int?) -> Bool {
  if lower is some(low) and upper is some(high) { low < high } else { true }
}

// What the filers really earned, lowest first.
pub fn Census.incomes(self) -> List<Int> { @rows.flat_map(row => row.incomes).sorted() }

// Everyone earns their bracket's average, in a unit that's small enough to make it whole.
pub fn Census.most_equal(self) -> List<Int> {
  @rows.flat_map(row => row.incomes.map(_ => row.incomes.sum() * shareable / row.incomes.size))
}

pub fn Census.least_equal(self) -> List<Int> { @rows.flat_map(row => row.spread_out()).sorted() }

// Each filer gives those after them as much as the limits allow.
fn Row.spread_out(self) -> List<Int> {
  var incomes = copy @incomes
  for giver in 0..incomes.size {
    for taker in reverse giver + 1..incomes.size {
      spare = @lower.map(lower => incomes[giver] - lower)
      room = @upper.map(upper => upper - incomes[taker])
      gift = [spare, room].filter_map(most => most).min() else panic("a bracket has a limit")
      incomes[giver] -= gift
      incomes[taker] += gift
    }
  }

  incomes
}

// `whole` is positive.
pub data Ratio { part: Int, whole: Int }

pub fn gini_of(incomes: [Int]) -> Ratio {
  Ratio {
    part: incomes.sum(a => incomes.sum(b => (a - b).abs())),
    whole: 2 * incomes.size * incomes.sum(),
  }
}

// With a thousand copies of each filer, no cut falls partway through one.
pub fn top_share_of(incomes: [Int], thousandths: Int) -> Ratio {
  var wanted = incomes.size * thousandths, part = 0
  for earned in reverse incomes {
    copies = min(wanted, 1000)
    part += copies * earned
    wanted -= copies
  }

  Ratio { part, whole: 1000 * incomes.sum() }
}

// A group, in thousandths of the filers.
pub data Portion { from: Thousandths, to: Thousandths } where from < to
pub type Thousandths = Int where 0 <= it <= 1000

pub fn share_of(incomes: [Int], group: Portion) -> Ratio {
  (wider, above) =
    (top_share_of(incomes, 1000 - group.from), top_share_of(incomes, 1000 - group.to))
  Ratio { part: wider.part - above.part, whole: wider.whole }
}

// The income of the first filer who has any part in a group, in the table's unit. `incomes` may be
// in any unit, such as `most_equal`'s.
pub fn Census.lowest_income(self, incomes: [Int], group: Portion) -> Ratio {
  parts = incomes.sum() / @incomes().sum()
  Ratio { part: incomes[incomes.size * group.from / 1000], whole: 100 * parts }
}

// The least and the most that a figure can be. It has to be a weighted sum of the sorted incomes,
// so that each bracket can be searched alone, and only at the corners of what it allows.
pub fn Census.extremes_of(self, figure: fn([Int]) -> Ratio) -> (Ratio, Ratio) {
  var lowest = @most_equal(), highest = @most_equal(), start = 0
  for row in @occupied() {
    end = start + row.incomes.size
    for corner in row.corners() {
      lower = lowest[..start] + corner + lowest[end..]
      if figure(lower).is_at_most(figure(lowest)) { lowest = lower }
      higher = highest[..start] + corner + highest[end..]
      if figure(highest).is_at_most(figure(higher)) { highest = higher }
    }

    start = end
  }

  (figure(lowest), figure(highest))
}

// Every way to put some filers on each limit and share the rest equally, in `most_equal`'s unit.
fn Row.corners(self) -> List<List<Int>> {
  (filers, lower, upper) = (@incomes.size, shareable * (@lower else 0), shareable * (@upper else 0))
  var corners = List<List<Int>>()
  for on_lower in 0..(if @lower is none { 1 } else { filers }) {
    for on_upper in 0..(if @upper is none { 1 } else { filers - on_lower }) {
      others = filers - on_lower - on_upper
      middle = (shareable * @incomes.sum() - on_lower * lower - on_upper * upper) / others
      if (@lower is none or lower <= middle) and (@upper is none or middle <= upper) {
        corners.push(
          List.filled(on_lower, lower) + List.filled(others, middle) + List.filled(on_upper, upper)
        )
      }
    }
  }

  corners
}

pub fn Census.ranks_above(self, other: Census) -> Bool {
  not gini_of(@most_equal()).is_at_most(gini_of(other.least_equal()))
}

pub fn Ratio.float(self) -> F64 { F64(@part) / F64(@whole) }

pub fn Ratio.decimal(self, places: Int, rounding: Round) -> Text {
  pointed(@part.mul_div(10.pow(places), @whole, rounding) else panic("values are small"), places)
}

pub fn Ratio.percentage(self, rounding: Round) -> Text {
  "{Ratio { part: 100 * @part, whole: @whole }.decimal(2, rounding)}%"
}

// Reads a printed figure, such as 0.4500 or -12.50%.
pub fn read_figure(text: Str) -> Ratio {
  (units, some(decimals)) = text.trim_suffix("%").cut('.') else panic("a figure has a point")
  Ratio {
    part: "{units}{decimals}".to_int() else panic("a figure is a number"),
    whole: 10.pow(decimals.size) * if text.ends_with("%") { 100 } else { 1 },
  }
}

pub fn Ratio.is_at_most(self, other: Ratio) -> Bool { @part * other.whole <= other.part * @whole }
