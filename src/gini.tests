import ./census
import ./percentage { Percentage }
import ./samples {
  Earners, closed, estimate_of, every_way, holds, is_about, open_bottom, open_top, plain_gaps,
  whole, year_of,
}
import ./top_share

test "a worked example" {
  // The most equal is 5, 5, 20, 20. The least equal is 0, 10, 10, 30.
  gini = of(year_of([closed(0, 10, 2, 10), open_top(10, 2, 40)]))
  expect is_about(gini, 0.3, 0.3 + 0.05 * 2.0 / 3.0 + 0.1 / 1.5, 0.45)
}

test "brackets of one filer leave no doubt" {
  expect is_about(of(year_of([closed(0, 50, 1, 20), open_top(50, 1, 80)])), 0.3, 0.3, 0.3)
}

test "the real Gini is in range" (earners: Earners) {
  incomes = earners.incomes()
  expect holds(of(earners.published()), plain_gaps(incomes), incomes.size * incomes.sum())
}

test "both ends of the ranges are reached by incomes that the brackets allow" {
  // The averages are whole, so that the most equal version is among the ways that are tried.
  (loss, middle, top) = (each(-2, 0), each(1..=5), each(6, 9))
  year =
    year_of([open_bottom(0, 2, 2 * loss), closed(1, 5, 4, 4 * middle), open_top(6, 3, 3 * top)])

  var ways = List<List<Int>>()
  for poor in every_way(2, -10, 0, 2 * loss) {
    for middling in every_way(4, 1, 5, 4 * middle) {
      for rich in every_way(3, 6, 30, 3 * top) { ways.push(poor + middling + rich) }
    }
  }

  total = ways[0].sum()
  expect spans(of(year), ways.map(way => plain_gaps(way)), 9 * total)
  for count in 0..=9 {
    expect spans(lorenz.share_of_lowest(year, count), ways.map(way => way[..count].sum()), total)
  }

  // The top half is four filers and half of a fifth.
  halves = ways.map(way => 2 * way[5..].sum() + way[4])
  expect spans(top_share.of(year, 50), halves, 2 * total)
}

fn every_way_to_fill(bracket: Bracket) -> List<List<Int>> {
  // No filer of these open brackets can get as far as 50 from zero.
  (low, high) =
    (bracket.limits.lower()?.to_int() else -50, bracket.limits.upper()?.to_int() else 50)
  total = bracket.income.to_int() else panic("samples are small")
  every_way(bracket.people, low, high, total)
}

test "both ends are reached whichever kinds of bracket a year has" {
  bottoms: List<List<Bracket>> = [
    [],
    [open_bottom(0, 1, -1)],
    [open_bottom(1, 3, -3)],
    [closed(-3, 1, 2, -2)],
  ]
  middles: List<List<Bracket>> = [
    [closed(2, 2, 2, 4)],
    [closed(1, 6, 1, 4)],
    [closed(1, 6, 3, 12)],
    [closed(1, 1, 1, 1), closed(1, 3, 2, 4), closed(3, 6, 3, 15)],
  ]
  tops: List<List<Bracket>> = [
    [],
    [open_top(6, 1, 20)],
    [open_top(8, 3, 27)],
    [closed(6, 9, 2, 18)],
  ]
  brackets = bottoms[each(0..4)] + middles[each(0..4)] + tops[each(0..4)]

  var ways: List<List<Int>> = [[]]
  for bracket in brackets {
    ways = ways.flat_map(poorer => every_way_to_fill(bracket).map(members => poorer + members))
  }

  (year, filers, total) = (year_of(brackets), ways[0].size, ways[0].sum())
  expect spans(of(year), ways.map(way => plain_gaps(way)), filers * total)
  for count in 0..=filers {
    expect spans(lorenz.share_of_lowest(year, count), ways.map(way => way[..count].sum()), total)
  }

  for percent in [1, 30, 50, 95] {
    parts = ways.map(way => census.top_share_of(way, 10 * percent).part)
    expect spans(top_share.of(year, Percentage(percent)), parts, 1000 * total)
  }
}

fn spans(range: Range, parts: [Int], total: Int) -> Bool {
  parts.min() is some(least)
    and parts.max() is some(most)
    and range.low.mul(whole(total)) == range.denominator.mul_int(least)
    and range.high.mul(whole(total)) == range.denominator.mul_int(most)
}

test "the estimate is the Gini of the estimated curve" {
  year = year_of([
    open_bottom(0, 1000, -9000),
    closed(0, 100, 1000, 30_000),
    open_top(each(100, 200), 1000, 300_000),
  ])

  var area = 0.0
  for count in 1..3000 {
    area += estimate_of(lorenz.share_of_lowest(year, count)) / 3000.0
  }

  area += 0.5 / 3000.0
  expect (estimate_of(of(year)) - (1.0 - 2.0 * area)).abs() < 0.0002
}
