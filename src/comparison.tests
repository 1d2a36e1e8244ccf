import ./findings { Findings }
import ./samples { closed, open_bottom, open_top, year_of }
import ./year { Year }

fn drawn(years: [Year]) -> Text {
  page.document([draw(Findings(years, [], []).comparisons[0])])
}

test "bars share one scale, so ranges that touch are seen to" {
  // The Ginis are 0.3 to 0.45, and exactly 0.45. The scale puts 0.28 at pixel 80, and 0.46 at 800.
  picture = drawn([
    year_of([closed(0, 10, 2, 10), open_top(10, 2, 40)]),
    year_of([closed(0, 10, 1, 5), open_top(10, 1, 95)]),
  ])

  expect picture.contains(`"gini-range" points="160,69 760,69"`)
  expect picture.contains(`"gini-estimate" points="560,60 560,78"`)
  expect picture.contains(`"gini-estimate" points="760,86 760,104"`)
}

test "years with the same exact Gini still get a scale" {
  all_equal = year_of([closed(7, 7, 3, 21)])
  huge_loss = year_of([open_bottom(0, 1, -(1 << 60)), open_top(1, 1, (1 << 60) + 1)])
  year = each(all_equal, huge_loss)
  bars = bars_of(Findings([year, year], [], []).comparisons[0])
  scale = scale_for(bars, 0.001, 10, bars_right)
  expect scale.start <= scale.place(bars[0].span.estimate) <= scale.end
}

test "a long verdict is wrapped, and loses no year" {
  sentence = "2024 is more unequal than {List.filled_by(30, i => "{1980 + i}").join(", ")}."
  expect wrapped(sentence).size == 2 and wrapped(sentence).join(" ") == sentence
}
