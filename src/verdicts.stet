// How the years compare, in words. The report and the picture both use these.
import ./group_share { Series }
import ./ranking { Measured }

// The years that one year is above, and the earlier ones that it can't be ranked against.
data Standing { name: Text, below: List<Text>, overlapping: List<Text> }

pub fn sentences(years: [Measured]) -> List<Text> {
  standings(years, (a, b) => years[a].is_more_unequal_than(years[b]))
    .flat_map(year => year.sentences(year.name, "{year.name} is more unequal than"))
}

pub fn share_sentences(years: [Measured], series: Series) -> List<Text> {
  proved require series.is_about(years)

  share = "The share of {series.group.label()}"
  standings(years, (a, b) => series.is_larger(a, b)).flat_map(year => {
    year.sentences("{share} in {year.name}", "{share} is larger in {year.name} than in")
  })
}

// Gives each pair of years exactly once. `is_above` takes their positions.
fn standings(years: [Measured], is_above: fn(Size, Size) -> Bool) -> List<Standing> {
  List.filled_by(years.size, at => {
    var below = List<Text>(), overlapping = List<Text>()
    for other_at, other in years {
      if is_above(at, other_at) {
        below.push(other.year.name)
      } else if other_at < at and not is_above(other_at, at) {
        overlapping.push(other.year.name)
      }
    }

    Standing { name: years[at].year.name, below, overlapping }
  })
}

// `subject` starts the sentence about overlaps, and `verdict` the one about the years below.
fn Standing.sentences(self, subject: Str, verdict: Str) -> List<Text> {
  var lines = List<Text>()
  if not @below.is_empty() { lines.push("{verdict} {listed(@below, "and")}.") }
  if not @overlapping.is_empty() {
    lines.push(
      "{subject} can't be ranked against {listed(@overlapping, "or")}: the ranges overlap."
    )
  }

  lines
}

fn listed(names: [Text], conjunction: Str) -> Text {
  require names.size > 0

  last = names.size - 1
  if last == 0 { names[0] } else { "{names[..last].join(", ")} {conjunction} {names[last]}" }
}
