// How the years compare, in words.
import ./ranking { Series }

// The years that one year is above, and the earlier ones that it can't be ranked against.
data Standing { name: Text, below: List<Text>, overlapping: List<Text> }

pub fn sentences(series: Series) -> List<Text> {
  match series.measure {
    :gini => standings(series)
      .flat_map(year => year.sentences(year.name, "{year.name} is more unequal than"))
    :share(group) => {
      share = "The share of {group.label()}"
      standings(series).flat_map(year => {
        year.sentences("{share} in {year.name}", "{share} is larger in {year.name} than in")
      })
    }
  }
}

// Gives each pair of years exactly once.
fn standings(series: Series) -> List<Standing> {
  List.filled_by(series.years.size, at => {
    var below = List<Text>(), overlapping = List<Text>()
    for other_at, other in series.years {
      if series.is_above(at, other_at) {
        below.push(other.name)
      } else if other_at < at and not series.is_above(other_at, at) {
        overlapping.push(other.name)
      }
    }

    Standing { name: series.years[at].name, below, overlapping }
  })
}

// `subject` starts the sentence about overlaps, and `verdict` the one about the years below.
fn Standing.sentences(self, subject: Str, verdict: Str) -> List<Text> {
  var lines = List<Text>()
  if not @below.is_empty() { lines.push("{verdict} {listed(@below, "and")}.") }
  if not @overlapping.is_empty() {
    lines.push(
      "{subject} can't be ranked against {listed(@overlapping, "or")}: the ranges overlap."
    )
  }

  lines
}

fn listed(names: [Text], conjunction: Str) -> Text {
  require names.size > 0

  last = names.size - 1
  if last == 0 { names[0] } else { "{names[..last].join(", ")} {conjunction} {names[last]}" }
}
