// How the years compare, in words. The report and the picture both use these.
import ./ranking { Measured }

// Gives each pair of years exactly once.
pub fn sentences(years: [Measured]) -> List<Text> {
  var lines = List<Text>()
  for at, measured in years {
    var below = List<Text>(), overlapping = List<Text>()
    for other_at, other in years {
      if measured.is_more_unequal_than(other) {
        below.push(other.year.name)
      } else if other_at < at and not other.is_more_unequal_than(measured) {
        overlapping.push(other.year.name)
      }
    }

    name = measured.year.name
    if not below.is_empty() {
      lines.push("{name} is more unequal than {listed(below, "and")}.")
    }

    if not overlapping.is_empty() {
      lines.push("{name} can't be ranked against {listed(overlapping, "or")}: the ranges overlap.")
    }
  }

  lines
}

fn listed(names: [Text], conjunction: Str) -> Text {
  require names.size > 0

  last = names.size - 1
  if last == 0 { names[0] } else { "{names[..last].join(", ")} {conjunction} {names[last]}" }
}
