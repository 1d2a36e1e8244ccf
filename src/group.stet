// A group of filers that the user asks about, by its place in order of income.
import ./band { Band, slivers }
import ./bracket { Filers }
import ./top_share { SixPlaces }

// The filers above the lowest-earning `from` percent, and within the lowest-earning `to` percent.
pub data Group { from: SixPlaces, to: SixPlaces } where 0 <= from < to <= 100

pub Group is Shown {
  fn text(self) -> Text { "{number(@from)}-{number(@to)}" }
}

pub Group is FromText {
  misfit = "must be FROM-TO, where 0 <= FROM < TO <= 100 and each has up to 6 decimals"

  fn read(text: Str) -> Group? {
    (first, second) = text.cut('-')
    (from, to) = (try SixPlaces.read(first), try SixPlaces.read(try second))
    if 0 <= from < to <= 100 { Group { from, to } } else { none }
  }
}

fn number(percent: SixPlaces) -> Text { percent.text().without_trailing_zeros() }

pub fn Group.label(self) -> Text { "{number(@from)}% to {number(@to)}%" }

// The groups to show, each once and at its first place.
pub fn chosen(has_deciles: Bool, given: [Group]) -> List<Group> {
  deciles = List.filled_by(if has_deciles { 10 } else { 0 }, tenth => {
    Group { from: SixPlaces(10 * tenth), to: SixPlaces(10 * tenth + 10) }
  })

  Set.of(deciles + given).keys()
}

// Where the group lies among this many filers.
pub fn Group.among(self, filers: Filers) -> Band {
  below = i128(filers) * @from.units
  above = i128(filers) * (slivers - @to.units)
  Band {
    start: Int(below / slivers),
    end: filers - Int(above / slivers),
    before: Int(below % slivers),
    after: Int(above % slivers),
  }
}
