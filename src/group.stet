// A group of people that the user asks about, by its place in order of income.
import ./band { Band, slivers }
import ./bracket { Headcount }
import ./percentage { Percentage, everyone }
import ./top_share

// The people above the lowest-earning `from` percent, and within the lowest-earning `to` percent.
pub data Group { from: Percentage, to: Percentage } where 0 <= from < to <= 100

pub Group is Shown {
  fn text(self) -> Text { "{number(@from)}-{number(@to)}" }
}

pub Group is FromText {
  misfit = "must be FROM-TO, where 0 <= FROM < TO <= 100 and each has up to 6 decimals"

  fn read(text: Str) -> Group? {
    (first, second) = text.cut('-')
    (from, to) = (try Percentage.read(first), try Percentage.read(try second))
    if 0 <= from < to <= 100 { Group { from, to } } else { none }
  }
}

fn number(percent: Percentage) -> Text { percent.text().without_trailing_zeros() }

pub fn Group.label(self) -> Text { "{number(@from)}% to {number(@to)}%" }

// The groups to show, each once and at its first place.
pub fn chosen(has_deciles: Bool, given: [Group]) -> List<Group> {
  deciles = List.filled_by(if has_deciles { 10 } else { 0 }, tenth => {
    Group { from: Percentage(10 * tenth), to: Percentage(10 * tenth + 10) }
  })

  Set.of(deciles + given).keys()
}

// The income of the lowest-earning `percent` of people, multiplied by 100,000,000. If the cut falls
// partway through a person, that part of their income counts.
spec fn scaled_income_below(incomes: [Int], percent: Percentage) -> Int {
  require 0 <= percent <= 100

  size = incomes.size * percent.units
  (whole, part) = (size / 100_000_000, size % 100_000_000)
  incomes[..whole].sum() * 100_000_000 + (incomes.get(whole) else 0) * part
}

// The group's share of these incomes is `scaled_income` over `scaled_total`.
pub spec fn Group.scaled_income(self, incomes: [Int]) -> Int {
  scaled_income_below(incomes, @to) - scaled_income_below(incomes, @from)
}

pub spec fn scaled_total(incomes: [Int]) -> Int { incomes.sum() * 100_000_000 }

// The income of the lowest-earning person who has any part in the group.
pub spec fn Group.lowest_of(self, incomes: [Int]) -> Int {
  incomes.get(incomes.size * @from.units / 100_000_000) else 0
}

// This ties those definitions to what the percentages mean.
pub proof fn groups_count_people(incomes: [Int]) {
  require incomes.size == 10

  claim Group { from: 0, to: 100 }.scaled_income(incomes) == scaled_total(incomes)
  claim Group { from: 90, to: 100 }.scaled_income(incomes)
    == top_share.scaled_top_income(incomes, 10)
  claim Group { from: 25, to: 40 }.scaled_income(incomes)
    == scaled_total([incomes[2]]) / 2 + scaled_total([incomes[3]])
  claim Group { from: 50, to: 100 }.lowest_of(incomes) == incomes[5]
  claim Group { from: 25, to: 75 }.lowest_of(incomes) == incomes[2]
}

// Where the group lies among this many people.
pub fn Group.among(self, people: Headcount) -> Band {
  claim result.end <= people and @lies_at(result, people)

  // A number of people times a percentage's units is a number of slivers.
  below = i128(people) * @from.units
  above = i128(people) * (everyone - @to.units)
  Band {
    start: Int(below / slivers),
    end: people - Int(above / slivers),
    before: Int(below % slivers),
    after: Int(above % slivers),
  }
}

pub spec fn Group.lies_at(self, members: Band, people: Int) -> Bool {
  members.start * slivers + members.before == people * @from.units
    and members.end * slivers - members.after == people * @to.units
}

pub proof fn its_band_has_its_incomes(group: Group, members: Band, incomes: [Int]) {
  require members.end <= incomes.size and group.lies_at(members, incomes.size)

  claim members.income_in(incomes) == group.scaled_income(incomes)
  claim incomes[members.start] == group.lowest_of(incomes)

  // Both are the income below the group's end, less that below its start.
  band.income_is_a_rise(members, incomes)
  (first, last) = (members.start, members.end - 1)
  prove incomes[..last + 1].sum() == incomes[..last].sum() + incomes[last]
}
