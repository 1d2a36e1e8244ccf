// A lemma about putting the non-filers among a year's brackets.
part of year

proof fn only_people_are_added(filed: [Bracket], all: [Bracket], at: Int, count: Int) {
  require adds_non_filers(filed, all, at, count)

  claim all.sum(each => each.people) == filed.sum(each => each.people) + count
  claim all.sum(each => each.income.value()) == filed.sum(each => each.income.value())
  claim all.sum(each => each.tax.value()) == filed.sum(each => each.tax.value())

  prove all == filed[..at] + [all[at]] + filed[at..]
}
