// Lemmas about putting the non-filers among a year's brackets.
part of year

proof fn only_people_are_added(filed: [Bracket], all: [Bracket], at: Int, count: Int) {
  require adds_non_filers(filed, all, at, count)

  claim all.sum(each => each.filers) == filed.sum(each => each.filers) + count
  claim all.sum(each => each.income.value()) == filed.sum(each => each.income.value())
  claim all.sum(each => each.tax.value()) == filed.sum(each => each.tax.value())

  prove filed == filed[..at] + filed[at..]
  prove all == filed[..at] + [all[at]] + filed[at..]
}

proof fn order_is_kept(filed: [Bracket], all: [Bracket], at: Int, count: Int) {
  require adds_non_filers(filed, all, at, count)
  require every i in 1..filed.size { lies_below(filed[i - 1].limits, filed[i].limits) }
  require if at > 0 { lies_below(filed[at - 1].limits, all[at].limits) }
  require if at < filed.size { lies_below(all[at].limits, filed[at].limits) }

  claim every i in 1..all.size { lies_below(all[i - 1].limits, all[i].limits) }
}
