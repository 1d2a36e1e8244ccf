import ./samples { whole }

fn three_filers(limits: Limits, income: Int) -> Bracket {
  Bracket(limits, 3, whole(income), whole(0))
}

test "an average may equal a limit, but not pass it" {
  limits = Limits.between(whole(10), whole(20))
  expect three_filers(limits, each(30, 45, 60)).people == 3
  expect three_filers(limits, 29) fails :below(_)
  expect three_filers(limits, 61) fails :above(_)
}

test "an open bracket has only one limit to keep" {
  expect three_filers(:at_least(whole(10)), Int.max_value()).people == 3
  expect three_filers(:at_least(whole(10)), 29) fails :below(_)
  expect three_filers(:at_most(whole(0)), Int.min_value()).people == 3
  expect three_filers(:at_most(whole(0)), 1) fails :above(_)
}

test "no average fits limits that are the wrong way round" {
  expect three_filers(:between(whole(20), whole(10)), each(0, 30, 45, 60, 90)) fails _
}
