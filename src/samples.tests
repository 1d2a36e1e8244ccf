// Small brackets and years for tests. Amounts are given in the smallest unit.
import big { Integer }
import ./bracket { Bracket }
import ./year { Year }

pub fn whole(n: Int) -> Integer { Integer.from_int(n) }

pub fn closed(lower: Int, upper: Int, filers: Int, income: Int, tax: Int = 0) -> Bracket {
  Bracket(:between(whole(lower), whole(upper)), filers, whole(income), whole(tax))
}

pub fn open_top(lower: Int, filers: Int, income: Int, tax: Int = 0) -> Bracket {
  Bracket(:at_least(whole(lower)), filers, whole(income), whole(tax))
}

pub fn open_bottom(upper: Int, filers: Int, income: Int, tax: Int = 0) -> Bracket {
  Bracket(:at_most(whole(upper)), filers, whole(income), whole(tax))
}

pub fn year_of(brackets: [Bracket]) -> Year { Year("2020", brackets) }
