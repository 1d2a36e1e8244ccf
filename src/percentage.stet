// A percentage of a year's people, as `--top` and `--group` give it.

// Its `units` are millionths of one percent.
pub type Percentage = Decimal(6)

// 100%, in those units.
pub const everyone = 100_000_000
