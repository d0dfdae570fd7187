// Percentages, which have up to two decimals.

pub type Hundredths = Decimal(2)
pub type Percent = Hundredths where 0 <= it <= 100

// The `units` of 100%.
pub const percent_units = 10_000
