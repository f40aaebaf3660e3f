// What was agreed with a mill.

pub type Money = Decimal(2)
pub type Price = Money where 0 <= it <= 100_000_000

pub type Percent = Decimal(2)

// How far over its ordered grammage paper may be before it justifies a claim.
pub type Tolerance = Percent where 0 <= it <= 25
