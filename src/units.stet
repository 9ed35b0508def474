// The quantities that the service works with, and their ranges.

pub const max_watts = 1_000_000_000

pub type Watts = Int where 0 <= it <= max_watts

pub type Degrees = Decimal(1)
pub type Celsius = Degrees where -100 <= it <= 100
