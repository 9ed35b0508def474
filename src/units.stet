// The quantities that the service works with, and their ranges.

pub const max_watts = 1_000_000_000

pub type Watts = Int where 0 <= it <= max_watts

pub type Degrees = Decimal(1)
pub type Celsius = Degrees where -100 <= it <= 100

// A temperature as it's sent, with any number of places.
pub type Measured = F64 where -100.0 <= it <= 100.0

pub fn rounded(value: Measured) -> Celsius {
  Degrees.from_float(value, :half_even) else panic("a measurement is in range")
}

// How far ahead of the server's clock a time may be when it's sent.
pub const max_clock_error = 5m
