// The ISO and the flash's power, and how much more light they give than what was metered.

pub type Iso = Int where 1 <= it <= 1_000_000

// The N of a power of 1/N, so a higher one gives less light.
pub type PowerDivisor = Int where 1 <= it <= 1024

pub data Settings { iso: Iso? = none, power_divisor: PowerDivisor? = none }

pub table Setting | title: Str  | form: Str {
  iso             | "the ISO"   | "a whole number from 1 to 1000000"
  power           | "the power" | "1, or 1/N with a whole N from 1 to 1024"
}

pub fn read_iso(source: Str) -> Iso? { Iso.of(try source.parse_digits(10)) }

// Reads "1" or "1/8".
pub fn read_power(source: Str) -> PowerDivisor? {
  if source == "1" { return 1 }

  divisor = try source.strip_prefix("1/")
  PowerDivisor.of(try divisor.parse_digits(10))
}

// An ISO times the N of a power.
pub type Factor = Int where 1 <= it <= 1_024_000_000

// The new settings give top / bottom times the exposure, so an f-number grows by its square root.
pub data Gain { top: Factor, bottom: Factor }

pub const as_metered = Gain { top: 1, bottom: 1 }
