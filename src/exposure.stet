// The ISO and the flash's power, and how much more light they give than what was metered.
import ./fraction { whole }

pub type Iso = Int where 1 <= it <= 1_000_000

// The N of a power of 1/N, so a higher one gives less light.
pub type PowerDivisor = Int where 1 <= it <= 1024

pub data Settings { iso: Iso? = none, power_divisor: PowerDivisor? = none }

pub table Setting | title: Str  | example: Str | form: Str {
  iso             | "the ISO"   | "iso 100"    | "a whole number from 1 to 1000000"
  power           | "the power" | "power 1/4"  | "1, or 1/N with a whole N from 1 to 1024"
}

pub fn read_iso(source: Str) -> Iso? { Iso.of(try source.parse_digits(10)) }

// Reads "1" or "1/8".
pub fn read_power(source: Str) -> PowerDivisor? {
  if source == "1" { return 1 }

  divisor = try source.strip_prefix("1/")
  PowerDivisor.of(try divisor.parse_digits(10))
}

// An ISO times the N of a power.
pub type Factor = Int where 1 <= it <= 1_024_000_000

// The new settings give top / bottom times the exposure, so an f-number grows by its square root.
pub data Gain { top: Factor, bottom: Factor }

pub spec fn Gain.is_at_most(self, other: Gain) -> Bool {
  @top * other.bottom <= other.top * @bottom
}

pub const as_metered = Gain { top: 1, bottom: 1 }

// The settings that were asked for, but that the readings don't give.
pub data Unmetered { settings: List<Setting> }

// A setting that isn't wanted stays as it was metered.
pub fn gain(metered: Settings, wanted: Settings) -> Gain {
  claim succeeds
    == ((wanted.iso is none or metered.iso is not none)
      and (wanted.power_divisor is none or metered.power_divisor is not none))

  // It's (new ISO / metered ISO) × (new power / metered power).
  spec iso = if wanted.iso is some(new) and metered.iso is some(was) {
    whole(new).over(whole(was))
  } else {
    whole(1)
  }

  spec power = if wanted.power_divisor is some(new) and metered.power_divisor is some(was) {
    whole(1).over(whole(new)).over(whole(1).over(whole(was)))
  } else {
    whole(1)
  }

  claim if succeeds {
    result.top * iso.bottom * power.bottom == result.bottom * iso.top * power.top
  }

  // Settings that cancel out are the same as none.
  claim if succeeds and iso.top * power.top == iso.bottom * power.bottom { result == as_metered }

  var missing = List<Setting>()
  if wanted.iso is not none and metered.iso is none { missing.push(:iso) }
  if wanted.power_divisor is not none and metered.power_divisor is none { missing.push(:power) }
  if not missing.is_empty() { fail Unmetered { settings: missing } }

  // A setting that's neither metered nor wanted cancels out, so any value will do for it.
  metered_iso = metered.iso else 1
  metered_divisor = metered.power_divisor else 1
  top = (wanted.iso else metered_iso) * metered_divisor
  bottom = metered_iso * (wanted.power_divisor else metered_divisor)
  if top == bottom { as_metered } else { Gain { top, bottom } }
}

// A setting that's left out counts as the metered one.
pub proof fn more_light_is_more_gain(metered: Settings, less: Settings, more: Settings) {
  require gain(metered, less) succeeds, gain(metered, more) succeeds
  require (less.iso else metered.iso else 1) <= (more.iso else metered.iso else 1)
  require (less.power_divisor else metered.power_divisor else 1)
    >= (more.power_divisor else metered.power_divisor else 1)

  claim gain(metered, less).is_at_most(gain(metered, more))
}
