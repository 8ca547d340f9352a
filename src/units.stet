// Times and values. Both are written as decimals with up to six places, and held as whole
// millionths, so that no comparison with a tolerance depends on rounding.

pub const one = 1_000_000
pub const max_value = 1_000_000_000_000 * one
pub const max_time = 253_402_300_800 * one  // The end of the year 9999.

// Microseconds since the start of 1970, by the controller's clock.
pub type Time = Int where 0 <= it <= max_time
pub type Interval = Int where 1 <= it <= max_time

// Both ends are included.
pub data Period { from: Time, to: Time } where from <= to

pub const all_time = Period { from: 0, to: max_time }

// Millionths of the signal's own unit.
pub type Value = Int where -max_value <= it <= max_value
pub type Tolerance = Int where 0 <= it <= max_value

type Written = Decimal(6)

// Reads a decimal as millionths. One that would have to be rounded is refused.
pub fn parse(word: Str) -> Int? { Written.read(word)?.units }

pub fn format(millionths: Int) -> Text { Written.units(millionths).text().without_trailing_zeros() }

test parse {
  "12"                   => 12_000_000
  "-0.000001"            => -1
  "0.0000001"            => none
  "nan"                  => none
  ""                     => none
  "99999999999999999999" => none
}

expect format(100 * one) == "100" and format(-one / 2) == "-0.5" and format(0) == "0"

test "a value reads back as it was written" (value: Value) { expect parse(format(value)) == value }
