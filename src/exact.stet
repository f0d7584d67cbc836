// Decimal numbers that are added and printed exactly.
//
// A northing in feet can be shown to 17 digits, which is more than an F64 can keep.
import big
import decimal

// This is far finer than any length is shown, which is to 29 places on the smallest ellipsoid.
const kept_places = 40

// `units` counts the last place that's kept.
pub type Number { pub readonly units: big.Integer }

pub fn zero() -> Number { Number { units: big.Integer.from_int(0) } }

// Reads the same texts as `to_float`, and drops any digits after the last place that's kept.
// Rounding them instead could make a tie for `to_fixed` that wasn't typed.
pub fn parse(text: Str) -> Number? {
  _ = try text.to_float()  // This leaves no more than 309 digits before the point.
  written = try decimal.split(text)
  (digits, exponent) = written.significant()
  zeros = exponent + kept_places
  if digits.is_empty() or digits.size + zeros <= 0 { return zero() }

  kept = if zeros < 0 {
    copy digits.first_bytes(digits.size + zeros)
  } else {
    digits + "0".repeat(zeros)
  }

  size = big.Integer.parse_decimal(kept) else panic("a finite number has few enough digits")
  Number { units: if written.is_negative { size.neg() } else { size } }
}

// Takes a finite F64 as the decimal that it prints as.
pub fn from_float(value: F64) -> Number { parse("{value}") else panic("a length is finite") }

// Returns the nearest F64, or none if that would be infinite.
pub fn Number.to_float(self) -> F64? { @units.divide_to_float(power_of_ten(kept_places)) }

pub fn Number.add(self, other: Number) -> Number { Number { units: @units.add(other.units) } }

pub fn Number.sub(self, other: Number) -> Number { Number { units: @units.sub(other.units) } }

// Rounds half away from zero, as an F64's `to_fixed` does, but never shows minus zero.
pub fn Number.to_fixed(self, places: Int) -> Text {
  require 0 <= places <= kept_places

  rounded = @units.div_rounded(power_of_ten(kept_places - places), :half_up)
    else panic("a power of ten isn't zero")
  sign = if rounded.negative { "-" } else { "" }
  digits = rounded.abs().decimal().pad_start(places + 1, '0')
  if places == 0 { return "{sign}{digits}" }
  "{sign}{digits.first_bytes(digits.size - places)}.{digits.last_bytes(places)}"
}

// Shows every digit that's kept, so that it reads back as the same number.
pub Number is Shown {
  fn text(self) -> Text { @to_fixed(kept_places).without_trailing_zeros() }
}

fn power_of_ten(exponent: Size) -> big.Integer { big.Integer.from_int(10).pow(exponent) }
