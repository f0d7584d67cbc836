// A transverse Mercator grid on its central meridian, and how one is read and written.
import unicode
import ./ellipsoid { Ellipsoid }
import ./exact
import ./latitude { Angles, Latitude }

// Each is exactly `numerator` / `denominator` meters.
pub table Unit | numerator: Int | denominator: Int {
  m            | 1              | 1
  ft           | 3048           | 10_000
  usft         | 1200           | 3937
}

pub fn Unit.meters(self) -> F64 { F64(@numerator) / F64(@denominator) }

// The false northing is in `unit`, as every northing is.
pub type Grid {
  pub readonly origin: Latitude,
  pub readonly scale: F64,
  pub readonly false_northing: exact.Number,
  pub readonly unit: Unit,
}
  claim 0.9 <= @scale <= 1.1

pub table Problem    | message: Str {
  too_many_parts     | "a grid has up to three parts, as in: grid 49 N, 0.9996, -100000 m"
  bad_scale          | "a grid's scale must be a number from 0.9 to 1.1"
  bad_false_northing | "expected a false northing, such as -100000 or 500000 ft"
  leading_zero       | "a false northing can't start with 0 and another digit; a decimal needs a point"
  bad_unit           | "a grid's unit must be m, ft or usft"
}

// Reads `ORIGIN, SCALE, FALSE_NORTHING UNIT` in lower case. Parts may be left off from the right.
pub fn parse(text: Str, angles: Angles) -> Grid {
  match text.split(',').map(part => unicode.trim(part)) {
    [origin] => from_parts(origin, "1", "0", angles)
    [origin, scale] => from_parts(origin, scale, "0", angles)
    [origin, scale, length] => from_parts(origin, scale, length, angles)
    else => fail Problem.too_many_parts
  }
}

fn from_parts(origin_text: Str, scale_text: Str, length_text: Str, angles: Angles) -> Grid {
  claim succeeds
    == (latitude.parse(origin_text, angles) returns _
      and scale_text.to_float() is some(typed)
      and 0.9 <= typed <= 1.1
      and read_length(length_text) returns _)
  claim if succeeds {
    latitude.parse(origin_text, angles) == result.origin
      and scale_text.to_float() == result.scale
      and exact.parse(length_text.word_list()[0]) == result.false_northing
      and (length_text.word_list().get(1) else "m") == result.unit.name
  }

  origin = latitude.parse(origin_text, angles)
  scale = scale_text.to_float() else fail Problem.bad_scale
  if not (0.9 <= scale <= 1.1) { fail Problem.bad_scale }
  (false_northing, unit) = read_length(length_text)
  Grid { origin, scale, false_northing, unit }
}

fn read_length(text: Str) -> (exact.Number, Unit) {
  // Such a number is likely to be the rest of a scale with a decimal comma, as in 1,000035.
  unsigned = text.strip_prefix("-") else text.trim_prefix("+")
  if unsigned.bytes is ['0', '0'..='9', ..] { fail Problem.leading_zero }

  (number, unit) = match text.words().list() {
    [number] => (number, Unit.m)
    [number, name] => (number, Unit.from_name(name) else fail Problem.bad_unit)
    else => fail Problem.bad_false_northing
  }

  (exact.parse(number) else fail Problem.bad_false_northing, unit)
}

// Writes the command that sets this grid.
pub fn Grid.command(self) -> Text {
  "grid {latitude.format(@origin)}, {@scale}, {@false_northing} {@unit.name}"
}

// The false northing's size isn't over twice the semi-major axis. Feet are converted exactly, since
// an F64's rounding could put one that's at the limit on the wrong side of it.
pub fn Grid.fits(self, shape: Ellipsoid) -> Bool {
  claim result
    == (@false_northing.units.value().abs() * @unit.numerator
      <= 2 * exact.from_float(shape.axis).units.value() * @unit.denominator)

  size = @false_northing.units.abs().mul_int(@unit.numerator)
  size.compare(exact.from_float(shape.axis).units.mul_int(2 * @unit.denominator)) <= 0
}
