// Ellipsoids of revolution: the well-known ones, and those that a user types.

// The spec sets no limit on the size. These keep every length and bound well inside F64's range.
const min_axis = 1e-15
const max_axis = 1e15

// `axis` is the semi-major axis, in meters.
pub type Ellipsoid { pub readonly name: Text, pub readonly axis: F64, pub readonly flattening: F64 }
  claim 0.0 < @flattening < 0.5
  claim min_axis <= @axis <= max_axis

pub table Problem | message: Str {
  unreadable      | "expected an axis and a flattening, such as 6378137 1/298.257 or 6378137 0.00335"
  bad_axis        | "the semi-major axis must be from 1e-15 to 1e15 meters"
  bad_flattening  | "the flattening must be strictly between 0 and 1/2, as in 1/298.257 or 0.00335"
}

pub table Preset | title: Str            | axis: F64   | inverse_flattening: F64 {
  wgs84          | "WGS 84"              | 6378137.0   | 298.257223563
  grs80          | "GRS 80"              | 6378137.0   | 298.257222101
  wgs72          | "WGS 72"              | 6378135.0   | 298.26
  krassovsky     | "Krassovsky 1940"     | 6378245.0   | 298.3
  international  | "International 1924"  | 6378388.0   | 297.0
  clarke1880     | "Clarke 1880 (RGS)"   | 6378249.145 | 293.465
  clarke1866     | "Clarke 1866"         | 6378206.4   | 294.9786982139058
  bessel         | "Bessel 1841"         | 6377397.155 | 299.1528128
  airy           | "Airy 1830"           | 6377563.396 | 299.3249646
  everest        | "Everest 1830 (1937)" | 6377276.345 | 300.8017
}

pub fn Ellipsoid.new(name: Str, axis: F64, flattening: F64) -> Ellipsoid {
  claim succeeds == (min_axis <= axis <= max_axis and 0.0 < flattening < 0.5)
  claim if succeeds { result.axis == axis and result.flattening == flattening }

  if not (min_axis <= axis <= max_axis) { fail Problem.bad_axis }
  if not (0.0 < flattening < 0.5) { fail Problem.bad_flattening }
  Ellipsoid { name, axis, flattening }
}

spec fn typed_flattening(text: Str) -> F64? {
  inverse = text.strip_prefix("1/") else return text.to_float()
  1.0 / try inverse.to_float()
}

// Reads an axis, and a flattening that's either a decimal or a reciprocal such as 1/298.257.
pub fn parse(axis_text: Str, flattening_text: Str) -> Ellipsoid {
  claim succeeds
    == (axis_text.to_float() is some(a)
      and typed_flattening(flattening_text) is some(f)
      and min_axis <= a <= max_axis
      and 0.0 < f < 0.5)
  claim if succeeds {
    axis_text.to_float() == result.axis and typed_flattening(flattening_text) == result.flattening
  }

  axis = read_number(axis_text)
  flattening = if flattening_text.strip_prefix("1/") is some(inverse) {
    1.0 / read_number(inverse)
  } else {
    read_number(flattening_text)
  }

  Ellipsoid.new("a = {axis_text} m, f = {flattening_text}", axis, flattening)
}

fn read_number(text: Str) -> F64 { text.to_float() else fail Problem.unreadable }

pub fn Preset.ellipsoid(self) -> Ellipsoid {
  Ellipsoid.new(@title, @axis, 1.0 / @inverse_flattening) catch _ { panic("a preset is invalid") }
}

// The widths of the columns in the menu and in the list.
const name_width = 15
const title_width = 21

// The short name and the full one, in columns.
pub fn Preset.names(self) -> Text { "{@name.pad_end(name_width)}{@title}" }

pub fn Preset.numbers(self) -> Text { "a = {@axis} m, f = 1/{@inverse_flattening}" }

// Returns a row of names and numbers for each preset, in the order of `Preset.all`.
pub fn preset_rows() -> List<Text> {
  Preset.all.map(preset => "{preset.names().pad_end(name_width + title_width)}{preset.numbers()}")
}

// The third flattening n = (a - b) / (a + b), which is below 1/3.
pub fn Ellipsoid.third_flattening(self) -> F64 { @flattening / (2.0 - @flattening) }

// The meridian's radius of curvature at the equator, b² / a, which is its least.
pub fn Ellipsoid.min_radius(self) -> F64 { @axis * (1.0 - @flattening) * (1.0 - @flattening) }

// The meridian's radius of curvature at a pole, a² / b, which is its greatest.
pub fn Ellipsoid.max_radius(self) -> F64 { @axis / (1.0 - @flattening) }
