// Inputs that the tests share, and a plain model of the arc.
import ./ellipsoid { Ellipsoid }
import ./exact
import ./grid { Grid, Unit }
import ./latitude { Latitude }

type Thousandths = Int where 1 <= it <= 499
type Exponent = Int where -15 <= it <= 14
type Degrees = Int where -90 <= it <= 90

// Generated floats seldom fall in the valid ranges, so these spread over them.
pub type Flattening = least | tiny | earth | between(Thousandths) | greatest
pub data Shape { flattening: Flattening, exponent: Exponent, digits: u8 }

pub fn Shape.ellipsoid(self) -> Ellipsoid {
  flattening = match @flattening {
    :least => 5e-324
    :tiny => 1e-9
    :earth => 1.0 / 298.257223563
    :between(thousandths) => F64(thousandths) / 1000.0
    :greatest => 0.49999999999999994
  }

  axis = F64.from_decimal(1, @exponent) * (1.0 + 9.0 * F64(@digits) / 256.0)
  Ellipsoid.new("sample", axis, flattening) catch _ { panic("a sample is invalid") }
}

// Generated integers lean toward zero and the ends, so this adds places all along the meridian.
pub type Place = exactly(Latitude) | near(Degrees, i32)

pub fn Place.latitude(self) -> Latitude {
  match self {
    :exactly(steps) => steps
    :near(degrees, offset) =>
      (degrees * latitude.steps_per_degree + offset).clamp(-latitude.pole, latitude.pole)
  }
}

// A grid, with a false northing of `size` times a ten-thousandth of the greatest that's allowed.
pub data Layout { origin: Place, scale: Scale, size: Share, unit: Unit }

pub type Scale = least | one | between(u16) | greatest
pub type Share = Int where -9999 <= it <= 9999

pub fn Scale.value(self) -> F64 {
  match self {
    :least => 0.9
    :one => 1.0
    :between(part) => 0.9 + 0.2 * F64(part) / 65536.0
    :greatest => 1.1
  }
}

pub table meters_in(unit: Unit) -> F64 {
  :m    => 1.0
  :ft   => 0.3048
  :usft => 1200.0 / 3937.0
}

pub fn Layout.false_northing(self, shape: Ellipsoid) -> F64 {
  2.0 * shape.axis * F64(@size) / 10_000.0 / meters_in(@unit)
}

// What would be typed after `grid`.
pub fn Layout.typed(self, shape: Ellipsoid) -> Text {
  origin = latitude.format(@origin.latitude())
  "{origin}, {@scale.value()}, {@false_northing(shape)} {@unit.name}"
}

pub fn Layout.grid(self, shape: Ellipsoid) -> Grid {
  grid.parse(@typed(shape), :decimal) catch _ { panic("a sample is invalid") }
}

pub fn exact_number(text: Str) -> exact.Number { exact.parse(text) else panic("expected a number") }

// Integrates the textbook radius of curvature, a (1 - e²) / (1 - e² sin² φ)^(3/2), by five-point
// Gauss quadrature. It shares nothing with the series, and is good to a few parts in 1e15.
pub fn true_arc(shape: Ellipsoid, degrees: F64) -> F64 {
  nodes = [
    (0.0, 0.5688888888888889),
    (-0.5384693101056831, 0.47862867049936647),
    (0.5384693101056831, 0.47862867049936647),
    (-0.906179845938664, 0.23692688505618908),
    (0.906179845938664, 0.23692688505618908),
  ]
  e2 = shape.flattening * (2.0 - shape.flattening)
  width = degrees.to_radians() / 32.0
  var total = 0.0
  for panel in 0..32 {
    var sum = 0.0
    for (node, weight) in nodes {
      sine = (width * (F64(panel) + 0.5 + node / 2.0)).sin()
      sum += weight / (1.0 - e2 * sine * sine).pow(1.5)
    }

    total += sum
  }

  shape.axis * (1.0 - e2) * total * width / 2.0
}

// The true northing of a latitude in degrees, in meters from the false northing.
pub fn true_offset(shape: Ellipsoid, origin: F64, scale: F64, degrees: F64) -> F64 {
  scale * (true_arc(shape, degrees) - true_arc(shape, origin))
}

pub fn to_degrees(steps: Latitude) -> F64 { F64(steps) / 3.6e10 }
