// These read the printed figures, since they're what a user relies on.
import ./ellipsoid { Preset }
import ./samples { Place, Shape, to_degrees, true_arc }
import ./series { Order }

fn word(answer: Answer, line: Int, index: Int) -> Text {
  answer.text.lines()[line].words().list()[index].trim_chars(ascii_set("(),\""))
}

fn number(answer: Answer, line: Int, index: Int) -> F64 {
  word(answer, line, index).trim_suffix("°").to_float() else panic("expected a number")
}

test "both answers, in full" {
  earth = Series.new(Preset.wgs84.ellipsoid(), 4)
  expect for_latitude(earth, latitude.parse("45")).text == """
    arc 4984944.37797803 m at 45°00'00.0000000"N on WGS 84
      order 4, truncation ≤ 0.0000015 m, rounding ≤ 0.0000032 m
    """
  expect for_distance(earth, -5e6).text == """
    latitude 45°08'07.7056315"S (-45.13547378653°) at -5000000 m on WGS 84
      order 4, truncation ≤ 4.9e-8" (0.0000015 m), rounding ≤ 1.1e-7" (0.0000032 m)
    """
}

type Fraction = Int where 0 <= it < 1_000_000_000_000_000

test "an arc is within its bounds of the truth, however finely the latitude is typed" (
  shape: Shape,
  order: Order,
  whole: u8,
  fraction: Fraction,
) {
  expansion = Series.new(shape.ellipsoid(), order)
  typed = "{whole % 90}.{fraction.zero_pad(15)}"
  answer = for_latitude(expansion, latitude.parse(typed))
  exact = true_arc(expansion.ellipsoid, typed.to_float() else panic("expected a number"))
  expect (number(answer, 0, 1) - exact).abs() <= number(answer, 1, 4) + number(answer, 1, 8)
}

test "a latitude is within its bounds of the truth" (
  shape: Shape,
  order: Order,
  place: Place,
  part_of_step: u8,
) {
  expansion = Series.new(shape.ellipsoid(), order)
  degrees = min(to_degrees(place.latitude()) + to_degrees(1) * F64(part_of_step) / 256.0, 90.0)
  answer = for_distance(expansion, true_arc(expansion.ellipsoid, degrees))
  bound = (number(answer, 1, 4) + number(answer, 1, 9)) / 3600.0
  expect (to_degrees(latitude.parse(word(answer, 0, 1))) - degrees).abs() <= bound
  expect (number(answer, 0, 2) - degrees).abs() <= bound
}

test "a printed arc leads back to its latitude" (shape: Shape, order: Order, place: Place) {
  expansion = Series.new(shape.ellipsoid(), order)
  arc = number(for_latitude(expansion, place.latitude()), 0, 1)
  expect latitude.parse(word(for_distance(expansion, arc), 0, 1)) == place.latitude()
}

// The tests beside this one need half a step. This notices a loss of room before they would.
test "printing moves an arc by under a tenth of a step" (shape: Shape, order: Order, place: Place) {
  expansion = Series.new(shape.ellipsoid(), order)
  from = min(place.latitude(), latitude.pole - 1)
  step = expansion.arc(from + 1) - expansion.arc(from)
  expect (number(for_latitude(expansion, from), 0, 1) - expansion.arc(from)).abs() < step / 10.0
}

test "printed arcs increase with every step" (shape: Shape, order: Order, place: Place) {
  expansion = Series.new(shape.ellipsoid(), order)
  from = min(place.latitude(), latitude.pole - 1)
  expect number(for_latitude(expansion, from), 0, 1)
    < number(for_latitude(expansion, from + 1), 0, 1)
}

test "a length in meters is shown exactly" (length: F64) {
  if not length.is_finite() { return }
  expect in_meters(length).strip_suffix(" m")?.to_float() == length
}

expect round_up(0.0) == 0.0
expect round_up(0.12) == 0.12
expect round_up(0.12000000001) == 0.13
expect round_up(991.0) == 1000.0

test "rounding a bound raises it by at most a tenth" (digits: u32, exponent: i8) {
  bound = F64.from_decimal(digits, exponent)
  expect bound <= round_up(bound) <= bound * 1.1
}

// The bits of the floats from about 1e-250 to 1e20, which take in every bound but zero.
type BoundBits = u64 where 0x0c00_0000_0000_0000 <= it <= 0x4420_0000_0000_0000

test "rounding never lowers a bound, or swaps two, however many digits they have" (
  bits: BoundBits,
  gap: u32,
) {
  bound = F64.from_bits(bits)
  expect bound <= round_up(bound) <= bound * 1.1
  expect round_up(bound) <= round_up(F64.from_bits(bits + u64(gap) * u64(1_000_000)))
}

test "the least excess over two digits is rounded up" {
  digits = each(10, 11, 50, 99)
  for exponent in -250..=20 {
    bound = F64.from_decimal(digits, exponent)
    expect round_up(bound) == bound
    expect round_up(F64.from_bits(bound.bits() + 1)) == F64.from_decimal(digits + 1, exponent)
  }
}

test "the bounds that are shown are the series' own, rounded up" (
  shape: Shape,
  order: Order,
  place: Place,
) {
  expansion = Series.new(shape.ellipsoid(), order)
  truncation = expansion.truncation_bound(place.latitude())
  shown = Bounds.at(expansion, place.latitude())
  expect truncation <= shown.truncation <= 1.1 * truncation
  expect expansion.rounding_bound() <= shown.rounding <= 1.1 * expansion.rounding_bound()
}

// At the equator a meter spans the most latitude, and the radius of curvature is a (1 - e²).
test "a bound in seconds covers its bound in meters, where a meter spans the most" (
  shape: Shape,
  order: Order,
  place: Place,
) {
  sample = shape.ellipsoid()
  e2 = sample.flattening * (2.0 - sample.flattening)
  meters_per_second = sample.axis * (1.0 - e2) * (1.0 / 3600.0).to_radians()
  answer = for_distance(Series.new(sample, order), true_arc(sample, to_degrees(place.latitude())))
  for index in [4, 9] {
    seconds = number(answer, 1, index + 1) / meters_per_second
    expect seconds * (1.0 - 1e-14) <= number(answer, 1, index) <= seconds * 1.1 * (1.0 + 1e-14)
  }
}
