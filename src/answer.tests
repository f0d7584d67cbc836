// These read the printed figures, since they're what a user relies on.
import ./ellipsoid { Preset }
import ./grid as grids
import ./printed { figure, found_degrees, found_latitude, total_bound, word_after }
import ./samples {
  Layout, Place, Shape, exact_number, meters_in, to_degrees, true_arc, true_offset,
}
import ./series { Order }

fn printed_arc(expansion: Series, place: Latitude) -> F64 {
  figure(for_latitude(expansion, place).text, "arc ")
}

test "both answers, in full" {
  earth = Series.new(Preset.wgs84.ellipsoid(), 4)
  expect for_latitude(earth, latitude.parse("45", :decimal)).text == """
    arc 4984944.37797803 m at 45°00'00.0000000"N on WGS 84
      order 4, truncation ≤ 0.0000015 m, rounding ≤ 0.0000032 m
    """
  expect for_distance(earth, -5e6).text == """
    latitude 45°08'07.7056315"S (-45.13547378653°) at -5000000 m on WGS 84
      order 4, truncation ≤ 4.9e-8" (0.0000015 m), rounding ≤ 1.1e-7" (0.0000032 m)
    """
}

type Fraction = Int where 0 <= it < 1_000_000_000_000_000

test "an arc is within its bounds of the truth, however finely the latitude is typed" (
  shape: Shape,
  order: Order,
  whole: u8,
  fraction: Fraction,
) {
  expansion = Series.new(shape.ellipsoid(), order)
  typed = "{whole % 90}.{fraction.zero_pad(15)}"
  text = for_latitude(expansion, latitude.parse(typed, :decimal)).text
  exact = true_arc(expansion.ellipsoid, typed.to_float() else panic("expected a number"))
  expect (figure(text, "arc ") - exact).abs() <= total_bound(text).meters
}

test "a latitude is within its bounds of the truth" (
  shape: Shape,
  order: Order,
  place: Place,
  part_of_step: u8,
) {
  expansion = Series.new(shape.ellipsoid(), order)
  degrees = min(to_degrees(place.latitude()) + to_degrees(1) * F64(part_of_step) / 256.0, 90.0)
  text = for_distance(expansion, true_arc(expansion.ellipsoid, degrees)).text
  bound = total_bound(text).own_unit / 3600.0
  expect (to_degrees(found_latitude(text)) - degrees).abs() <= bound
  expect (found_degrees(text) - degrees).abs() <= bound
}

test "a printed arc leads back to its latitude" (shape: Shape, order: Order, place: Place) {
  expansion = Series.new(shape.ellipsoid(), order)
  arc = printed_arc(expansion, place.latitude())
  expect found_latitude(for_distance(expansion, arc).text) == place.latitude()
}

// The tests beside this one need half a step. This notices a loss of room before they would.
test "printing moves an arc by under a tenth of a step" (shape: Shape, order: Order, place: Place) {
  expansion = Series.new(shape.ellipsoid(), order)
  from = min(place.latitude(), latitude.pole - 1)
  step = expansion.arc(from + 1) - expansion.arc(from)
  expect (printed_arc(expansion, from) - expansion.arc(from)).abs() < step / 10.0
}

test "printed arcs increase with every step" (shape: Shape, order: Order, place: Place) {
  expansion = Series.new(shape.ellipsoid(), order)
  from = min(place.latitude(), latitude.pole - 1)
  expect printed_arc(expansion, from) < printed_arc(expansion, from + 1)
}

test "a length in meters is shown exactly" (length: F64) {
  if not length.is_finite() { return }
  expect in_meters(length).strip_suffix(" m")?.to_float() == length
}

// At the equator a meter spans the most latitude, and the radius of curvature is a (1 - e²).
test "a bound in seconds covers its bound in meters, where a meter spans the most" (
  shape: Shape,
  order: Order,
  place: Place,
) {
  sample = shape.ellipsoid()
  e2 = sample.flattening * (2.0 - sample.flattening)
  meters_per_second = sample.axis * (1.0 - e2) * (1.0 / 3600.0).to_radians()
  distance = true_arc(sample, to_degrees(place.latitude()))
  text = for_distance(Series.new(sample, order), distance).text
  for bound in [printed.truncation(text), printed.rounding(text)] {
    seconds = bound.meters / meters_per_second
    expect seconds * (1.0 - 1e-14) <= bound.own_unit <= seconds * 1.1 * (1.0 + 1e-14)
  }
}

test "both answers on a grid, in full" {
  clarke = Series.new(Preset.clarke1866.ellipsoid(), 4)
  illinois = grids.parse("36 40 n, 0.999975, 0 usft", :decimal)
  expect for_latitude_on_grid(clarke, illinois, latitude.parse("41 52 55", :decimal)).text == """
    northing 1899534.21571527 usft at 41°52'55.0000000"N on Clarke 1866
      grid 36°40'00.0000000"N, 0.999975, 0 usft
      order 4, truncation ≤ 6e-7 usft (1.8e-7 m), rounding ≤ 0.000016 usft (0.0000047 m)
    """
  expect for_northing(clarke, illinois, exact_number("1e6")).text == """
    latitude 39°24'46.1267501"N (39.41281298614°) at northing 1000000 usft on Clarke 1866
      grid 36°40'00.0000000"N, 0.999975, 0 usft
      order 4, truncation ≤ 3e-9" (9.1e-8 m), rounding ≤ 1.6e-7" (0.0000047 m)
    """
}

fn printed_northing(expansion: Series, chosen: Grid, place: Latitude) -> exact.Number {
  exact_number(word_after(for_latitude_on_grid(expansion, chosen, place).text, "northing "))
}

// A latitude, as text and in degrees, that's up to half a step from the place. The halves come up
// often, since they use the most of the rounding bound.
type Nudge = down | up | by(i8)

fn nudged(place: Place, nudge: Nudge) -> (Text, F64) {
  steps = match nudge {
    :down => -0.499
    :up => 0.499
    :by(part) => F64(part) / 256.0
  }

  degrees = (to_degrees(place.latitude()) + steps * to_degrees(1)).clamp(-90.0, 90.0)
  (degrees.to_fixed(18), degrees)
}

test "answers on a grid are within their bounds of the truth, for the numbers as typed" (
  shape: Shape,
  order: Order,
  layout: Layout,
  place: Place,
  nudges: (Nudge, Nudge),
) {
  expansion = Series.new(shape.ellipsoid(), order)
  sample = expansion.ellipsoid
  (origin_text, origin) = nudged(layout.origin, nudges.0)
  (latitude_text, degrees) = nudged(place, nudges.1)
  (scale, start) = (layout.scale.value(), layout.false_northing(sample))
  chosen = grids.parse("{origin_text}, {scale}, {start} {layout.unit.name}", :decimal)
  truth = start + true_offset(sample, origin, scale, degrees) / meters_in(layout.unit)

  forward = for_latitude_on_grid(expansion, chosen, latitude.parse(latitude_text, :decimal))
  error = (figure(forward.text, "northing ") - truth).abs()
  expect error <= total_bound(forward.text).own_unit
  expect error * meters_in(layout.unit) <= forward.bounds.truncation + forward.bounds.rounding

  backward = for_northing(expansion, chosen, exact_number("{truth}")).text
  for found in [to_degrees(found_latitude(backward)), found_degrees(backward)] {
    expect (found - degrees).abs() <= total_bound(backward).own_unit / 3600.0
    expect true_offset(sample, found, 1.0, degrees).abs() <= total_bound(backward).meters
  }
}

test "printed northings increase with every step, and lead back to their latitudes" (
  shape: Shape,
  order: Order,
  layout: Layout,
  place: Place,
) {
  expansion = Series.new(shape.ellipsoid(), order)
  chosen = layout.grid(expansion.ellipsoid)
  for near in [
    place.latitude(),
    chosen.origin,
    chosen.origin - 1,
    0,
    -latitude.pole,
    latitude.pole,
  ] {
    from = near.clamp(-latitude.pole, latitude.pole - 1)
    below = printed_northing(expansion, chosen, from)
    above = printed_northing(expansion, chosen, from + 1)
    expect below.units.compare(above.units) < 0
    expect found_latitude(for_northing(expansion, chosen, below).text) == from
    expect found_latitude(for_northing(expansion, chosen, above).text) == from + 1
  }
}

test "the origin's northing is the false northing, even with more digits than an F64 holds" {
  (axis, typed, shown) = each(
    ("99", "600.1 ft", "600.1000000000000 ft"),
    ("99", "-640.1234567890123 usft", "-640.1234567890123 usft"),
    ("6378137", "41234567.123456784 ft", "41234567.12345678 ft"),
    ("6378137", "0.000000015", "0.00000002 m"),
    ("6378137", "-1e-9", "0.00000000 m"),
    ("1e-15", "1e-15", "0.00000000000000100000000000000 m"),
    ("1e15", "-6500000000000000.5 ft", "-6500000000000001 ft"),
  )
  chosen = grids.parse("{each("0", "49", "90 s")}, 0.9996, {typed}", :decimal)
  expect for_latitude_on_grid(
    Series.new(ellipsoid.parse(axis, "0.3"), 2),
    chosen,
    chosen.origin,
  ).text.starts_with("northing {shown} at ")
}

test "a northing's truncation bound has the scale, and a latitude's doesn't" (
  shape: Shape,
  order: Order,
  layout: Layout,
  place: Place,
) {
  expansion = Series.new(shape.ellipsoid(), order)
  chosen = layout.grid(expansion.ellipsoid)
  to = place.latitude()
  degrees = F64((to - chosen.origin).abs()) / 3.6e10
  plain = expansion.truncation_bound(latitude.steps_per_degree) * degrees
  forward = for_latitude_on_grid(expansion, chosen, to)
  backward = for_northing(expansion, chosen, printed_northing(expansion, chosen, to))
  expect is_rounded_up(forward.bounds.truncation, plain * chosen.scale)
  expect is_rounded_up(backward.bounds.truncation, plain)
  if chosen.unit != :m {
    for bound in [printed.truncation(forward.text), printed.rounding(forward.text)] {
      expect is_rounded_up(bound.own_unit, bound.meters / meters_in(chosen.unit))
    }
  }
}

fn is_rounded_up(shown: F64, bound: F64) -> Bool {
  round_up(bound * (1.0 - 1e-14)) <= shown <= round_up(bound * (1.0 + 1e-14))
}

test "on the listed ellipsoids, a grid's rounding bound stays under 0.00001 m" {
  expansion = Series.new(each(Preset.all).ellipsoid(), 4)
  expect for_latitude_on_grid(
    expansion,
    grids.parse("90, 1.1", :decimal),
    -latitude.pole,
  ).bounds.rounding < 0.00001
}
