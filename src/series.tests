import extra/dual
import ./ellipsoid { Preset }
import ./samples { Place, Shape, to_degrees, true_arc }

test "the arc matches values that were integrated to 40 digits" {
  earth = Series.new(Preset.wgs84.ellipsoid(), 8)
  expect earth.arc(0) == 0.0
  expect (earth.arc(latitude.parse("1", :decimal)) - 110574.3885577988).abs() < 1e-8
  expect (earth.arc(latitude.parse("45", :decimal)) - 4984944.3779777435).abs() < 1e-8
  expect (earth.arc(latitude.parse("-90", :decimal)) + 10001965.729312723).abs() < 1e-8

  flat = Series.new(ellipsoid.parse("1000000", "0.49"), 50)
  expect (flat.arc(latitude.parse("30", :decimal)) - 151449.83202316695).abs() < 1e-8
  expect (flat.arc(latitude.parse("90", :decimal)) - 1217383.225154265).abs() < 1e-8
}

test "order 2 is Bessel's formula as far as n²" {
  n = 0.25  // The flattening is 0.4.
  angle = 0.7
  sum = (1.0 + 2.25 * n * n) * angle
    - 1.5 * n * (2.0 * angle).sin()
    + 15.0 / 16.0 * n * n * (4.0 * angle).sin()
  arc = Series.new(ellipsoid.parse("1", "0.4"), 2).arc_at_radians(angle)
  expect (arc - (1.0 - n) * (1.0 - n) * (1.0 + n) * sum).abs() < 1e-15
}

// The slack is for the rounding in both sides, and is under a twentieth of the rounding bound.
test "the truncation bound covers the error" (shape: Shape, order: Order, place: Place) {
  series = Series.new(shape.ellipsoid(), order)
  to = place.latitude()
  exact = true_arc(series.ellipsoid, to_degrees(to))
  expect (series.arc(to) - exact).abs() <= series.truncation_bound(to) + 1e-14 * exact.abs()
}

test "the bound between two latitudes covers the error, and goes by the degrees between them" (
  shape: Shape,
  order: Order,
  first: Place,
  second: Place,
) {
  series = Series.new(shape.ellipsoid(), order)
  (from, to) = (first.latitude(), second.latitude())
  exact = true_arc(series.ellipsoid, to_degrees(to)) - true_arc(series.ellipsoid, to_degrees(from))
  bound = series.truncation_bound_between(from, to)
  expect (series.arc(to) - series.arc(from) - exact).abs() <= bound + 2e-14 * series.ellipsoid.axis

  per_degree = series.truncation_bound(latitude.steps_per_degree)
  expect (bound - per_degree * F64((to - from).abs()) / 3.6e10).abs() <= 1e-14 * bound
}

test "the bound is near the error where the terms don't cancel" {
  series = Series.new(Preset.wgs84.ellipsoid(), each(2, 3))
  error = (series.arc(latitude.steps_per_degree) - true_arc(series.ellipsoid, 1.0)).abs()
  expect series.truncation_bound(latitude.steps_per_degree) < 1.01 * error
}

test "the bound's closed form is the sum of its tail" {
  order = each(2, 7, 50)
  var tail = 0.0
  for m in order + 1..200 { tail += F64((m + 1) * (m + 2) / 2) * 0.25.powi(m) }
  bound = Series.new(ellipsoid.parse("1", "0.4"), order).truncation_bound(latitude.pole)
  expect (bound / (0.75 * 0.75 * 1.25 * 90.0.to_radians() * tail) - 1.0).abs() < 1e-13
}

test "the bound is zero only at the equator" (shape: Shape, order: Order, place: Place) {
  to = place.latitude()
  expect (Series.new(shape.ellipsoid(), order).truncation_bound(to) > 0.0) == (to != 0)
}

test "the highest order leaves only rounding" (shape: Shape) {
  series = Series.new(shape.ellipsoid(), max_order)
  expect series.truncation_bound(latitude.pole) < 1e-20 * series.ellipsoid.axis
}

test "the very next latitude has a greater arc" (shape: Shape, order: Order, place: Place) {
  series = Series.new(shape.ellipsoid(), order)
  to = place.latitude()
  if to < latitude.pole { expect series.arc(to) < series.arc(to + 1) }
  expect series.arc(-to) == -series.arc(to)
}

test "at every order, the slope stays well above zero" {
  shape = ellipsoid.parse("1", each("0.003", "0.1", "0.2", "0.3", "0.4", "0.49999999999999994"))
  for order in min_order..=max_order {
    series = Series.new(shape, order)
    for degrees in 0..=90 {
      slope = dual.derivative(angle => series.arc_at_radians(angle), F64(degrees).to_radians())
      expect series.scale / 4.0 < slope <= shape.max_radius() * (1.0 + 1e-14)
    }
  }
}
