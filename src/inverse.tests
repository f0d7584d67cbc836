import ./ellipsoid { Preset }
import ./samples { Place, Shape, to_degrees, true_arc }
import ./series { Order, min_order }

test "the arc of a latitude gives back that latitude" (shape: Shape, order: Order, place: Place) {
  expansion = Series.new(shape.ellipsoid(), order)
  expect latitude_at(expansion, expansion.arc(place.latitude())) == place.latitude()
}

// The proof of that assumes these, and that each step has a greater arc, which series.tests tries.
test "arcs start at zero, and end no further than the true pole" (shape: Shape) {
  for order in min_order..=max_order {
    expansion = Series.new(shape.ellipsoid(), order)
    expect expansion.arc(0) == 0.0
    expect latitude_at(expansion, expansion.arc(pole)) == pole
  }
}

test "a distance between two arcs gives the nearer latitude" (
  shape: Shape,
  order: Order,
  place: Place,
) {
  expansion = Series.new(shape.ellipsoid(), order)
  from = min(place.latitude(), pole - 1)
  step = expansion.arc(from + 1) - expansion.arc(from)
  expect latitude_at(expansion, expansion.arc(from) + 0.45 * step) == from
  expect latitude_at(expansion, expansion.arc(from) + 0.55 * step) == from + 1
}

test "every order inverts every degree, on the flattest ellipsoid" {
  expansion = Series.new(ellipsoid.parse("1", "0.49999999999999994"), each(2..=max_order))
  for degrees in -90..=90 {
    start = degrees * latitude.steps_per_degree
    expect latitude_at(expansion, expansion.arc(start)) == start
  }
}

test "a true distance gives a latitude within the bounds" (
  shape: Shape,
  order: Order,
  place: Place,
) {
  expansion = Series.new(shape.ellipsoid(), order)
  distance = true_arc(expansion.ellipsoid, to_degrees(place.latitude()))
  found = latitude_at(expansion, distance)
  error = (true_arc(expansion.ellipsoid, to_degrees(found)) - distance).abs()
  expect error <= expansion.truncation_bound(found) + expansion.rounding_bound()
}

test "the true quadrant is the limit, whatever the order" (shape: Shape, order: Order) {
  expansion = Series.new(shape.ellipsoid(), order)
  quadrant = true_arc(expansion.ellipsoid, 90.0)
  expect latitude_at(expansion, quadrant) == pole
  expect latitude_at(expansion, -quadrant) == -pole
  expect latitude_at(expansion, quadrant * (1.0 + 1e-12)) fails BeyondPole { .. }
  expect latitude_at(expansion, -quadrant * (1.0 + 1e-12)) fails BeyondPole { .. }
}

test "odd distances" {
  earth = Series.new(Preset.wgs84.ellipsoid(), 4)
  expect latitude_at(earth, each(0.0, -0.0, 5e-324, -1e-9)) == 0
  expect latitude_at(earth, each(F64.max_value(), F64.infinity(), F64.nan())) fails BeyondPole {
    ..,
  }
}

// The search would still end without a good derivative, but slowly.
test "Newton's method converges in three steps on the Earth" (place: Place) {
  earth = Series.new(Preset.wgs84.ellipsoid(), 4)
  target = place.latitude().abs()
  var guess: Latitude = pole / 2
  for _ in 0..3 {
    guess = newton_step(earth, earth.arc(target), guess).round().to_int_clamped(0, pole)
  }

  expect guess == target
}
