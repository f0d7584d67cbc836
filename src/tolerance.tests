import ./ellipsoid { Preset }
import ./samples { Place, Shape, to_degrees, true_arc }

expect judge(Bounds { truncation: 0.5, rounding: 0.5 }, 1.0) == :met
expect judge(Bounds { truncation: 1.0, rounding: 0.5 }, 1.0) == :truncation_only
expect judge(Bounds { truncation: 1.1, rounding: 0.0 }, 1.0) == :not_met

test "the orders that the Earth needs" {
  earth = Preset.wgs84.ellipsoid()
  expect lowest_order(earth, none, 2, 1.0) == 2
  expect lowest_order(earth, none, 2, 0.0012) == 3
  expect lowest_order(earth, none, 2, 0.00119) == 4
  expect lowest_order(earth, none, 2, 1e-9) == 6
  expect lowest_order(earth, none, 2, 1e-300) is none
}

type Digits = Int where 0 <= it <= 20

test "after a raise, truncation meets the tolerance everywhere, and met is true" (
  sample: Shape,
  digits: Digits,
  place: Place,
) {
  shape = sample.ellipsoid()
  limit = shape.axis * F64.from_decimal(1, -digits)
  order = lowest_order(shape, none, 2, limit) else panic("no order is enough")
  expansion = Series.new(shape, order)
  to = place.latitude()
  verdict = judge(Bounds.at(expansion, to), limit)
  expect verdict != :not_met
  if verdict == :met {
    expect (expansion.arc(to) - true_arc(shape, to_degrees(to))).abs() <= limit
  }
}
