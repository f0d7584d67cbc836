import ./ellipsoid { Preset }
import ./grid as grids
import ./samples { Layout, Place, Shape, exact_number, meters_in, to_degrees, true_offset }
import ./series { Order }

test "a northing matches one that was integrated to 40 digits" {
  airy = Series.new(Preset.airy.ellipsoid(), 8)
  national = grids.parse("49 n, 0.9996012717, -100000 m", :decimal)
  place = latitude.parse("52 39 27.2531", :decimal)
  expect at(airy, national, place).to_fixed(7) == "306688.2959505"
  expect latitude_at(airy, national, exact_number("306688.29595054")) == place
}

test "the origin's northing is the false northing" (shape: Shape, order: Order, layout: Layout) {
  expansion = Series.new(shape.ellipsoid(), order)
  chosen = layout.grid(expansion.ellipsoid)
  expect at(expansion, chosen, chosen.origin) == chosen.false_northing
}

test "the northing of a latitude gives back that latitude" (
  shape: Shape,
  order: Order,
  layout: Layout,
  place: Place,
) {
  expansion = Series.new(shape.ellipsoid(), order)
  chosen = layout.grid(expansion.ellipsoid)
  for to in [place.latitude(), chosen.origin, -pole, pole] {
    expect latitude_at(expansion, chosen, at(expansion, chosen, to)) == to
  }
}

// The origin is typed up to half a step from the one that the grid keeps.
test "a true pole is accepted, and a northing further past it than the bounds is refused" (
  shape: Shape,
  order: Order,
  layout: Layout,
) {
  expansion = Series.new(shape.ellipsoid(), order)
  chosen = layout.grid(expansion.ellipsoid)
  for half_steps in [-1.0, 0.0, 1.0] {
    origin = (to_degrees(chosen.origin) + half_steps * to_degrees(1) / 2.0).clamp(-90.0, 90.0)
    for (end, outward) in [(-pole, -1.0), (pole, 1.0)] {
      offset = true_offset(expansion.ellipsoid, origin, chosen.scale, to_degrees(end))
      bounds = expansion.truncation_bound_between(chosen.origin, end) + rounding_bound(expansion)
      beyond = offset + outward * chosen.scale * bounds
      expect latitude_at(expansion, chosen, from_meters(chosen, offset)) returns _
      expect latitude_at(expansion, chosen, from_meters(chosen, beyond)) fails BeyondPole { .. }
    }
  }
}

fn from_meters(chosen: Grid, offset: F64) -> exact.Number {
  chosen.false_northing.add(exact.from_float(offset / meters_in(chosen.unit)))
}

test "a northing that's too far for an F64 is refused" {
  earth = Series.new(Preset.wgs84.ellipsoid(), 4)
  far = exact_number(each("1.7e308", "-1.7e308"))
  expect latitude_at(
    earth,
    grids.parse("0, 0.9", :decimal),
    each(far, far.add(far)),
  ) fails BeyondPole { .. }
}
