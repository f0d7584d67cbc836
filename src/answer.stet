// Words the answers to each query, and the settings, each with its order and its bounds.
import ./bounds { Bounds, round_up }
import ./ellipsoid { Ellipsoid }
import ./exact
import ./grid { Grid, Unit }
import ./inverse
import ./latitude { Angles, Latitude }
import ./northing
import ./series { Series }

// A tolerance is judged by `bounds`, so each function that makes an Answer claims that they're the
// ones in its text.
pub type Answer { pub readonly text: Text, pub readonly bounds: Bounds }

spec fn ends_with_bounds(text: Str, truncation: Str, rounding: Str) -> Bool {
  text.ends_with("truncation ≤ {truncation}, rounding ≤ {rounding}")
}

spec fn names_settings(text: Str, series: Series) -> Bool {
  text.contains(" on {series.ellipsoid.name}\n  order {series.order}, ")
}

spec fn names_grid_settings(text: Str, series: Series, grid: Grid) -> Bool {
  text.contains(" on {series.ellipsoid.name}\n  {grid.command()}\n  order {series.order}, ")
}

pub fn for_latitude(series: Series, place: Latitude) -> Answer {
  claim identical(result.bounds, Bounds.at(series, place))
  claim names_settings(result.text, series)
  claim result.text.starts_with(
    "arc {format_length(series.arc(place), series.ellipsoid)} m at {latitude.format(place)} "
  )
  claim ends_with_bounds(
    result.text,
    in_meters(result.bounds.truncation),
    in_meters(result.bounds.rounding),
  )

  arc = format_length(series.arc(place), series.ellipsoid)
  headline = "arc {arc} m at {latitude.format(place)}"
  lay_out(headline, series, none, Bounds.at(series, place), :length(:m))
}

pub fn for_distance(series: Series, distance: F64) -> Answer {
  claim succeeds == inverse.is_on_meridian(series, distance)
  claim if succeeds { names_settings(result.text, series) }
  claim if succeeds {
    inverse.latitude_at(series, distance) returns found
      and identical(result.bounds, Bounds.at(series, found))
      and result.text.starts_with(
        "latitude {latitude.format(found)} ({latitude.format_decimal(found)}) "
      )
  }

  claim if succeeds {
    ends_with_bounds(
      result.text,
      format_angle_bound(result.bounds.truncation, series.ellipsoid),
      format_angle_bound(result.bounds.rounding, series.ellipsoid),
    )
  }

  place = inverse.latitude_at(series, distance)
  for_found_latitude(place, in_meters(distance), series, none, Bounds.at(series, place))
}

pub fn for_latitude_on_grid(series: Series, grid: Grid, place: Latitude) -> Answer {
  claim identical(result.bounds, Bounds.of_northing(series, grid, place))
  claim names_grid_settings(result.text, series, grid)
  claim result.text.starts_with(
    "northing {format_northing(northing.at(series, grid, place), series.ellipsoid, grid.unit)} at {latitude.format(place)} "
  )
  claim ends_with_bounds(
    result.text,
    format_length_bound(result.bounds.truncation, grid.unit),
    format_length_bound(result.bounds.rounding, grid.unit),
  )

  length = format_northing(northing.at(series, grid, place), series.ellipsoid, grid.unit)
  headline = "northing {length} at {latitude.format(place)}"
  lay_out(headline, series, grid, Bounds.of_northing(series, grid, place), :length(grid.unit))
}

pub fn for_northing(series: Series, grid: Grid, length: exact.Number) -> Answer {
  claim succeeds == (northing.latitude_at(series, grid, length) returns _)
  claim if succeeds { names_grid_settings(result.text, series, grid) }
  claim if succeeds {
    result.text.contains(" at northing {length} {grid.unit.name} on ")
  }

  claim if succeeds {
    northing.latitude_at(series, grid, length) returns found
      and identical(result.bounds, Bounds.of_grid_latitude(series, grid, found))
      and result.text.starts_with(
        "latitude {latitude.format(found)} ({latitude.format_decimal(found)}) "
      )
  }

  claim if succeeds {
    ends_with_bounds(
      result.text,
      format_angle_bound(result.bounds.truncation, series.ellipsoid),
      format_angle_bound(result.bounds.rounding, series.ellipsoid),
    )
  }

  place = northing.latitude_at(series, grid, length)
  bounds = Bounds.of_grid_latitude(series, grid, place)
  for_found_latitude(place, "northing {length} {grid.unit.name}", series, grid, bounds)
}

// The answer that a place is the one at `query`, which is a distance or a northing.
fn for_found_latitude(
  place: Latitude,
  query: Str,
  series: Series,
  grid: Grid?,
  bounds: Bounds,
) -> Answer {
  headline = "latitude {latitude.format(place)} ({latitude.format_decimal(place)}) at {query}"
  lay_out(headline, series, grid, bounds, :angle)
}

// What an answer gives, which decides the unit of its bounds.
type Quantity = length(Unit) | angle

// Most answers fit in this. Growing the text a piece at a time slows a piped run by a few percent.
const usual_answer_bytes = 256

// The layout of every query's answer: the headline and the ellipsoid, the grid if the answer rests
// on one, and then the order and the bounds.
inline fn lay_out(
  headline: Str,
  series: Series,
  grid: Grid?,
  bounds: Bounds,
  quantity: Quantity,
) -> Answer {
  truncation = format_bound(bounds.truncation, quantity, series.ellipsoid)
  rounding = format_bound(bounds.rounding, quantity, series.ellipsoid)
  var text = ""
  text.reserve(usual_answer_bytes)
  text.add("{headline} on {series.ellipsoid.name}")
  if grid is some(chosen) { text.add("\n  {chosen.command()}") }
  text.add("\n  order {series.order}, truncation ≤ {truncation}, rounding ≤ {rounding}")
  Answer { text, bounds }
}

// After the bound comes the grid if there's one, and then the angles if they're packed.
spec fn ends_with_settings(text: Str, truncation: Str, grid: Grid?, angles: Angles) -> Bool {
  match (grid, angles) {
    (none, :decimal) => text.ends_with("truncation ≤ {truncation} everywhere")
    (none, :packed) => text.ends_with("truncation ≤ {truncation} everywhere\n  angles packed")
    (some(chosen), :decimal) =>
      text.ends_with("truncation ≤ {truncation} everywhere\n  {chosen.command()}")
    (some(chosen), :packed) =>
      text.ends_with("truncation ≤ {truncation} everywhere\n  {chosen.command()}\n  angles packed")
  }
}

// Gives the settings, and the bounds that hold for every query.
pub fn for_settings(series: Series, grid: Grid?, angles: Angles) -> Answer {
  claim identical(result.bounds, Bounds.greatest(series, grid))
  claim result.text.starts_with("{series.ellipsoid.name}, order {series.order}: ")
  claim ends_with_settings(result.text, in_meters(result.bounds.truncation), grid, angles)

  bounds = Bounds.greatest(series, grid)
  settings = "{series.ellipsoid.name}, order {series.order}"
  var text = "{settings}: truncation ≤ {in_meters(bounds.truncation)} everywhere"
  if grid is some(chosen) { text.add("\n  {chosen.command()}") }
  if angles == :packed { text.add("\n  angles packed") }
  Answer { text, bounds }
}

// Shows a bound or a tolerance exactly. A proof can't see a float's digits, so claims call this
// too.
pub fn in_meters(length: F64) -> Text { "{length} m" }

pub fn format_length(meters: F64, shape: Ellipsoid) -> Text { meters.to_fixed(places_shown(shape)) }

pub fn format_northing(length: exact.Number, shape: Ellipsoid, unit: Unit) -> Text {
  "{length.to_fixed(places_shown(shape))} {unit.name}"
}

// As many places as give the axis 15 digits. A step of latitude is then at least eight units of the
// last place, or seven at a grid's least scale, so that printed lengths still increase, and lead
// back to their own latitudes.
fn places_shown(shape: Ellipsoid) -> Int {
  magnitude = shape.axis.log10().floor().to_int() else panic("an axis is positive and finite")
  max(14 - magnitude, 0)
}

fn format_bound(meters: F64, quantity: Quantity, shape: Ellipsoid) -> Text {
  match quantity {
    :length(unit) => format_length_bound(meters, unit)
    :angle => format_angle_bound(meters, shape)
  }
}

fn format_length_bound(meters: F64, unit: Unit) -> Text {
  claim result == in_meters(meters) or result.ends_with(" ({in_meters(meters)})")

  if unit == :m { return in_meters(meters) }
  "{round_up(meters / unit.meters())} {unit.name} ({in_meters(meters)})"
}

// A length along the meridian spans the most latitude where the radius of curvature is least.
fn format_angle_bound(meters: F64, shape: Ellipsoid) -> Text {
  claim result.ends_with(" ({in_meters(meters)})")

  seconds = (meters / shape.min_radius()).to_degrees() * 3600.0
  "{round_up(seconds)}\" ({in_meters(meters)})"
}
