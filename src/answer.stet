// Words the answers to each query, and the settings, each with its order and its bounds.
import ./bounds { Bounds, round_up }
import ./ellipsoid { Ellipsoid }
import ./exact
import ./grid { Grid, Unit }
import ./inverse
import ./latitude { Angles, Latitude }
import ./northing
import ./series { Series }

// A tolerance is judged by `bounds`, so each function that makes an Answer claims that they're the
// ones in its text.
pub type Answer { pub readonly text: Text, pub readonly bounds: Bounds }

spec fn ends_with_bounds(text: Str, truncation: Str, rounding: Str) -> Bool {
  text.ends_with("truncation ≤ {truncation}, rounding ≤ {rounding}")
}

spec fn names_settings(text: Str, series: Series) -> Bool {
  text.contains(" on {series.ellipsoid.name}\n  order {series.order}, ")
}

spec fn names_grid_settings(text: Str, series: Series, grid: Grid) -> Bool {
  text.contains(" on {series.ellipsoid.name}\n  {grid.command()}\n  order {series.order}, ")
}

pub fn for_latitude(series: Series, place: Latitude) -> Answer {
  claim identical(result.bounds, Bounds.at(series, place))
  claim names_settings(result.text, series)
  claim result.text.starts_with(
    "arc {format_length(series.arc(place), series.ellipsoid)} m at {latitude.format(place)} "
  )
  claim ends_with_bounds(
    result.text,
    in_meters(result.bounds.truncation),
    in_meters(result.bounds.rounding),
  )

  arc = format_length(series.arc(place), series.ellipsoid)
  bounds = Bounds.at(series, place)
  truncation = in_meters(bounds.truncation)
  rounding = in_meters(bounds.rounding)
  text = """
    arc {arc} m at {latitude.format(place)} on {series.ellipsoid.name}
      order {series.order}, truncation ≤ {truncation}, rounding ≤ {rounding}
    """
  Answer { text, bounds }
}

pub fn for_distance(series: Series, distance: F64) -> Answer {
  claim succeeds == inverse.is_on_meridian(series, distance)
  claim if succeeds { names_settings(result.text, series) }
  claim if succeeds {
    inverse.latitude_at(series, distance) returns found
      and identical(result.bounds, Bounds.at(series, found))
      and result.text.starts_with(
        "latitude {latitude.format(found)} ({latitude.format_decimal(found)}) "
      )
  }

  claim if succeeds {
    ends_with_bounds(
      result.text,
      format_angle_bound(result.bounds.truncation, series.ellipsoid),
      format_angle_bound(result.bounds.rounding, series.ellipsoid),
    )
  }

  place = inverse.latitude_at(series, distance)
  angle = "{latitude.format(place)} ({latitude.format_decimal(place)})"
  bounds = Bounds.at(series, place)
  truncation = format_angle_bound(bounds.truncation, series.ellipsoid)
  rounding = format_angle_bound(bounds.rounding, series.ellipsoid)
  text = """
    latitude {angle} at {distance} m on {series.ellipsoid.name}
      order {series.order}, truncation ≤ {truncation}, rounding ≤ {rounding}
    """
  Answer { text, bounds }
}

pub fn for_latitude_on_grid(series: Series, grid: Grid, place: Latitude) -> Answer {
  claim identical(result.bounds, Bounds.of_northing(series, grid, place))
  claim names_grid_settings(result.text, series, grid)
  claim result.text.starts_with(
    "northing {format_northing(northing.at(series, grid, place), series.ellipsoid, grid.unit)} at {latitude.format(place)} "
  )
  claim ends_with_bounds(
    result.text,
    format_northing_bound(result.bounds.truncation, grid.unit),
    format_northing_bound(result.bounds.rounding, grid.unit),
  )

  length = format_northing(northing.at(series, grid, place), series.ellipsoid, grid.unit)
  bounds = Bounds.of_northing(series, grid, place)
  truncation = format_northing_bound(bounds.truncation, grid.unit)
  rounding = format_northing_bound(bounds.rounding, grid.unit)
  text = """
    northing {length} at {latitude.format(place)} on {series.ellipsoid.name}
      {grid.command()}
      order {series.order}, truncation ≤ {truncation}, rounding ≤ {rounding}
    """
  Answer { text, bounds }
}

pub fn for_northing(series: Series, grid: Grid, length: exact.Number) -> Answer {
  claim succeeds == (northing.latitude_at(series, grid, length) returns _)
  claim if succeeds { names_grid_settings(result.text, series, grid) }
  claim if succeeds {
    result.text.contains(" at northing {length} {grid.unit.name} on ")
  }

  claim if succeeds {
    northing.latitude_at(series, grid, length) returns found
      and identical(result.bounds, Bounds.of_grid_latitude(series, grid, found))
      and result.text.starts_with(
        "latitude {latitude.format(found)} ({latitude.format_decimal(found)}) "
      )
  }

  claim if succeeds {
    ends_with_bounds(
      result.text,
      format_angle_bound(result.bounds.truncation, series.ellipsoid),
      format_angle_bound(result.bounds.rounding, series.ellipsoid),
    )
  }

  place = northing.latitude_at(series, grid, length)
  angle = "{latitude.format(place)} ({latitude.format_decimal(place)})"
  bounds = Bounds.of_grid_latitude(series, grid, place)
  truncation = format_angle_bound(bounds.truncation, series.ellipsoid)
  rounding = format_angle_bound(bounds.rounding, series.ellipsoid)
  text = """
    latitude {angle} at northing {length} {grid.unit.name} on {series.ellipsoid.name}
      {grid.command()}
      order {series.order}, truncation ≤ {truncation}, rounding ≤ {rounding}
    """
  Answer { text, bounds }
}

// After the bound comes the grid if there's one, and then the angles if they're packed.
spec fn ends_with_settings(text: Str, truncation: Str, grid: Grid?, angles: Angles) -> Bool {
  match (grid, angles) {
    (none, :decimal) => text.ends_with("truncation ≤ {truncation} everywhere")
    (none, :packed) => text.ends_with("truncation ≤ {truncation} everywhere\n  angles packed")
    (some(chosen), :decimal) =>
      text.ends_with("truncation ≤ {truncation} everywhere\n  {chosen.command()}")
    (some(chosen), :packed) =>
      text.ends_with("truncation ≤ {truncation} everywhere\n  {chosen.command()}\n  angles packed")
  }
}

// Gives the settings, and the bounds that hold for every query.
pub fn for_settings(series: Series, grid: Grid?, angles: Angles) -> Answer {
  claim identical(result.bounds, Bounds.greatest(series, grid))
  claim result.text.starts_with("{series.ellipsoid.name}, order {series.order}: ")
  claim ends_with_settings(result.text, in_meters(result.bounds.truncation), grid, angles)

  bounds = Bounds.greatest(series, grid)
  settings = "{series.ellipsoid.name}, order {series.order}"
  var text = "{settings}: truncation ≤ {in_meters(bounds.truncation)} everywhere"
  if grid is some(chosen) { text.add("\n  {chosen.command()}") }
  if angles == :packed { text.add("\n  angles packed") }
  Answer { text, bounds }
}

// Shows a bound or a tolerance exactly. A proof can't see a float's digits, so claims call this
// too.
pub fn in_meters(length: F64) -> Text { "{length} m" }

pub fn format_length(meters: F64, shape: Ellipsoid) -> Text { meters.to_fixed(places_shown(shape)) }

pub fn format_northing(length: exact.Number, shape: Ellipsoid, unit: Unit) -> Text {
  "{length.to_fixed(places_shown(shape))} {unit.name}"
}

// As many places as give the axis 15 digits. A step of latitude is then at least eight units of the
// last place, or seven at a grid's least scale, so that printed lengths still increase, and lead
// back to their own latitudes.
fn places_shown(shape: Ellipsoid) -> Int {
  magnitude = shape.axis.log10().floor().to_int() else panic("an axis is positive and finite")
  max(14 - magnitude, 0)
}

fn format_northing_bound(meters: F64, unit: Unit) -> Text {
  claim result == in_meters(meters) or result.ends_with(" ({in_meters(meters)})")

  if unit == :m { return in_meters(meters) }
  "{round_up(meters / unit.meters())} {unit.name} ({in_meters(meters)})"
}

// A length along the meridian spans the most latitude where the radius of curvature is least.
fn format_angle_bound(meters: F64, shape: Ellipsoid) -> Text {
  claim result.ends_with(" ({in_meters(meters)})")

  seconds = (meters / shape.min_radius()).to_degrees() * 3600.0
  "{round_up(seconds)}\" ({in_meters(meters)})"
}
