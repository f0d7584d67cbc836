// Words the answers to both queries, and the settings, each with its order and its bounds.
import ./ellipsoid { Ellipsoid }
import ./inverse
import ./latitude { Latitude }
import ./series { Series }

// Bounds in meters along the meridian, rounded up to the figures that are shown.
pub data Bounds { truncation: F64, rounding: F64 }

pub fn Bounds.at(series: Series, place: Latitude) -> Bounds {
  Bounds {
    truncation: round_up(series.truncation_bound(place)),
    rounding: round_up(series.rounding_bound()),
  }
}

// A tolerance is judged by `bounds`, so each function that makes an Answer claims that they're the
// ones in its text.
pub type Answer { pub readonly text: Text, pub readonly bounds: Bounds }

spec fn ends_with_bounds(text: Str, truncation: Str, rounding: Str) -> Bool {
  text.ends_with("truncation ≤ {truncation}, rounding ≤ {rounding}")
}

spec fn names_settings(text: Str, series: Series) -> Bool {
  text.contains(" on {series.ellipsoid.name}\n  order {series.order}, ")
}

pub fn for_latitude(series: Series, place: Latitude) -> Answer {
  claim identical(result.bounds, Bounds.at(series, place))
  claim names_settings(result.text, series)
  claim result.text.starts_with(
    "arc {format_length(series.arc(place), series.ellipsoid)} m at {latitude.format(place)} "
  )
  claim ends_with_bounds(
    result.text,
    in_meters(result.bounds.truncation),
    in_meters(result.bounds.rounding),
  )

  arc = format_length(series.arc(place), series.ellipsoid)
  bounds = Bounds.at(series, place)
  truncation = in_meters(bounds.truncation)
  rounding = in_meters(bounds.rounding)
  text = """
    arc {arc} m at {latitude.format(place)} on {series.ellipsoid.name}
      order {series.order}, truncation ≤ {truncation}, rounding ≤ {rounding}
    """
  Answer { text, bounds }
}

pub fn for_distance(series: Series, distance: F64) -> Answer {
  claim succeeds == inverse.is_on_meridian(series, distance)
  claim if succeeds { names_settings(result.text, series) }
  claim if succeeds {
    inverse.latitude_at(series, distance) returns found
      and identical(result.bounds, Bounds.at(series, found))
      and result.text.starts_with(
        "latitude {latitude.format(found)} ({latitude.format_decimal(found)}) "
      )
  }

  claim if succeeds {
    ends_with_bounds(
      result.text,
      format_angle_bound(result.bounds.truncation, series.ellipsoid),
      format_angle_bound(result.bounds.rounding, series.ellipsoid),
    )
  }

  place = inverse.latitude_at(series, distance)
  angle = "{latitude.format(place)} ({latitude.format_decimal(place)})"
  bounds = Bounds.at(series, place)
  truncation = format_angle_bound(bounds.truncation, series.ellipsoid)
  rounding = format_angle_bound(bounds.rounding, series.ellipsoid)
  text = """
    latitude {angle} at {distance} m on {series.ellipsoid.name}
      order {series.order}, truncation ≤ {truncation}, rounding ≤ {rounding}
    """
  Answer { text, bounds }
}

// Gives the settings, and the bounds at a pole, which hold at every latitude.
pub fn for_settings(series: Series) -> Answer {
  claim identical(result.bounds, Bounds.at(series, latitude.pole))
  claim result.text.starts_with("{series.ellipsoid.name}, order {series.order}: ")
  claim result.text.ends_with("truncation ≤ {in_meters(result.bounds.truncation)} everywhere")

  bounds = Bounds.at(series, latitude.pole)
  settings = "{series.ellipsoid.name}, order {series.order}"
  Answer { text: "{settings}: truncation ≤ {in_meters(bounds.truncation)} everywhere", bounds }
}

// Shows a bound or a tolerance exactly. A proof can't see a float's digits, so claims call this
// too.
pub fn in_meters(length: F64) -> Text { "{length} m" }

// Shows as many places as give the axis 15 digits. A step of latitude is then at least eight units
// of the last place, so that printed arcs still increase, and lead back to their own latitudes.
pub fn format_length(meters: F64, shape: Ellipsoid) -> Text {
  magnitude = shape.axis.log10().floor().to_int() else panic("an axis is positive and finite")
  meters.to_fixed(max(14 - magnitude, 0))
}

// A length along the meridian spans the most latitude where the radius of curvature is least.
fn format_angle_bound(meters: F64, shape: Ellipsoid) -> Text {
  claim result.ends_with(" ({in_meters(meters)})")

  seconds = (meters / shape.min_radius()).to_degrees() * 3600.0
  "{round_up(seconds)}\" ({in_meters(meters)})"
}

// Rounds up to two significant digits, so that a bound is still a bound when it's shown.
fn round_up(bound: F64) -> F64 {
  (all_digits, last_place) = bound.decimal_digits() else panic("a bound is finite")
  var digits = all_digits, exponent = last_place
  while digits >= 100 {
    digits = digits.ceil_div(10)
    exponent += 1
  }

  F64.from_decimal(digits, exponent)
}
