// Words the answers to both queries, each with its order and its bounds.
import ./ellipsoid { Ellipsoid }
import ./inverse
import ./latitude { Latitude }
import ./series { Series }

// Bounds in meters along the meridian, rounded up to the figures that are shown.
pub data Bounds { truncation: F64, rounding: F64 }

pub fn Bounds.at(series: Series, place: Latitude) -> Bounds {
  Bounds {
    truncation: round_up(series.truncation_bound(place)),
    rounding: round_up(series.rounding_bound()),
  }
}

pub data Answer { text: Text, bounds: Bounds }

pub fn for_latitude(series: Series, place: Latitude) -> Answer {
  arc = format_length(series.arc(place), series.ellipsoid)
  bounds = Bounds.at(series, place)
  text = """
    arc {arc} m at {latitude.format(place)} on {series.ellipsoid.name}
      order {series.order}, truncation ≤ {bounds.truncation} m, rounding ≤ {bounds.rounding} m
    """
  Answer { text, bounds }
}

pub fn for_distance(series: Series, distance: F64) -> Answer {
  place = inverse.latitude_at(series, distance)
  angle = "{latitude.format(place)} ({latitude.format_decimal(place)})"
  bounds = Bounds.at(series, place)
  truncation = format_angle_bound(bounds.truncation, series.ellipsoid)
  rounding = format_angle_bound(bounds.rounding, series.ellipsoid)
  text = """
    latitude {angle} at {distance} m on {series.ellipsoid.name}
      order {series.order}, truncation ≤ {truncation}, rounding ≤ {rounding}
    """
  Answer { text, bounds }
}

// Shows as many places as give the axis 15 digits. A step of latitude is then at least eight units
// of the last place, so that printed arcs still increase, and lead back to their own latitudes.
pub fn format_length(meters: F64, shape: Ellipsoid) -> Text {
  magnitude = shape.axis.log10().floor().to_int() else panic("an axis is positive and finite")
  meters.to_fixed(max(14 - magnitude, 0))
}

// A length along the meridian spans the most latitude where the radius of curvature is least.
fn format_angle_bound(meters: F64, shape: Ellipsoid) -> Text {
  seconds = (meters / shape.min_radius()).to_degrees() * 3600.0
  "{round_up(seconds)}\" ({meters} m)"
}

// Rounds up to two significant digits, so that a bound is still a bound when it's shown.
fn round_up(bound: F64) -> F64 {
  (all_digits, last_place) = bound.decimal_digits() else panic("a bound is finite")
  var digits = all_digits, exponent = last_place
  while digits >= 100 {
    digits = digits.ceil_div(10)
    exponent += 1
  }

  F64.from_decimal(digits, exponent)
}
