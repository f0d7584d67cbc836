// The bounds on an answer's error, as it shows them and as a tolerance is judged by them.
import ./grid { Grid }
import ./latitude { Latitude, pole }
import ./northing
import ./series { Series }

// Bounds in meters, rounded up to the figures that are shown.
pub data Bounds { truncation: F64, rounding: F64 }

// The bounds of the arc to a place, and of that place when it's found from a distance.
pub fn Bounds.at(series: Series, place: Latitude) -> Bounds {
  Bounds {
    truncation: round_up(series.truncation_bound(place)),
    rounding: round_up(series.rounding_bound()),
  }
}

// The bounds of a place's northing, which the grid's scale stretches.
pub fn Bounds.of_northing(series: Series, grid: Grid, place: Latitude) -> Bounds {
  scaled_from_origin(series, grid, place, grid.scale)
}

// The bounds of a latitude that's found from a northing. They're along the meridian, so the grid's
// scale doesn't apply.
pub fn Bounds.of_grid_latitude(series: Series, grid: Grid, place: Latitude) -> Bounds {
  scaled_from_origin(series, grid, place, 1.0)
}

fn scaled_from_origin(series: Series, grid: Grid, place: Latitude, scale: F64) -> Bounds {
  Bounds {
    truncation: round_up(series.truncation_bound_between(grid.origin, place) * scale),
    rounding: round_up(northing.rounding_bound(series) * scale),
  }
}

// The greatest bounds that any query could show. On a grid they're at the pole that's further from
// the origin.
pub fn Bounds.greatest(series: Series, grid: Grid?) -> Bounds {
  chosen = grid else return Bounds.at(series, pole)
  far_pole = if chosen.origin < 0 { pole } else { -pole }
  if chosen.scale > 1.0 {
    Bounds.of_northing(series, chosen, far_pole)
  } else {
    Bounds.of_grid_latitude(series, chosen, far_pole)
  }
}

// Rounds up to two significant digits, so that a bound is still a bound when it's shown.
pub fn round_up(bound: F64) -> F64 {
  (all_digits, last_place) = bound.decimal_digits() else panic("a bound is finite")
  var digits = all_digits, exponent = last_place
  while digits >= 100 {
    digits = digits.ceil_div(10)
    exponent += 1
  }

  F64.from_decimal(digits, exponent)
}
