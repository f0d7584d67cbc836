// Converts between a latitude and its northing on a grid.
import ./exact
import ./grid { Grid }
import ./inverse
import ./latitude { Latitude, pole }
import ./series { Series, max_order }

// The true northings of the two poles.
pub data BeyondPole { south: exact.Number, north: exact.Number }

// The false northing plus the scale times the signed arc from the origin, in the grid's unit. That
// sum is exact, so the false northing adds nothing to the error, however large it is.
pub fn at(series: Series, grid: Grid, place: Latitude) -> exact.Number {
  arc = series.arc(place) - series.arc(grid.origin)
  grid.false_northing.add(exact.from_float(arc * grid.scale / grid.unit.meters()))
}

// A bound, in meters along the meridian, on all error but truncation. It's an arc's, and half as
// much again for taking the origin to the nearest step.
pub fn rounding_bound(series: Series) -> F64 { 1.5 * series.rounding_bound() }

// Returns the latitude whose northing by this series is nearest to this one.
pub fn latitude_at(series: Series, grid: Grid, northing: exact.Number) -> Latitude {
  // A northing exists or not whatever the order, so it's judged against the true poles.
  truth = Series.new(series.ellipsoid, max_order)
  arc = arc_from_origin(grid, northing)
  end = if arc < 0.0 { -pole } else { pole }
  reach = (truth.arc(end) - truth.arc(grid.origin)).abs()
  if not (arc.abs() <= reach + allowance(series, grid, end)) {
    fail BeyondPole { south: at(truth, grid, -pole), north: at(truth, grid, pole) }
  }

  inverse.nearest_either_way(series, series.arc(grid.origin) + arc)
}

// The signed arc, in meters, that a northing stands for.
fn arc_from_origin(grid: Grid, northing: exact.Number) -> F64 {
  offset = northing.sub(grid.false_northing).to_float() else F64.infinity()
  offset * grid.unit.meters() / grid.scale
}

// How far past a pole a northing may be, in meters along the meridian. Truncation can put a printed
// one there, and rounding the origin can put a true one there by a third of the rounding bound.
// Half of that bound covers this, and still allows nothing that's past the pole by all of it.
fn allowance(series: Series, grid: Grid, end: Latitude) -> F64 {
  series.truncation_bound_between(grid.origin, end) + rounding_bound(series) / 2.0
}
