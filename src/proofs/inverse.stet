// Lemmas for the proof that the search finds the nearest latitude.
part of inverse

spec fn miss(series: Series, place: Latitude, distance: F64) -> F64 {
  (series.arc(place) - distance).abs()
}

proof fn arcs_lie_between(series: Series, place: Latitude) {
  require series.grows_by_steps(), place >= 0
  claim 0.0 <= series.arc(place) <= series.arc(pole)

  if place > 0 { arcs_increase(series, 0, place) }
  if place < pole { arcs_increase(series, place, pole) }
}

// Moving away from the distance never makes the miss smaller, even after rounding.
proof fn further_misses_more(near: F64, far: F64, distance: F64) {
  require 0.0 <= near <= F64.max_value(), 0.0 <= far <= F64.max_value(), 0.0 <= distance
  require far <= near <= distance or distance <= near <= far
  claim (near - distance).abs() <= (far - distance).abs()
}

proof fn further_south_misses_more(series: Series, place: Latitude, distance: F64) {
  require series.grows_by_steps(), place >= 0, series.arc(place) <= distance
  claim every other in 0..=place {
    miss(series, place, distance) <= miss(series, other, distance)
  } by {
    arcs_lie_between(series, place)
    if other < place { arcs_increase(series, other, place) }
    further_misses_more(series.arc(place), series.arc(other), distance)
  }
}

proof fn further_north_misses_more(series: Series, place: Latitude, distance: F64) {
  require series.grows_by_steps(), place >= 0, 0.0 <= distance <= series.arc(place)
  claim every other in place..=pole {
    miss(series, place, distance) <= miss(series, other, distance)
  } by {
    if place < other { arcs_increase(series, place, other) }
    further_misses_more(series.arc(place), series.arc(other), distance)
  }
}

proof fn pole_is_nearest(series: Series, distance: F64) {
  require series.arc(pole) <= distance
  claim if series.grows_by_steps() { is_nearest(series, pole, distance) } by {
    further_south_misses_more(series, pole, distance)
  }
}

proof fn a_neighbor_is_nearest(series: Series, below: Latitude, distance: F64) {
  require 0 <= below < pole
  require series.arc(below) <= distance and not (series.arc(below + 1) <= distance)
  claim if series.grows_by_steps() {
    if miss(series, below, distance) <= miss(series, below + 1, distance) {
      is_nearest(series, below, distance)
    } else {
      is_nearest(series, below + 1, distance)
    }
  } by {
    arcs_lie_between(series, below)
    further_south_misses_more(series, below, distance)
    further_north_misses_more(series, below + 1, distance)
  }
}

proof fn only_equals_miss_by_nothing(arc: F64, exact: F64, distance: F64) {
  require 0.0 <= arc <= F64.max_value(), 0.0 <= exact <= F64.max_value(), exact == distance
  require (arc - distance).abs() <= (exact - distance).abs()
  claim arc == exact
}
