// Finds the latitude at a distance along the meridian.
import extra/dual { Dual }
import ./latitude { Latitude, pole }
import ./series { Series, arcs_increase, max_order }

part proofs/inverse

// `quadrant` is the distance from the equator to a pole, in meters.
pub data BeyondPole { quadrant: F64 }

// The distance isn't beyond the true pole by more than half the rounding bound.
pub spec fn is_on_meridian(series: Series, distance: F64) -> Bool {
  distance.abs()
    <= Series.new(series.ellipsoid, max_order).arc(pole) + series.rounding_bound() / 2.0
}

// No northern latitude has an arc that's nearer to the distance.
pub spec fn is_nearest(series: Series, place: Latitude, distance: F64) -> Bool {
  every other in 0..=pole {
    (series.arc(place) - distance).abs() <= (series.arc(other) - distance).abs()
  }
}

// Returns the latitude whose arc by this series is nearest to the distance, which is negative in
// the south. So the arc of a latitude gives back that very latitude.
pub fn latitude_at(series: Series, distance: F64) -> Latitude {
  claim succeeds == is_on_meridian(series, distance)
  claim if succeeds {
    if distance < 0.0 { result <= 0 } else { result >= 0 }
  }

  claim if succeeds and series.grows_by_steps() { is_nearest(series, result.abs(), distance.abs()) }

  // A low order falls short of the true quadrant, and mustn't refuse a distance that exists.
  quadrant = Series.new(series.ellipsoid, max_order).arc(pole)
  if not (distance.abs() <= quadrant + series.rounding_bound() / 2.0) {
    fail BeyondPole { quadrant }
  }

  nearest_either_way(series, distance)
}

// The same for any finite distance. One that's beyond the series' own pole gives that pole.
pub fn nearest_either_way(series: Series, distance: F64) -> Latitude {
  north = nearest_latitude(series, distance.abs())
  if distance < 0.0 { -north } else { north }
}

// The arc of any latitude is accepted as a distance, and gives back that latitude.
pub proof fn arc_leads_back(series: Series, place: Latitude) {
  require series.grows_by_steps(), is_on_meridian(series, series.arc(pole))
  claim is_on_meridian(series, series.arc(place))
  claim if latitude_at(series, series.arc(place)) returns found { found == place }

  north = place.abs()
  arcs_lie_between(series, north)
  prove series.arc(place).abs() == series.arc(north)
  if latitude_at(series, series.arc(place)) returns found {
    only_equals_miss_by_nothing(series.arc(found.abs()), series.arc(north), series.arc(place).abs())
    if found.abs() < north { arcs_increase(series, found.abs(), north) }
    if found.abs() > north { arcs_increase(series, north, found.abs()) }
  }
}

fn nearest_latitude(series: Series, distance: F64) -> Latitude {
  claim result >= 0
  claim if series.grows_by_steps() and distance >= 0.0 { is_nearest(series, result, distance) }

  if distance >= series.arc(pole) {
    proof pole_is_nearest(series, distance)
    return pole
  }

  below = latitude_below(series, distance)
  proof a_neighbor_is_nearest(series, below, distance)
  miss_below = (series.arc(below) - distance).abs()
  miss_above = (series.arc(below + 1) - distance).abs()
  if miss_below <= miss_above { below } else { below + 1 }
}

// Narrows a range of latitudes round the distance until its ends are one step apart. Newton's
// method only proposes where to look, so the answer doesn't depend on its converging.
fn latitude_below(series: Series, distance: F64) -> Latitude {
  require series.arc(0) <= distance < series.arc(pole)
  claim 0 <= result < pole
  claim series.arc(result) <= distance and not (series.arc(result + 1) <= distance)
  claim terminates

  var low: Latitude = 0, high: Latitude = pole, guess: Latitude = pole / 2
  while high - low > 1 {
    // The distance stays between the arcs of the two ends.
    invariant series.arc(low) <= distance and not (series.arc(high) <= distance)
    decreases high - low

    guess = next_guess(newton_step(series, distance, guess), low, high)
    if series.arc(guess) <= distance { low = guess } else { high = guess }
  }

  low
}

// Returns where the tangent at `from` reaches the distance, in steps of latitude.
fn newton_step(series: Series, distance: F64, from: Latitude) -> F64 {
  [angle] = Dual.variables([latitude.radians(from)])
  arc = series.arc_at_radians(angle)
  F64(from) + (distance - arc.v) / arc.d[0] / latitude.radians_per_step
}

// Picks a latitude strictly between `low` and `high`. Once Newton's method has converged it
// proposes an end of the range, and that end's neighbor closes it. If it overshoots, this bisects.
fn next_guess(proposed: F64, low: Latitude, high: Latitude) -> Latitude {
  require high - low > 1
  claim low < result < high

  if proposed.round().to_int(low, high) is some(steps) {
    steps.clamp(low + 1, high - 1)
  } else {
    low + (high - low) / 2
  }
}
