// Finds the latitude at a distance along the meridian.
import extra/dual { Dual }
import ./latitude { Latitude, pole }
import ./series { Series, max_order }

// `quadrant` is the distance from the equator to a pole, in meters.
pub data BeyondPole { quadrant: F64 }

// Returns the latitude whose arc by this series is nearest to the distance, which is negative in
// the south. So the arc of a latitude gives back that very latitude.
pub fn latitude_at(series: Series, distance: F64) -> Latitude {
  // A low order falls short of the true quadrant, and mustn't refuse a distance that exists.
  quadrant = Series.new(series.ellipsoid, max_order).arc(pole)
  if not (distance.abs() <= quadrant + series.rounding_bound() / 2.0) {
    fail BeyondPole { quadrant }
  }

  north = nearest_latitude(series, distance.abs())
  if distance < 0.0 { -north } else { north }
}

fn nearest_latitude(series: Series, distance: F64) -> Latitude {
  if distance >= series.arc(pole) { return pole }
  below = latitude_below(series, distance)
  if distance - series.arc(below) <= series.arc(below + 1) - distance { below } else { below + 1 }
}

// Narrows a range of latitudes round the distance until its ends are one step apart. Newton's
// method only proposes where to look, so the answer doesn't depend on its converging.
fn latitude_below(series: Series, distance: F64) -> Latitude {
  require series.arc(0) <= distance < series.arc(pole)
  claim 0 <= result < pole
  claim series.arc(result) <= distance and not (series.arc(result + 1) <= distance)
  claim terminates

  var low: Latitude = 0, high: Latitude = pole, guess: Latitude = pole / 2
  while high - low > 1 {
    // The distance stays between the arcs of the two ends.
    invariant series.arc(low) <= distance and not (series.arc(high) <= distance)
    decreases high - low

    guess = next_guess(newton_step(series, distance, guess), low, high)
    if series.arc(guess) <= distance { low = guess } else { high = guess }
  }

  low
}

// Returns where the tangent at `from` reaches the distance, in steps of latitude.
fn newton_step(series: Series, distance: F64, from: Latitude) -> F64 {
  [angle] = Dual.variables([latitude.radians(from)])
  arc = series.arc_at_radians(angle)
  F64(from) + (distance - arc.v) / arc.d[0] / latitude.radians_per_step
}

// Picks a latitude strictly between `low` and `high`. Once Newton's method has converged it
// proposes an end of the range, and that end's neighbor closes it. If it overshoots, this bisects.
fn next_guess(proposed: F64, low: Latitude, high: Latitude) -> Latitude {
  require high - low > 1
  claim low < result < high

  if proposed.round().to_int(low, high) is some(steps) {
    steps.clamp(low + 1, high - 1)
  } else {
    low + (high - low) / 2
  }
}
