// Bessel's series for the meridian arc, in the third flattening n.
//
// The arc from the equator to latitude φ is K ∫ (1 + 2n cos 2t + n²)^(-3/2) dt, from 0 to φ, where
// K = a (1 - n)² (1 + n). The integrand is the product of (1 + n e^(±2it))^(-3/2), so it expands to
//
//     Σ c(j) c(k) n^(j + k) cos 2(j - k)t,    where c(j) is the binomial coefficient (-3/2 over j).
//
// The series of order N keeps the terms with j + k <= N, and integrates each of them exactly.
import extra/dual { Elementary }
import ./ellipsoid { Ellipsoid }
import ./latitude { Latitude }

// At order 1 the slope at the equator is K (1 - 3n), which vanishes as the flattening nears one
// half, and arcs there would stop increasing. From order 2 it's always over K / 4.
pub const min_order = 2

// By this order, truncation is far below F64's rounding on every ellipsoid.
pub const max_order = 50

pub type Order = Int where min_order <= it <= max_order

// The arc is `scale` times the sum of `linear` φ and of each `sines[i]` sin 2(i + 1)φ.
pub type Series {
  pub readonly ellipsoid: Ellipsoid,
  pub readonly order: Order,
  scale: F64,
  linear: F64,
  sines: List<F64>,
}

pub fn Series.new(ellipsoid: Ellipsoid, order: Order) -> Series {
  claim identical(result.ellipsoid, ellipsoid) and result.order == order

  n = ellipsoid.third_flattening()
  var terms: List<F64> = [1.0]  // c(j) n^j
  for j in 1..=order { terms.push(terms[j - 1] * -n * F64(2 * j + 1) / F64(2 * j)) }

  Series {
    ellipsoid,
    order,
    scale: ellipsoid.axis * (1.0 - n) * (1.0 - n) * (1.0 + n),
    linear: sum_of_pairs(terms, 0),
    sines: List.filled_by(order, i => sum_of_pairs(terms, i + 1) / F64(i + 1)),
  }
}

// Adds up the products of terms that are `gap` apart and within the order, smallest first.
fn sum_of_pairs(terms: [F64], gap: Int) -> F64 {
  order = terms.size - 1
  var sum = 0.0
  for k in reverse 0..(order - gap) / 2 + 1 { sum += terms[k] * terms[k + gap] }
  sum
}

// The arc from the equator in meters, which is negative in the south.
pub fn Series.arc(self, to: Latitude) -> F64 {
  north = @arc_at_radians(latitude.radians(to.abs()))
  if to < 0 { -north } else { north }
}

// Arcs start at zero, grow with each step north, and stay finite. Proofs can't follow the sines, so
// this is what they assume, and it's tested.
pub spec fn Series.grows_by_steps(self) -> Bool {
  @arc(0) == 0.0
    and @arc(latitude.pole) <= F64.max_value()
    and every place in 0..latitude.pole { @arc(place) < @arc(place + 1) }
}

// A latitude further north has a greater arc, however far apart they are and in either hemisphere.
pub proof fn arcs_increase(series: Series, south: Latitude, north: Latitude) {
  require series.grows_by_steps(), south < north
  claim series.arc(south) < series.arc(north)
  decreases north - south

  if south + 1 < north { arcs_increase(series, south, north - 1) }
  prove series.arc(north - 1) < series.arc(north) by {
    if north <= 0 { prove series.arc(-north) < series.arc(-north + 1) }
  }
}

// This is generic so that dual numbers can give its derivative.
pub fn Series.arc_at_radians<T: Elementary>(self, angle: T) -> T {
  var sum = angle * 0.0
  for i, sine in reverse @sines { sum = sum + (angle * F64(2 * i + 2)).sin() * sine }
  (sum + angle * @linear) * @scale
}

// A bound, in meters, on what the terms that were cut off would add to the arc from the equator.
pub fn Series.truncation_bound(self, to: Latitude) -> F64 { @truncation_bound_between(0, to) }

// The same for the arc between two latitudes.
//
// The sizes of the integrand's terms in n^m add up to (m + 1)(m + 2) / 2 n^m, as in the expansion
// of (1 - n)^-3. So the error is at most K times the angle between them, times the tail of that
// expansion, which is summed here in closed form.
pub fn Series.truncation_bound_between(self, from: Latitude, to: Latitude) -> F64 {
  angle = F64((to - from).abs()) * latitude.radians_per_step
  n = @ellipsoid.third_flattening()
  first = F64(@order + 1)
  ratio = n / (1.0 - n)
  weight = (first + 1.0) * (first + 2.0) / 2.0 + (first + 2.0) * ratio + ratio * ratio
  tail = n.powi(@order + 1) * weight / (1.0 - n)

  // On a near sphere the tail underflows, and a bound of zero would be false.
  @scale * angle * max(tail, 1e-200)
}

// A bound, in meters along the meridian, on all other error. It's the longest that a step of
// latitude can be. Taking a latitude to the nearest step uses half of that, and printing it in
// decimal degrees under a fifth. F64's rounding and the printing of lengths use under a tenth.
pub fn Series.rounding_bound(self) -> F64 { @ellipsoid.max_radius() * latitude.radians_per_step }
