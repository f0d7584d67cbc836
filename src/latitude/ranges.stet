// Checks a typed latitude's ranges, and rounds it to the nearest step.
part of latitude

const fraction_places = 18
const fraction_scale = 1_000_000_000_000_000_000

// One part of a latitude. `fraction` is its first 18 decimal places, which is far finer than a
// step. `has_fraction` looks at all of them, so that nothing just past the pole is taken for the
// pole.
data TypedNumber { whole: Int = 0, fraction: Int = 0, has_fraction: Bool = false }
  where whole >= 0 and 0 <= fraction < fraction_scale and (has_fraction or fraction == 0)

// A latitude as it was typed, before its ranges are checked. A part that's left out is zero.
data TypedLatitude {
  is_south: Bool,
  degrees: TypedNumber,
  minutes: TypedNumber,
  seconds: TypedNumber,
}

// The size of the typed angle in steps, times `fraction_scale`.
spec fn exact_steps(parts: TypedLatitude) -> Int {
  (scaled(parts.degrees) * 3600 + scaled(parts.minutes) * 60 + scaled(parts.seconds)) * 10_000_000
}

spec fn scaled(number: TypedNumber) -> Int { number.whole * fraction_scale + number.fraction }

// A fraction that's too small for `fraction` to hold still counts as more than nothing.
spec fn upper(number: TypedNumber) -> Int {
  number.whole * fraction_scale + max(number.fraction, if number.has_fraction { 1 } else { 0 })
}

// Minutes and seconds are below sixty, the total is within ninety degrees, and nothing but zeros
// follows a fraction.
spec fn is_allowed(parts: TypedLatitude) -> Bool {
  degrees = upper(parts.degrees)
  minutes = upper(parts.minutes)
  seconds = upper(parts.seconds)
  minutes < 60 * fraction_scale
    and seconds < 60 * fraction_scale
    and degrees * 3600 + minutes * 60 + seconds <= 90 * 3600 * fraction_scale
    and (not parts.degrees.has_fraction or minutes + seconds == 0)
    and (not parts.minutes.has_fraction or seconds == 0)
}

fn from_parts(parts: TypedLatitude) -> Latitude {
  claim never panics
  claim succeeds == is_allowed(parts)

  // The result is the typed angle to the nearest step, and on the side that was typed.
  claim if succeeds {
    (result.abs() * fraction_scale - exact_steps(parts)).abs() * 2 <= fraction_scale
  }

  claim if succeeds {
    if parts.is_south { result <= 0 } else { result >= 0 }
  }

  TypedLatitude { is_south, degrees, minutes, seconds } = parts
  if minutes.whole >= 60 { fail Problem.sixty_minutes }
  if seconds.whole >= 60 { fail Problem.sixty_seconds }

  is_whole_degree = not degrees.has_fraction and minutes.is_zero() and seconds.is_zero()
  if degrees.whole > 90 or (degrees.whole == 90 and not is_whole_degree) {
    fail Problem.beyond_pole
  }

  if (degrees.has_fraction and not (minutes.is_zero() and seconds.is_zero()))
      or (minutes.has_fraction and not seconds.is_zero()) {
    fail Problem.inner_fraction
  }

  steps = degrees.steps(steps_per_degree)
    + minutes.steps(steps_per_minute)
    + seconds.steps(steps_per_second)
  if is_south { -steps } else { steps }
}

fn TypedNumber.is_zero(self) -> Bool { @whole == 0 and not @has_fraction }

// Converts this many of a unit to the nearest number of steps.
fn TypedNumber.steps(self, unit: Int) -> Int {
  @whole * unit + Int((i128(@fraction) * unit + fraction_scale / 2) / fraction_scale)
}
