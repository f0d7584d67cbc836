// Writes a latitude in the two forms that answers show.
part of latitude

// Writes degrees, minutes and seconds, as in 45°30'15.5000000"N.
pub fn format(latitude: Latitude) -> Text {
  claim never panics

  steps = latitude.abs()
  degrees = steps / steps_per_degree
  minutes = (steps / steps_per_minute % 60).zero_pad(2)
  seconds = (steps / steps_per_second % 60).zero_pad(2)
  fraction = (steps % steps_per_second).zero_pad(7)
  hemisphere = if latitude < 0 { "S" } else { "N" }
  "{degrees}°{minutes}'{seconds}.{fraction}\"{hemisphere}"
}

// Eleven places of a degree are the fewest that tell every step from the next.
const decimal_places = 11
const decimal_scale = 100_000_000_000

// Writes decimal degrees, as in -45.50430555556°.
pub fn format_decimal(latitude: Latitude) -> Text {
  claim never panics

  units = decimal_units(latitude)
  sign = if latitude < 0 { "-" } else { "" }
  "{sign}{units / decimal_scale}.{(units % decimal_scale).zero_pad(decimal_places)}°"
}

// The size of a latitude in units of the last decimal place, to the nearest. A step is 25/9 of one.
fn decimal_units(latitude: Latitude) -> Int {
  claim (result * steps_per_degree - latitude.abs() * decimal_scale).abs() * 2 < steps_per_degree

  (latitude.abs() * 25 + 4) / 9
}
