// The proofs that a formatted latitude reads back. They follow the parser through the text.
part of latitude

proof fn digits_split(text: [u8], run: [u8], rest: [u8]) {
  require text.size <= 100, text == run + rest
  require every byte in run { '0' <= byte <= '9' }
  require rest.size > 0, not '0' <= rest[0] <= '9'
  claim split_digits(text).0 == run and split_digits(text).1 == rest
}

proof fn whole_part_reads(text: [u8], part: Part, whole: Int, width: Int, rest: [u8]) {
  require text.size <= 100, 0 <= whole <= 90
  require text == zero_padded(whole, width) + part.mark.bytes + rest
  require rest.size > 0, '0' <= rest[0] <= '9'
  claim read_part(text, part).0 == Number { whole } and read_part(text, part).1 == rest

  number_reads_back(whole, width)
  digits_split(text, zero_padded(whole, width), part.mark.bytes + rest)
}

proof fn seconds_read(text: [u8], whole: Int, fraction: Int) {
  require text.size <= 100, 0 <= whole < 60, 0 <= fraction < steps_per_second
  require text == zero_padded(whole, 2) + "." + zero_padded(fraction, 7) + "\""
  claim read_part(text, :seconds).1.size == 0
  claim read_part(text, :seconds).0
    == Number { whole, fraction: fraction * 100_000_000_000, has_fraction: fraction > 0 }

  places = zero_padded(fraction, 7)
  number_reads_back(whole, 2)
  number_reads_back(fraction, 7)
  prove places.size == 7
  digits_split(text, zero_padded(whole, 2), "." + places + "\"")
  digits_split(places + "\"", places, "\"")
  prove read_number(text).1 == "\"".bytes
}

proof fn parts_read(
  text: [u8],
  angles: Angles,
  is_south: Bool,
  degrees: Int,
  minutes: Int,
  seconds: Int,
  fraction: Int,
) {
  require 0 <= degrees <= 90, 0 <= minutes < 60, 0 <= seconds < 60, 0 <= fraction < steps_per_second
  require text.size <= 100
  require text
    == decimal(degrees)
      + "°"
      + zero_padded(minutes, 2)
      + "'"
      + zero_padded(seconds, 2)
      + "."
      + zero_padded(fraction, 7)
      + "\""
      + if is_south { "S" } else { "N" }
  claim read_parts(text, angles) == Parts {
    is_south,
    degrees: Number { whole: degrees },
    minutes: Number { whole: minutes },
    seconds: Number {
      whole: seconds,
      fraction: fraction * 100_000_000_000,
      has_fraction: fraction > 0,
    },
  }

  from_seconds = zero_padded(seconds, 2) + "." + zero_padded(fraction, 7) + "\""
  from_minutes = zero_padded(minutes, 2) + "'" + from_seconds
  unsigned = zero_padded(degrees, 1) + "°" + from_minutes
  number_reads_back(minutes, 2)
  number_reads_back(seconds, 2)
  prove read_direction(text).0 == is_south and read_direction(text).1 == unsigned
  whole_part_reads(unsigned, :degrees, degrees, 1, from_minutes)
  prove skip_colon(from_minutes) == from_minutes
  whole_part_reads(from_minutes, :minutes, minutes, 2, from_seconds)
  prove skip_colon(from_seconds) == from_seconds
  seconds_read(from_seconds, seconds, fraction)
}

proof fn decimal_degrees_read(text: [u8], whole: Int, fraction: Int) {
  require text.size <= 100, 0 <= whole <= 90, 0 <= fraction < decimal_scale
  require text == zero_padded(whole, 1) + "." + zero_padded(fraction, decimal_places) + "°"
  claim read_part(text, :degrees).1.size == 0
  claim read_part(text, :degrees).0
    == Number { whole, fraction: fraction * 10_000_000, has_fraction: fraction > 0 }

  places = zero_padded(fraction, decimal_places)
  number_reads_back(whole, 1)
  number_reads_back(fraction, decimal_places)
  prove places.size == decimal_places
  digits_split(text, zero_padded(whole, 1), "." + places + "°")
  digits_split(places + "°", places, "°")
  prove read_number(text).1 == "°".bytes
}

proof fn decimal_parts_read(text: [u8], angles: Angles, is_south: Bool, whole: Int, fraction: Int) {
  require text.size <= 100, 0 <= whole <= 90, 0 <= fraction < decimal_scale
  require text
    == (if is_south { "-" } else { "" })
      + decimal(whole)
      + "."
      + zero_padded(fraction, decimal_places)
      + "°"
  claim read_parts(text, angles) == Parts {
    is_south,
    degrees: Number { whole, fraction: fraction * 10_000_000, has_fraction: fraction > 0 },
    minutes: Number {},
    seconds: Number {},
  }

  unsigned = zero_padded(whole, 1) + "." + zero_padded(fraction, decimal_places) + "°"
  prove read_direction(text).0 == is_south and read_direction(text).1 == unsigned
  decimal_degrees_read(unsigned, whole, fraction)
}

// Decimal places, scaled up to all 18, stay below one.
proof fn places_fit(places: [u8]) {
  require places.size <= fraction_places
  require every byte in places { '0' <= byte <= '9' }
  claim value_of_digits(places, 10) < 10.power(places.size)
  claim value_of_digits(places, 10) * 10.power(fraction_places - places.size) < fraction_scale

  if places.size > 0 { places_fit(places[..places.size - 1]) }
  prove value_of_digits(places, 10) * 10.power(fraction_places - places.size) < fraction_scale by {
    cases places.size
  }
}
