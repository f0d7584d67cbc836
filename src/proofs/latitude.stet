// Lemmas for latitude/guarantees.stet, which follow the parser through the text.
part of latitude

// No text that a program can hold is longer.
const longest_text = 1 << 48

proof fn digits_split(text: [u8], run: [u8], rest: [u8]) {
  require text.size <= longest_text, text == run + rest
  require every byte in run { '0' <= byte <= '9' }
  require rest.size == 0 or not '0' <= rest[0] <= '9'
  claim split_digits(text).0 == run and split_digits(text).1 == rest
}

proof fn whole_part_reads(text: [u8], marks: Marks, whole: Int, width: Int, rest: [u8]) {
  require text.size <= 100, 0 <= whole <= 90
  require text == zero_padded(whole, width) + marks.usual.bytes + rest
  require rest.size > 0, '0' <= rest[0] <= '9'
  claim read_part(text, marks).0 == TypedNumber { whole } and read_part(text, marks).1 == rest

  number_reads_back(whole, width)
  digits_split(text, zero_padded(whole, width), marks.usual.bytes + rest)
}

proof fn seconds_read(text: [u8], whole: Int, fraction: Int) {
  require text.size <= 100, 0 <= whole < 60, 0 <= fraction < steps_per_second
  require text == zero_padded(whole, 2) + "." + zero_padded(fraction, 7) + "\""
  claim read_part(text, :seconds).1.size == 0
  claim read_part(text, :seconds).0
    == TypedNumber { whole, fraction: fraction * 100_000_000_000, has_fraction: fraction > 0 }

  places = zero_padded(fraction, 7)
  number_reads_back(whole, 2)
  number_reads_back(fraction, 7)
  prove places.size == 7
  digits_split(text, zero_padded(whole, 2), "." + places + "\"")
  digits_split(places + "\"", places, "\"")
  prove read_number(text).1 == "\"".bytes
}

proof fn parts_read(
  text: [u8],
  angles: Angles,
  is_south: Bool,
  degrees: Int,
  minutes: Int,
  seconds: Int,
  fraction: Int,
) {
  require 0 <= degrees <= 90, 0 <= minutes < 60, 0 <= seconds < 60, 0 <= fraction < steps_per_second
  require text.size <= 100
  require text
    == decimal(degrees)
      + "°"
      + zero_padded(minutes, 2)
      + "'"
      + zero_padded(seconds, 2)
      + "."
      + zero_padded(fraction, 7)
      + "\""
      + if is_south { "S" } else { "N" }
  claim read_parts(text, angles) == TypedLatitude {
    is_south,
    degrees: TypedNumber { whole: degrees },
    minutes: TypedNumber { whole: minutes },
    seconds: TypedNumber {
      whole: seconds,
      fraction: fraction * 100_000_000_000,
      has_fraction: fraction > 0,
    },
  }

  from_seconds = zero_padded(seconds, 2) + "." + zero_padded(fraction, 7) + "\""
  from_minutes = zero_padded(minutes, 2) + "'" + from_seconds
  unsigned = zero_padded(degrees, 1) + "°" + from_minutes
  number_reads_back(minutes, 2)
  number_reads_back(seconds, 2)
  prove read_direction(text).0 == is_south and read_direction(text).1 == unsigned
  whole_part_reads(unsigned, :degrees, degrees, 1, from_minutes)
  prove skip_colon(from_minutes) == from_minutes
  whole_part_reads(from_minutes, :minutes, minutes, 2, from_seconds)
  prove skip_colon(from_seconds) == from_seconds
  seconds_read(from_seconds, seconds, fraction)
}

proof fn decimal_degrees_read(text: [u8], whole: Int, fraction: Int) {
  require text.size <= 100, 0 <= whole <= 90, 0 <= fraction < decimal_scale
  require text == zero_padded(whole, 1) + "." + zero_padded(fraction, decimal_places) + "°"
  claim read_part(text, :degrees).1.size == 0
  claim read_part(text, :degrees).0
    == TypedNumber { whole, fraction: fraction * 10_000_000, has_fraction: fraction > 0 }

  places = zero_padded(fraction, decimal_places)
  number_reads_back(whole, 1)
  number_reads_back(fraction, decimal_places)
  prove places.size == decimal_places
  digits_split(text, zero_padded(whole, 1), "." + places + "°")
  digits_split(places + "°", places, "°")
  prove read_number(text).1 == "°".bytes
}

proof fn decimal_parts_read(text: [u8], angles: Angles, is_south: Bool, whole: Int, fraction: Int) {
  require text.size <= 100, 0 <= whole <= 90, 0 <= fraction < decimal_scale
  require text
    == (if is_south { "-" } else { "" })
      + decimal(whole)
      + "."
      + zero_padded(fraction, decimal_places)
      + "°"
  claim read_parts(text, angles) == TypedLatitude {
    is_south,
    degrees: TypedNumber { whole, fraction: fraction * 10_000_000, has_fraction: fraction > 0 },
    minutes: TypedNumber {},
    seconds: TypedNumber {},
  }

  unsigned = zero_padded(whole, 1) + "." + zero_padded(fraction, decimal_places) + "°"
  prove read_direction(text).0 == is_south and read_direction(text).1 == unsigned
  decimal_degrees_read(unsigned, whole, fraction)
}

proof fn direction_reads(text: [u8], sign: Str, unsigned: [u8], hemisphere: Str) {
  require sign is "" | "+" | "-", hemisphere is "" | "N" | "n" | "S" | "s"
  require sign == "" or hemisphere == ""
  require text.size <= longest_text, text == sign.bytes + unsigned + hemisphere.bytes
  require unsigned.size > 0, unsigned[0] is '0'..='9'
  require unsigned[unsigned.size - 1] is '0'..='9' | ' ' | '\t'
  claim read_direction(text).0 == (sign == "-" or hemisphere is "S" | "s")
  claim read_direction(text).1 == unsigned
}

// The parts are the ones that the digits of DD.MMSS spell.
spec fn spells(parts: TypedLatitude, is_south: Bool, degrees: [u8], places: [u8]) -> Bool {
  require 0 < places.size <= longest_text

  padded = places + "000"
  parts.is_south == is_south
    and is_whole(parts.degrees, degrees)
    and is_whole(parts.minutes, padded[..2])
    and if places.size > 4 {
      parts.seconds.whole == value_of_digits(padded[2..4], 10)
        and with_places(parts.seconds.whole, places[4..]) returns seconds
        and seconds == parts.seconds
    } else {
      is_whole(parts.seconds, padded[2..4])
    }
}

spec fn is_whole(number: TypedNumber, run: [u8]) -> Bool {
  number.whole == value_of_digits(run, 10) and not number.has_fraction
}

proof fn packed_parts_read(text: [u8], is_south: Bool, degrees: [u8], places: [u8], gap: [u8]) {
  require text.size <= longest_text, is_digits(degrees), is_digits(places), is_blanks(gap)
  require read_direction(text).0 == is_south, read_direction(text).1 == degrees + "." + places + gap
  claim if degrees.parse_digits(10) is none {
    read_parts(text, :packed) fails :unreadable
  } else {
    read_parts(text, :packed) returns parts and spells(parts, is_south, degrees, places)
  }

  unsigned = read_direction(text).1
  packed_digits_read(unsigned, is_south, degrees, places, gap)
}

proof fn packed_digits_read(text: [u8], is_south: Bool, degrees: [u8], places: [u8], gap: [u8]) {
  require text.size <= longest_text, text == degrees + "." + places + gap
  require is_digits(degrees), is_digits(places), is_blanks(gap)
  claim if degrees.parse_digits(10) is none {
    read_packed(is_south, text) fails :unreadable
  } else {
    read_packed(is_south, text) returns parts and spells(parts, is_south, degrees, places)
  }

  prove split_digits(text).1[1..] == places + gap

  digits_split(places + gap, places, gap)
  two_places_read(places, 0)  // These are the minutes.
  two_places_read(places, 2)  // These are the whole seconds.
  if places.size > 4 { places_read(two_places(places, 2), places[4..]) }
}

proof fn places_read(whole: Int, places: [u8]) {
  require 0 <= whole <= 99, places.size <= longest_text, is_digits(places)
  claim with_places(whole, places) returns number and number.whole == whole

  places_fit(places.first_items(fraction_places))
}

proof fn two_places_read(places: [u8], at: Int) {
  require places.size <= longest_text, is_digits(places), at is 0 | 2
  claim two_places(places, at) == value_of_digits((places + "000")[at..at + 2], 10)
}

proof fn spaced_parts_read(text: [u8], is_south: Bool, degrees: [u8], places: [u8], gap: [u8]) {
  require text.size <= longest_text, is_digits(degrees), is_digits(places), is_blanks(gap)
  require read_direction(text).0 == is_south,
    read_direction(text).1 == with_spaces(degrees, places) + gap
  claim if degrees.parse_digits(10) is none {
    read_parts(text, :decimal) fails :unreadable
  } else {
    read_parts(text, :decimal) returns parts and spells(parts, is_south, degrees, places)
  }

  padded = places + "000"
  fraction = if places.size > 4 { "." + places[4..] } else { "".bytes }
  from_seconds = padded[2..4] + fraction + gap
  from_minutes = padded[..2] + " " + from_seconds
  spaced_part_reads(read_direction(text).1, :degrees, degrees, from_minutes)
  prove skip_colon(from_minutes) == from_minutes
  spaced_part_reads(from_minutes, :minutes, padded[..2], from_seconds)
  prove skip_colon(from_seconds) == from_seconds
  if places.size > 4 {
    last_fraction_reads(from_seconds, padded[2..4], places[4..], gap)
  } else {
    last_whole_reads(from_seconds, padded[2..4], gap)
  }
}

proof fn spaced_part_reads(text: [u8], marks: Marks, run: [u8], rest: [u8]) {
  require text.size <= longest_text, text == run + " " + rest, is_digits(run)
  require rest.size > 0, '0' <= rest[0] <= '9'
  claim if run.parse_digits(10) is none {
    read_part(text, marks) fails :unreadable
  } else {
    is_whole(read_part(text, marks).0, run) and read_part(text, marks).1 == rest
  }
}

proof fn last_whole_reads(text: [u8], run: [u8], gap: [u8]) {
  require text.size <= longest_text, text == run + gap
  require is_digits(run), run.size == 2, is_blanks(gap)
  claim is_whole(read_part(text, :seconds).0, run) and read_part(text, :seconds).1.size == 0
}

proof fn last_fraction_reads(text: [u8], run: [u8], places: [u8], gap: [u8]) {
  require text.size <= longest_text, text == run + "." + places + gap
  require is_digits(run), run.size == 2, is_digits(places), is_blanks(gap)
  claim read_part(text, :seconds).0.whole == value_of_digits(run, 10)
  claim read_part(text, :seconds).0 == with_places(read_part(text, :seconds).0.whole, places)
  claim read_part(text, :seconds).1.size == 0

  digits_split(text, run, "." + places + gap)
  digits_split(places + gap, places, gap)
  whole = value_of_digits(run, 10)
  places_read(whole, places)
  prove read_number(text).1 == gap
}

// Decimal places, scaled up to all 18, stay below one.
proof fn places_fit(places: [u8]) {
  require places.size <= fraction_places
  require every byte in places { '0' <= byte <= '9' }
  claim value_of_digits(places, 10) < 10.power(places.size)
  claim value_of_digits(places, 10) * 10.power(fraction_places - places.size) < fraction_scale

  if places.size > 0 { places_fit(places[..places.size - 1]) }
  prove value_of_digits(places, 10) * 10.power(fraction_places - places.size) < fraction_scale by {
    cases places.size
  }
}
