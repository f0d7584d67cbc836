// What's proved of reading and writing together, and of packed angles. The lemmas that these use
// are in proofs/latitude.stet.
part of latitude

// Every latitude that's parsed, formatted and parsed again is unchanged.
pub proof fn reads_back(latitude: Latitude, angles: Angles) {
  claim parse(format(latitude), angles) == latitude

  steps = latitude.abs()
  parts_read(
    format(latitude).bytes,
    angles,
    latitude < 0,
    steps / steps_per_degree,
    steps / steps_per_minute % 60,
    steps / steps_per_second % 60,
    steps % steps_per_second,
  )
}

// Every latitude that's formatted in decimal degrees and parsed again is unchanged.
pub proof fn decimal_reads_back(latitude: Latitude, angles: Angles) {
  claim parse(format_decimal(latitude), angles) == latitude

  units = decimal_units(latitude)
  decimal_parts_read(
    format_decimal(latitude).bytes,
    angles,
    latitude < 0,
    units / decimal_scale,
    units % decimal_scale,
  )
}

// The digits of DD.MMSS, as they'd be typed with spaces. Missing digits are zeros.
pub spec fn with_spaces(degrees: [u8], places: [u8]) -> [u8] {
  require places.size > 0

  padded = places + "000"
  fraction = if places.size > 4 { "." + places[4..] } else { "".bytes }
  degrees + " " + padded[..2] + " " + padded[2..4] + fraction
}

// A packed latitude is read as the same latitude, or refused for the same reason, as it is with
// spaces. That's with any sign or hemisphere, and any number of digits.
pub proof fn packed_reads_as_spaced(
  packed: Str,
  spaced: Str,
  sign: Str,
  degrees: [u8],
  places: [u8],
  gap: [u8],
  hemisphere: Str,
) {
  require sign is "" | "+" | "-", hemisphere is "" | "N" | "n" | "S" | "s"
  require is_digits(degrees), is_digits(places), is_blanks(gap)
  require packed.bytes == sign.bytes + degrees + "." + places + gap + hemisphere.bytes
  require spaced.bytes == sign.bytes + with_spaces(degrees, places) + gap + hemisphere.bytes
  claim if parse(spaced, :decimal) returns place { parse(packed, :packed) == place }
  claim if parse(spaced, :decimal) fails problem {
    parse(packed, :packed) fails same and same == problem
  }

  // Both texts have the same direction, and then the same parts. Two directions are refused first.
  if sign == "" or hemisphere == "" {
    direction_reads(packed.bytes, sign, degrees + "." + places + gap, hemisphere)
    direction_reads(spaced.bytes, sign, with_spaces(degrees, places) + gap, hemisphere)
    is_south = sign == "-" or hemisphere is "S" | "s"
    packed_parts_read(packed.bytes, is_south, degrees, places, gap)
    spaced_parts_read(spaced.bytes, is_south, degrees, places, gap)
  }
}

// While angles are packed, degrees with a point are only accepted alone, which is the packed form
// above, or alone with their mark. So nothing else that follows them can make them decimal degrees.
pub proof fn packed_point_stands_alone(
  text: Str,
  sign: Str,
  degrees: [u8],
  places: [u8],
  rest: [u8],
) {
  require sign is "" | "+" | "-", is_digits(degrees), is_digits(places)
  require rest.size == 0 or not '0' <= rest[0] <= '9'
  require text.bytes == sign.bytes + degrees + "." + places + rest
  claim if parse(text, :packed) returns _ {
    is_ending(rest.strip_prefix("°") else rest.strip_prefix("º") else rest)
  }

  if read_direction(text.bytes) returns direction {
    unsigned = direction.1
    tail = if sign == "" and text.bytes[text.size - 1] is 'N' | 'n' | 'S' | 's' {
      rest[..rest.size - 1]
    } else {
      rest
    }

    prove unsigned == degrees + "." + places + tail
    digits_split(unsigned, degrees, "." + places + tail)
    digits_split(places + tail, places, tail)
  }
}

// There's nothing but blanks, and perhaps a hemisphere at the end.
pub spec fn is_ending(rest: [u8]) -> Bool {
  is_blanks(if rest.last() is some('N' | 'n' | 'S' | 's') { rest[..rest.size - 1] } else { rest })
}

pub spec fn is_digits(run: [u8]) -> Bool {
  run.size > 0 and every byte in run { '0' <= byte <= '9' }
}

pub spec fn is_blanks(run: [u8]) -> Bool {
  every byte in run { byte is ' ' | '\t' }
}
