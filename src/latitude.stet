// Latitudes, and how they're read and written.
//
// A latitude is a whole number of steps of 0.0000001", about 3 micrometers on the Earth. That makes
// printing one exact, and keeps neighbors far enough apart for F64 to tell their arcs apart.
import math { pi }

part proofs/latitude

pub const steps_per_second = 10_000_000
const steps_per_minute = 60 * steps_per_second
pub const steps_per_degree = 60 * steps_per_minute
pub const pole = 90 * steps_per_degree
pub const radians_per_step = pi / 2.0 / F64(pole)

// The number of steps north of the equator.
pub type Latitude = Int where -pole <= it <= pole

// How a latitude that's typed as one number is read: as decimal degrees, or as DD.MMSS.
pub type Angles = decimal | packed

pub table Problem | message: Str {
  unreadable      | "expected a latitude, such as 45.5 or 45 30 0 N"
  two_directions  | "a latitude takes a sign or N or S, but not both"
  inner_fraction  | "only the last part of a latitude can have a fraction"
  packed_in_parts | "while angles are packed, degrees with a point can't have another part or column"
  sixty_minutes   | "minutes must be below 60"
  sixty_seconds   | "seconds must be below 60"
  beyond_pole     | "a latitude must be within 90 degrees of the equator"
}

const fraction_places = 18
const fraction_scale = 1_000_000_000_000_000_000

// A typed number. `fraction` is its first 18 decimal places, which is far finer than a step.
// `has_fraction` looks at all of them, so that nothing just past the pole is taken for the pole.
data Number { whole: Int = 0, fraction: Int = 0, has_fraction: Bool = false }
  where whole >= 0 and 0 <= fraction < fraction_scale and (has_fraction or fraction == 0)

// A latitude as it was typed, before its ranges are checked. A part that's left out is zero.
data Parts { is_south: Bool, degrees: Number, minutes: Number, seconds: Number }

// Reads one number, or degrees and minutes with or without seconds, to the nearest step.
pub fn parse(text: Str, angles: Angles = :decimal) -> Latitude {
  claim never panics
  claim terminates
  claim succeeds == (read_parts(text.bytes, angles) returns parts and is_allowed(parts))

  from_parts(read_parts(text.bytes, angles))
}

// The digits of DD.MMSS, as they'd be typed with spaces. Missing digits are zeros.
pub spec fn with_spaces(degrees: [u8], places: [u8]) -> [u8] {
  require places.size > 0

  padded = places + "000"
  fraction = if places.size > 4 { "." + places[4..] } else { "".bytes }
  degrees + " " + padded[..2] + " " + padded[2..4] + fraction
}

// A packed latitude is read as the same latitude, or refused for the same reason, as it is with
// spaces. That's with any sign or hemisphere, and any number of digits.
pub proof fn packed_reads_as_spaced(
  packed: Str,
  spaced: Str,
  sign: Str,
  degrees: [u8],
  places: [u8],
  gap: [u8],
  hemisphere: Str,
) {
  require sign is "" | "+" | "-", hemisphere is "" | "N" | "n" | "S" | "s"
  require is_digits(degrees), is_digits(places), is_blanks(gap)
  require packed.bytes == sign.bytes + degrees + "." + places + gap + hemisphere.bytes
  require spaced.bytes == sign.bytes + with_spaces(degrees, places) + gap + hemisphere.bytes
  claim if parse(spaced, :decimal) returns place { parse(packed, :packed) == place }
  claim if parse(spaced, :decimal) fails problem {
    parse(packed, :packed) fails same and same == problem
  }

  // Both texts have the same direction, and then the same parts. Two directions are refused first.
  if sign == "" or hemisphere == "" {
    direction_reads(packed.bytes, sign, degrees + "." + places + gap, hemisphere)
    direction_reads(spaced.bytes, sign, with_spaces(degrees, places) + gap, hemisphere)
    is_south = sign == "-" or hemisphere is "S" | "s"
    packed_parts_read(packed.bytes, is_south, degrees, places, gap)
    spaced_parts_read(spaced.bytes, is_south, degrees, places, gap)
  }
}

// While angles are packed, degrees with a point are only accepted alone, which is the packed form
// above, or alone with their mark. So nothing else that follows them can make them decimal degrees.
pub proof fn packed_point_stands_alone(
  text: Str,
  sign: Str,
  degrees: [u8],
  places: [u8],
  rest: [u8],
) {
  require sign is "" | "+" | "-", is_digits(degrees), is_digits(places)
  require rest.size == 0 or not '0' <= rest[0] <= '9'
  require text.bytes == sign.bytes + degrees + "." + places + rest
  claim if parse(text, :packed) returns _ {
    is_ending(rest.strip_prefix("°") else rest.strip_prefix("º") else rest)
  }

  if read_direction(text.bytes) returns direction {
    unsigned = direction.1
    tail = if sign == "" and text.bytes[text.size - 1] is 'N' | 'n' | 'S' | 's' {
      rest[..rest.size - 1]
    } else {
      rest
    }

    prove unsigned == degrees + "." + places + tail
    digits_split(unsigned, degrees, "." + places + tail)
    digits_split(places + tail, places, tail)
  }
}

// There's nothing but blanks, and perhaps a hemisphere at the end.
pub spec fn is_ending(rest: [u8]) -> Bool {
  is_blanks(if rest.last() is some('N' | 'n' | 'S' | 's') { rest[..rest.size - 1] } else { rest })
}

pub spec fn is_digits(run: [u8]) -> Bool {
  run.size > 0 and every byte in run { '0' <= byte <= '9' }
}

pub spec fn is_blanks(run: [u8]) -> Bool {
  every byte in run { byte is ' ' | '\t' }
}

// Writes degrees, minutes and seconds, as in 45°30'15.5000000"N.
pub fn format(latitude: Latitude) -> Text {
  claim never panics

  steps = latitude.abs()
  degrees = steps / steps_per_degree
  minutes = (steps / steps_per_minute % 60).zero_pad(2)
  seconds = (steps / steps_per_second % 60).zero_pad(2)
  fraction = (steps % steps_per_second).zero_pad(7)
  hemisphere = if latitude < 0 { "S" } else { "N" }
  "{degrees}°{minutes}'{seconds}.{fraction}\"{hemisphere}"
}

// Every latitude that's parsed, formatted and parsed again is unchanged.
pub proof fn reads_back(latitude: Latitude, angles: Angles) {
  claim parse(format(latitude), angles) == latitude

  steps = latitude.abs()
  parts_read(
    format(latitude).bytes,
    angles,
    latitude < 0,
    steps / steps_per_degree,
    steps / steps_per_minute % 60,
    steps / steps_per_second % 60,
    steps % steps_per_second,
  )
}

// Eleven places of a degree are the fewest that tell every step from the next.
const decimal_places = 11
const decimal_scale = 100_000_000_000

// Writes decimal degrees, as in -45.50430555556°.
pub fn format_decimal(latitude: Latitude) -> Text {
  claim never panics

  units = decimal_units(latitude)
  sign = if latitude < 0 { "-" } else { "" }
  "{sign}{units / decimal_scale}.{(units % decimal_scale).zero_pad(decimal_places)}°"
}

// The size of a latitude in units of the last decimal place, to the nearest. A step is 25/9 of one.
fn decimal_units(latitude: Latitude) -> Int {
  claim (result * steps_per_degree - latitude.abs() * decimal_scale).abs() * 2 < steps_per_degree

  (latitude.abs() * 25 + 4) / 9
}

// Every latitude that's formatted in decimal degrees and parsed again is unchanged.
pub proof fn decimal_reads_back(latitude: Latitude, angles: Angles) {
  claim parse(format_decimal(latitude), angles) == latitude

  units = decimal_units(latitude)
  decimal_parts_read(
    format_decimal(latitude).bytes,
    angles,
    latitude < 0,
    units / decimal_scale,
    units % decimal_scale,
  )
}

pub fn radians(latitude: Latitude) -> F64 { F64(latitude) * radians_per_step }

// The size of the typed angle in steps, times `fraction_scale`.
spec fn exact_steps(parts: Parts) -> Int {
  (scaled(parts.degrees) * 3600 + scaled(parts.minutes) * 60 + scaled(parts.seconds)) * 10_000_000
}

spec fn scaled(number: Number) -> Int { number.whole * fraction_scale + number.fraction }

// A fraction that's too small for `fraction` to hold still counts as more than nothing.
spec fn upper(number: Number) -> Int {
  number.whole * fraction_scale + max(number.fraction, if number.has_fraction { 1 } else { 0 })
}

// Minutes and seconds are below sixty, the total is within ninety degrees, and nothing but zeros
// follows a fraction.
spec fn is_allowed(parts: Parts) -> Bool {
  degrees = upper(parts.degrees)
  minutes = upper(parts.minutes)
  seconds = upper(parts.seconds)
  minutes < 60 * fraction_scale
    and seconds < 60 * fraction_scale
    and degrees * 3600 + minutes * 60 + seconds <= 90 * 3600 * fraction_scale
    and (not parts.degrees.has_fraction or minutes + seconds == 0)
    and (not parts.minutes.has_fraction or seconds == 0)
}

fn from_parts(parts: Parts) -> Latitude {
  claim never panics
  claim succeeds == is_allowed(parts)

  // The result is the typed angle to the nearest step, and on the side that was typed.
  claim if succeeds {
    (result.abs() * fraction_scale - exact_steps(parts)).abs() * 2 <= fraction_scale
  }

  claim if succeeds {
    if parts.is_south { result <= 0 } else { result >= 0 }
  }

  Parts { is_south, degrees, minutes, seconds } = parts
  if minutes.whole >= 60 { fail Problem.sixty_minutes }
  if seconds.whole >= 60 { fail Problem.sixty_seconds }

  is_whole_degree = not degrees.has_fraction and minutes.is_zero() and seconds.is_zero()
  if degrees.whole > 90 or (degrees.whole == 90 and not is_whole_degree) {
    fail Problem.beyond_pole
  }

  if (degrees.has_fraction and not (minutes.is_zero() and seconds.is_zero()))
      or (minutes.has_fraction and not seconds.is_zero()) {
    fail Problem.inner_fraction
  }

  steps = degrees.steps(steps_per_degree)
    + minutes.steps(steps_per_minute)
    + seconds.steps(steps_per_second)
  if is_south { -steps } else { steps }
}

fn Number.is_zero(self) -> Bool { @whole == 0 and not @has_fraction }

// Converts this many of a unit to the nearest number of steps.
fn Number.steps(self, unit: Int) -> Int {
  @whole * unit + Int((i128(@fraction) * unit + fraction_scale / 2) / fraction_scale)
}

const digits = ascii_set("0123456789")
const blanks = ascii_set(" \t")

// The marks that may follow each part. Seconds can't be mistaken for minutes, as in 45°15", since a
// mark is only accepted in its own place.
table Part | mark: Str | other_mark: Str {
  degrees  | "°"       | "º"
  minutes  | "'"       | "′"
  seconds  | "\""      | "\u{2033}"
}

fn read_parts(text: [u8], angles: Angles) -> Parts {
  (is_south, unsigned) = read_direction(text)
  if angles == :packed and read_packed(is_south, unsigned) is some(parts) { return parts }

  (degrees, after_degrees) = read_part(unsigned, :degrees)
  if after_degrees.is_empty() {
    return Parts { is_south, degrees, minutes: Number {}, seconds: Number {} }
  }

  (minutes, seconds) = read_minutes_and_seconds(after_degrees)

  // This goes by the point and not the fraction, since 45.0000 is a packed latitude too.
  has_point = split_digits(unsigned).1.starts_with(".")
  if angles == :packed and has_point { fail Problem.packed_in_parts }
  Parts { is_south, degrees, minutes, seconds }
}

fn read_minutes_and_seconds(text: [u8]) -> (Number, Number) {
  (minutes, after_minutes) = read_part(skip_colon(text), :minutes)
  if after_minutes.is_empty() { return (minutes, Number {}) }

  (seconds, after_seconds) = read_part(skip_colon(after_minutes), :seconds)
  if not after_seconds.is_empty() { fail Problem.unreadable }
  (minutes, seconds)
}

// Reads DD.MMSS, or returns none unless the text is just a number with decimal places. So a number
// with a degree mark isn't packed, which lets what `format_decimal` writes read back.
fn read_packed(is_south: Bool, text: [u8]) -> Parts? {
  (whole_digits, rest) = split_digits(text)
  (places, after_places) = split_digits(try rest.strip_prefix("."))
  if places.is_empty() or after_places.skip(0, blanks) < after_places.size { return none }

  degrees = Number { whole: try whole_digits.parse_digits(10) }
  minutes = Number { whole: two_places(places, 0) }
  var seconds = Number { whole: two_places(places, 2) }
  if places.size > 4 { seconds = with_places(seconds.whole, places[4..]) }
  Parts { is_south, degrees, minutes, seconds }
}

// The number that two decimal places spell. A place that's missing is a zero.
fn two_places(places: [u8], at: Int) -> Int {
  tens = places.get(at) else '0'
  ones = places.get(at + 1) else '0'
  Int(tens - '0') * 10 + Int(ones - '0')
}

// Returns whether the latitude is south, and the text without its sign or hemisphere.
fn read_direction(text: [u8]) -> (Bool, [u8]) {
  first = text.first() else fail Problem.unreadable
  last = text[text.size - 1]
  has_sign = first is '+' | '-'
  has_hemisphere = last is 'N' | 'n' | 'S' | 's'
  if has_sign and has_hemisphere { fail Problem.two_directions }
  if has_sign { return (first == '-', text[1..]) }
  if has_hemisphere { return (last is 'S' | 's', text[..text.size - 1]) }
  (false, text)
}

// Reads a number, its mark if it has one, and any blanks. Returns the number and the rest.
fn read_part(text: [u8], part: Part) -> (Number, [u8]) {
  (number, rest) = read_number(text)
  unmarked = rest.strip_prefix(part.mark) else rest.strip_prefix(part.other_mark) else rest
  (number, unmarked[unmarked.skip(0, blanks)..])
}

fn skip_colon(text: [u8]) -> [u8] { text.strip_prefix(":") else text }

fn read_number(text: [u8]) -> (Number, [u8]) {
  claim never panics

  (whole_digits, rest) = split_digits(text)
  whole = whole_digits.parse_digits(10) else fail Problem.unreadable
  after_point = rest.strip_prefix(".") else return (Number { whole }, rest)

  (places, after_places) = split_digits(after_point)
  (with_places(whole, places), after_places)
}

// The number that has these digits after its point. Fails if there are none.
fn with_places(whole: Int, places: [u8]) -> Number {
  kept = places.first_items(fraction_places)
  value = kept.parse_digits(10) else fail Problem.unreadable
  proof places_fit(kept)
  fraction = value * 10.pow(fraction_places - kept.size)
  has_fraction = value > 0 or places[kept.size..].any(digit => digit != '0')
  Number { whole, fraction, has_fraction }
}

fn split_digits(text: [u8]) -> ([u8], [u8]) {
  end = text.skip(0, digits)
  (text[..end], text[end..])
}
