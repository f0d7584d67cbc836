// Reads a latitude's text into its direction and its parts.
part of latitude

const digits = ascii_set("0123456789")
const blanks = ascii_set(" \t")

// The marks that may follow each part. Seconds can't be mistaken for minutes, as in 45°15", since a
// mark is only accepted in its own place.
table Marks | usual: Str | other: Str {
  degrees   | "°"        | "º"
  minutes   | "'"        | "′"
  seconds   | "\""       | "\u{2033}"
}

// Reads one number, or degrees and minutes with or without seconds, to the nearest step.
pub fn parse(text: Str, angles: Angles) -> Latitude {
  claim never panics
  claim terminates
  claim succeeds == (read_parts(text.bytes, angles) returns parts and is_allowed(parts))

  from_parts(read_parts(text.bytes, angles))
}

fn read_parts(text: [u8], angles: Angles) -> TypedLatitude {
  (is_south, unsigned) = read_direction(text)
  match angles {
    :decimal => read_unpacked(is_south, unsigned)
    :packed => read_packed(is_south, unsigned)
  }
}

// Reads degrees, and any minutes and seconds that follow them as numbers of their own.
fn read_unpacked(is_south: Bool, text: [u8]) -> TypedLatitude {
  (degrees, after_degrees) = read_part(text, :degrees)
  if after_degrees.is_empty() {
    return TypedLatitude { is_south, degrees, minutes: TypedNumber {}, seconds: TypedNumber {} }
  }

  (minutes, seconds) = read_minutes_and_seconds(after_degrees)
  TypedLatitude { is_south, degrees, minutes, seconds }
}

fn read_minutes_and_seconds(text: [u8]) -> (TypedNumber, TypedNumber) {
  (minutes, after_minutes) = read_part(skip_colon(text), :minutes)
  if after_minutes.is_empty() { return (minutes, TypedNumber {}) }

  (seconds, after_seconds) = read_part(skip_colon(after_minutes), :seconds)
  if not after_seconds.is_empty() { fail Problem.unreadable }
  (minutes, seconds)
}

// Reads a latitude while angles are packed, which only matters if its degrees have a point. That
// goes by the point and not the fraction, since 45.0000 is a packed latitude too.
fn read_packed(is_south: Bool, text: [u8]) -> TypedLatitude {
  (whole_digits, rest) = split_digits(text)
  after_point = rest.strip_prefix(".") else return read_unpacked(is_south, text)
  (places, after_places) = split_digits(after_point)
  if places.is_empty() { fail Problem.unreadable }
  if skip_blanks(after_places).is_empty() { return unpack(is_south, whole_digits, places) }

  // A degree mark keeps the number in decimal degrees, so that what `format_decimal` writes reads
  // back. Another part is refused, but text that's no latitude at all is refused for that first.
  typed = read_unpacked(is_south, text)
  if not skip_mark(after_places, :degrees).is_empty() { fail Problem.packed_in_parts }
  typed
}

// The parts that the digits of DD.MMSS spell.
fn unpack(is_south: Bool, whole_digits: [u8], places: [u8]) -> TypedLatitude {
  degrees = TypedNumber { whole: whole_digits.parse_digits(10) else fail Problem.unreadable }
  minutes = TypedNumber { whole: two_places(places, 0) }
  var seconds = TypedNumber { whole: two_places(places, 2) }
  if places.size > 4 { seconds = with_places(seconds.whole, places[4..]) }
  TypedLatitude { is_south, degrees, minutes, seconds }
}

// The number that two decimal places spell. A place that's missing is a zero.
fn two_places(places: [u8], at: Int) -> Int {
  tens = places.get(at) else '0'
  ones = places.get(at + 1) else '0'
  Int(tens - '0') * 10 + Int(ones - '0')
}

// Returns whether the latitude is south, and the text without its sign or hemisphere.
fn read_direction(text: [u8]) -> (Bool, [u8]) {
  first = text.first() else fail Problem.unreadable
  last = text[text.size - 1]
  has_sign = first is '+' | '-'
  has_hemisphere = last is 'N' | 'n' | 'S' | 's'
  if has_sign and has_hemisphere { fail Problem.two_directions }
  if has_sign { return (first == '-', text[1..]) }
  if has_hemisphere { return (last is 'S' | 's', text[..text.size - 1]) }
  (false, text)
}

// Reads a number, its mark if it has one, and any blanks. Returns the number and the rest.
fn read_part(text: [u8], marks: Marks) -> (TypedNumber, [u8]) {
  (number, rest) = read_number(text)
  (number, skip_mark(rest, marks))
}

// Skips a part's mark if it's there, and any blanks after it.
fn skip_mark(text: [u8], marks: Marks) -> [u8] {
  skip_blanks(text.strip_prefix(marks.usual) else text.strip_prefix(marks.other) else text)
}

fn skip_blanks(text: [u8]) -> [u8] { text[text.skip(0, blanks)..] }

fn skip_colon(text: [u8]) -> [u8] { text.strip_prefix(":") else text }

fn read_number(text: [u8]) -> (TypedNumber, [u8]) {
  claim never panics

  (whole_digits, rest) = split_digits(text)
  whole = whole_digits.parse_digits(10) else fail Problem.unreadable
  after_point = rest.strip_prefix(".") else return (TypedNumber { whole }, rest)

  (places, after_places) = split_digits(after_point)
  (with_places(whole, places), after_places)
}

// The number that has these digits after its point. Fails if there are none.
fn with_places(whole: Int, places: [u8]) -> TypedNumber {
  require whole >= 0
  claim never panics

  kept = places.first_items(fraction_places)
  value = kept.parse_digits(10) else fail Problem.unreadable
  proof places_fit(kept)
  fraction = value * 10.pow(fraction_places - kept.size)
  has_fraction = value > 0 or places[kept.size..].any(digit => digit != '0')
  TypedNumber { whole, fraction, has_fraction }
}

fn split_digits(text: [u8]) -> ([u8], [u8]) {
  end = text.skip(0, digits)
  (text[..end], text[end..])
}
