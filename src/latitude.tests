fn from_dms(degrees: Int, minutes: Int, seconds: Int) -> Int {
  ((degrees * 60 + minutes) * 60 + seconds) * 10_000_000
}

test "each way of writing a latitude" {
  text = each(
    "45.51",
    "+45.51",
    "45.51°",
    "45.51 N",
    "45.51n",
    "45 30.6",
    "45°30.6'",
    "45 30 36",
    "45:30:36",
    "45°30'36\"N",
    "45° 30′ 36\u{2033} N",
    "45º30'36.000\"",
    "045\t30  36",
  )
  expect parse(text, :decimal) == from_dms(45, 30, 36)
}

test "south applies to the whole angle, even with no degrees" {
  expect parse(each("-0 30 36", "0 30 36 S", "0°30'36\"s", "-0.51"), :decimal)
    == -from_dms(0, 30, 36)
}

test "the poles are accepted, and nothing past them" {
  expect parse(each("90", "90 0 0", "90.000000000000000000000000"), :decimal) == from_dms(90, 0, 0)
  expect parse("90 0 0 S", :decimal) == -from_dms(90, 0, 0)
  expect parse(
    each("91", "-90 1", "90 0 1 S", "90 0 0.00000001", "90.000000000000000000000001"),
    :decimal,
  ) fails :beyond_pole
}

expect parse("45 60 0", :decimal) fails :sixty_minutes
expect parse("45 0 60", :decimal) fails :sixty_seconds
expect parse("45 0 60.0", :decimal) fails :sixty_seconds
expect parse("45.5 30", :decimal) fails :inner_fraction
expect parse("45 30.5 1", :decimal) fails :inner_fraction
expect parse("-45 S", :decimal) fails :two_directions

test "text that isn't a latitude" {
  text = each(
    "",
    "-",
    "N",
    "nan",
    "1e1",
    "45,5",
    "45.5.5",
    "45 -30",
    "45:",
    "45::30",
    "45 30 15 1",
    "45 E",
    "45°15\"",
    "45'",
    "45d30m15s",
    "99999999999999999999",
  )
  expect parse(text, each(Angles.all)) fails :unreadable
}

test "extra places round to the nearest step" {
  expect parse("0 0 0.00000004999", :decimal) == 0
  expect parse("0 0 0.00000005", :decimal) == 1
  expect parse("-0 0 0.00000005", :decimal) == -1
  expect parse("89 59 59.99999999999999999999999", :decimal) == from_dms(90, 0, 0)
  expect parse("0.333333333333333333333333", :decimal) == from_dms(0, 20, 0)
}

test "whole parts are accepted just when the spec allows" {
  degrees = each(0, 1, 89, 90, 91)
  minutes = each(0, 1, 59, 60)
  seconds = each(0, 1, 59, 60)
  total = from_dms(degrees, minutes, seconds)
  is_valid = minutes < 60 and seconds < 60 and total <= from_dms(90, 0, 0)
  parsed: Int? = parse("{degrees} {minutes} {seconds}", :decimal) catch _ { none }
  expect parsed == if is_valid { total } else { none }
}

type Whole = Int where 0 <= it <= 99
type PartCount = Int where 1 <= it <= 3
type Digit = Int where 0 <= it <= 9
type Places = List<Digit> where it.size <= 18

table Direction | prefix: Str | suffix: Str | sign: Int {
  unsigned      | ""          | ""          | 1
  plus          | "+"         | ""          | 1
  minus         | "-"         | ""          | -1
  north         | ""          | "N"         | 1
  south         | ""          | " s"        | -1
}

// What follows the degrees and the minutes, if there's another part.
table Notation | after_degrees: Str | after_minutes: Str {
  blanks       | " "                | "\t"
  colons       | ":"                | ":"
  marks        | "°"                | "'"
  other_marks  | "º "               | "′ "
}

// The proofs start from the numbers, so this checks that they're the ones that were typed.
test "typed text is accepted just when the spec allows, as the angle that it spells" (
  wholes: [Whole; 3],
  count: PartCount,
  places: Places,
  notation: Notation,
  direction: Direction,
) {
  var text = "{direction.prefix}{wholes[0]}"
  if count >= 2 { text.add("{notation.after_degrees}{wholes[1]}") }
  if count == 3 { text.add("{notation.after_minutes}{wholes[2]}") }
  if not places.is_empty() { text.push('.') }

  // The angle is exactly `steps / scale` steps.
  minutes = if count >= 2 { wholes[1] } else { 0 }
  seconds = if count == 3 { wholes[2] } else { 0 }
  unit = [from_dms(1, 0, 0), from_dms(0, 1, 0), from_dms(0, 0, 1)][count - 1]
  var steps = i128(from_dms(wholes[0], minutes, seconds)), scale: i128 = 1
  for digit in places {
    text.add_int(digit)
    steps = steps * 10 + digit * unit
    scale *= 10
  }

  is_valid = minutes < 60 and seconds < 60 and steps <= scale * from_dms(90, 0, 0)
  nearest = direction.sign * Int((2 * steps + scale) / (2 * scale))
  parsed: Int? = parse(text + direction.suffix, :decimal) catch _ { none }
  expect parsed == if is_valid { nearest } else { none }
  if count > 1 { expect outcome(text, :packed) == outcome(text, :decimal) }
}

test "a packed latitude's places are its minutes and seconds, and missing ones are zeros" {
  (text, steps) = each(
    ("45", from_dms(45, 0, 0)),
    ("45.3", from_dms(45, 30, 0)),
    ("45.03", from_dms(45, 3, 0)),
    ("45.301", from_dms(45, 30, 10)),
    ("+045.30155", from_dms(45, 30, 15) + 5_000_000),
    ("-0.0001", -from_dms(0, 0, 1)),
    ("33.51359 S", -from_dms(33, 51, 35) - 9_000_000),
    ("12.595999999996", from_dms(13, 0, 0)),
    ("90.0000n", from_dms(90, 0, 0)),
  )
  expect parse(text, :packed) == steps
}

expect parse(each("45.6", "45.6000", "91.99"), :packed) fails :sixty_minutes
expect parse(each("45.306", "45.3060", "90.0099"), :packed) fails :sixty_seconds
expect parse(each("91.0", "90.0001", "90.{"0".repeat(30)}1"), :packed) fails :beyond_pole
expect parse("-45.3 S", :packed) fails :two_directions

expect parse(
  each("45.", ".3", "45. N", "45.3:", "45.3'", "45.3e0", "45.3 0 0 0", "99999999999999999999.3"),
  :packed,
) fails :unreadable

// The latitude that the text reads as, or why it's refused.
fn outcome(text: Str, angles: Angles) -> Text {
  format(parse(text, angles)) catch problem { problem.message }
}

test "two or three parts, or a number with a degree mark, are never packed" {
  text = each("45 30.5", "45:30:15.5", "45.3°", "-45.75º", "45.3° N")
  expect outcome(text, :packed) == outcome(text, :decimal)
}

expect parse(
  each("45.75 0", "45.3 30", "45.30155 12.5", "45.30155 120", "91.0 0", "45.0º 30′ 15 S"),
  :packed,
) fails :packed_in_parts

// A run of zeros or nines puts the digits that follow it near a carry, or past the 18th place.
type Run = Int where 0 <= it <= 30

test "a packed latitude is read or refused just as it is with spaces" (
  degrees: Whole,
  minutes: Whole,
  seconds: Whole,
  run: Run,
  is_nines: Bool,
  places: Places,
  direction: Direction,
) {
  fraction =
    (if is_nines { "9" } else { "0" }).repeat(run) + places.map(digit => "{digit}").join("")
  for (d, m, s) in [
    (degrees, minutes, seconds),
    (degrees, minutes % 60, seconds % 60),
    (90, 0, 0),
  ] {
    spaced = "{direction.prefix}{d} {m} {s}.{fraction}0{direction.suffix}"
    var number = "{d}.{m.zero_pad(2)}{s.zero_pad(2)}{fraction}"
    loop {
      packed = "{direction.prefix}{number}{direction.suffix}"
      expect outcome(packed, :packed) == outcome(spaced, :decimal)
      if not number.ends_with("0") or number.ends_with(".0") { break }
      _ = number.pop()
    }
  }
}

expect format(from_dms(5, 3, 9) + 120) == "5°03'09.0000120\"N"
expect format(-1) == "0°00'00.0000001\"S"
expect format_decimal(-from_dms(45, 30, 36)) == "-45.51000000000°"
expect format_decimal(-1) == "-0.00000000003°"

test "decimal degrees are what F64 would print" (latitude: Latitude) {
  expect format_decimal(latitude) == "{(F64(latitude) / 3.6e10).to_fixed(11)}°"
}

test "both formats read back as the same latitude" (latitude: Latitude) {
  for angles in Angles.all {
    expect parse(format(latitude), angles) == latitude
    expect parse(format_decimal(latitude), angles) == latitude
  }
}

test "any text is read or refused, with no panic" (text: Text) {
  for angles in Angles.all {
    _ = parse(text, angles) catch _ { continue }
  }
}
