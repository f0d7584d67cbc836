fn from_dms(degrees: Int, minutes: Int, seconds: Int) -> Int {
  ((degrees * 60 + minutes) * 60 + seconds) * 10_000_000
}

test "each way of writing a latitude" {
  text = each(
    "45.51",
    "+45.51",
    "45.51°",
    "45.51 N",
    "45.51n",
    "45 30.6",
    "45°30.6'",
    "45 30 36",
    "45:30:36",
    "45°30'36\"N",
    "45° 30′ 36\u{2033} N",
    "45º30'36.000\"",
    "045\t30  36",
  )
  expect parse(text) == from_dms(45, 30, 36)
}

test "south applies to the whole angle, even with no degrees" {
  expect parse(each("-0 30 36", "0 30 36 S", "0°30'36\"s", "-0.51")) == -from_dms(0, 30, 36)
}

test "the poles are accepted, and nothing past them" {
  expect parse(each("90", "90 0 0", "90.000000000000000000000000")) == from_dms(90, 0, 0)
  expect parse("90 0 0 S") == -from_dms(90, 0, 0)
  expect parse(
    each("91", "-90 1", "90 0 1 S", "90 0 0.00000001", "90.000000000000000000000001")
  ) fails :beyond_pole
}

expect parse("45 60 0") fails :sixty_minutes
expect parse("45 0 60") fails :sixty_seconds
expect parse("45 0 60.0") fails :sixty_seconds
expect parse("45.5 30") fails :inner_fraction
expect parse("45 30.5 1") fails :inner_fraction
expect parse("-45 S") fails :two_directions

test "text that isn't a latitude" {
  text = each(
    "",
    "-",
    "N",
    "nan",
    "1e1",
    "45,5",
    "45.5.5",
    "45 -30",
    "45:",
    "45::30",
    "45 30 15 1",
    "45 E",
    "45°15\"",
    "45'",
    "45d30m15s",
    "99999999999999999999",
  )
  expect parse(text) fails :unreadable
}

test "extra places round to the nearest step" {
  expect parse("0 0 0.00000004999") == 0
  expect parse("0 0 0.00000005") == 1
  expect parse("-0 0 0.00000005") == -1
  expect parse("89 59 59.99999999999999999999999") == from_dms(90, 0, 0)
  expect parse("0.333333333333333333333333") == from_dms(0, 20, 0)
}

test "whole parts are accepted just when the spec allows" {
  degrees = each(0, 1, 89, 90, 91)
  minutes = each(0, 1, 59, 60)
  seconds = each(0, 1, 59, 60)
  total = from_dms(degrees, minutes, seconds)
  is_valid = minutes < 60 and seconds < 60 and total <= from_dms(90, 0, 0)
  parsed: Int? = parse("{degrees} {minutes} {seconds}") catch _ { none }
  expect parsed == if is_valid { total } else { none }
}

expect format(from_dms(5, 3, 9) + 120) == "5°03'09.0000120\"N"
expect format(-1) == "0°00'00.0000001\"S"
expect format_decimal(-from_dms(45, 30, 36)) == "-45.51000000000°"

test "both formats read back as the same latitude" (latitude: Latitude) {
  expect parse(format(latitude)) == latitude
  expect parse(format_decimal(latitude)) == latitude
}

test "any text is read or refused, with no panic" (text: Text) {
  _ = parse(text) catch _ { return }
}
