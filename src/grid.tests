import ./samples { Layout, Shape }

test "parts that are left off default to 1, 0 and m" {
  expect parse(each("60", "60, 1", "60,1,0", " 60 n , 1.0 , -0  m ", "60,\u{a0}1"), :decimal)
      .command()
    == "grid 60°00'00.0000000\"N, 1, 0 m"
}

test "the origin is any latitude" {
  origin = each("-36.5", "36 30 s", "36:30:00 s", "36°30'0\"s", "-36.50000000000001°")
  expect parse("{origin}, 0.999975, 1640416.6667 usft", :decimal).command()
    == "grid 36°30'00.0000000\"S, 0.999975, 1640416.6667 usft"
}

test "the origin may be packed, however many parts follow it" {
  rest = each("", ", 0.9975", ", 0.9975, 0.75 ft")
  expect parse("36.4015 s{rest}", :packed) == parse("36 40 15 s{rest}", :decimal)
}

expect parse("90 s, 0.9", :decimal).scale == 0.9 and parse("90, 1.1", :decimal).scale == 1.1
expect parse("91", :decimal) fails latitude.Problem.beyond_pole
expect parse("49 60", :decimal) fails latitude.Problem.sixty_minutes
expect parse(each("", ", 1", "north"), :decimal) fails latitude.Problem.unreadable

expect parse(
  "49,{each("", " , 5", "9996", "0.89", "1.1000000001", "-1", "nan", "1 m")}",
  :decimal,
) fails Problem.bad_scale

expect parse(
  "0, 1, {each("", "ft", "5ft", "inf", "1e999", "500 000 m")}",
  :decimal,
) fails Problem.bad_false_northing

expect parse(
  "0, 1, {each("", "+", "-")}{each("00", "09", "00.5", "035 ft", "05 km")}",
  :decimal,
) fails Problem.leading_zero

expect parse("0, 1, 5 {each("km", "feet", "000")}", :decimal) fails Problem.bad_unit

expect parse(
  each("0, 0.9996, 500,000", "0, 1, 5 m,", "0, 1, 5, ft"),
  :decimal,
) fails Problem.too_many_parts

type Digit = Int where 0 <= it <= 9
type Places = List<Digit> where 1 <= it.size <= 12

// The exception is 1,1, which can't be told from a scale and a false northing.
test "a scale with a decimal comma is refused, or sets the grid that was meant" (places: Places) {
  digits = places.map(digit => "{digit}").join("")
  for (whole, fraction) in [("0", "9{digits}"), ("1", "0{digits}"), ("1", digits)] {
    for rest in ["", ", 0", ", -100000 ft"] {
      meant = parse("49, {whole}.{fraction}{rest}", :decimal) catch _ { continue }
      found = parse("49, {whole},{fraction}{rest}", :decimal) catch _ { continue }
      expect found == meant or meant.scale == 1.1
    }
  }
}

test "a grid's command sets the same grid" (shape: Shape, layout: Layout) {
  chosen = layout.grid(shape.ellipsoid())
  expect chosen.fits(shape.ellipsoid())
  expect parse(chosen.command().lower_ascii().trim_prefix("grid"), :decimal) == chosen
}

test "a false northing may be exactly twice the axis, in any unit, and no more" {
  (axis, limit, unit) = each(
    ("6378137", "12756274.", "m"),
    ("6378206.4", "12756412.8", "m"),
    ("6378213.4056", "41851794.", "ft"),
    ("6378000", "41850310.", "usft"),
  )
  shape = ellipsoid.parse(axis, "0.003")
  sign = each("", "-")
  expect parse("0, 1, {sign}{limit} {unit}", :decimal).fits(shape)
  expect not parse("0, 1, {sign}{limit}00000000000000000001 {unit}", :decimal).fits(shape)
}
