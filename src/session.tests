import big
import ./printed { figure, found_latitude, total_bound, word_after }
import ./samples { Layout, Place, Shape, meters_in, to_degrees, true_arc, true_offset }

// A new session that has accepted these lines.
fn after(lines: [Str]) -> Session {
  var calculator = Session.new()
  for line in lines { _ = calculator.ask(line) }
  calculator
}

// Runs a line that has to be accepted, and returns the reply.
fn Session.ask(edit self, line: Str) -> Text {
  :text(text) = @run(line) else panic("expected text")
  text
}

// Runs a line that has to be refused, and returns the reason.
fn Session.refusal(edit self, line: Str) -> Text {
  _ = @run(line) catch refused { return refused.message }
  panic("the line was accepted")
}

// Asks for the latitude at the northing that an answer gave.
fn Session.type_back(edit self, forward: Str) -> Text { @ask(forward.cut_text(" at ").0) }

// The truncation and rounding bounds that an answer shows, in meters.
fn shown_bounds(text: Str) -> (F64, F64) {
  (printed.truncation(text).meters, printed.rounding(text).meters)
}

fn says_met(text: Str) -> Bool { text.contains("\n  meets the tolerance") }

expect Session.new().ask("help").lines().all(line => line.char_count() <= 80)
expect Session.new().ask("help").contains("only on the central meridian")
expect Session.new().ask("help").contains("\nangles {each("packed", "decimal")} ")
expect Session.new().ask("order 3") == "WGS 84, order 3: truncation ≤ 0.0012 m everywhere"
expect after(["order 3"]).ask("  Ellipsoid  GRS80 ").starts_with("GRS 80, order 3:")
expect after(["ellipsoid 1000 1/4"]).ask("order 9").starts_with("a = 1000 m, f = 1/4, order 9:")

test "queries use the ellipsoid and the order that were set" {
  expect after(["ellipsoid 1e6 0.49", "order 50"])
    .ask("30 0 0 S")
    .starts_with(
      "arc -151449.83202317 m at 30°00'00.0000000\"S on a = 1e6 m, f = 0.49\n  order 50,"
    )
  expect after(["ellipsoid 1e6 0.49", "order 50"])
    .ask("distance 151449.832023167 m")
    .starts_with("latitude 30°00'00.0000000\"N (30.00000000000°) at 151449.832023167 m on a = 1e6")
}

test "each way to get help, or to stop" {
  var calculator = Session.new()
  expect calculator.run(each("help", "?", "HELP")) == :text(help)
  expect calculator.run(each("quit", "exit")) == :quit
}

test "a line is read to its end, however long" {
  zeros = "0".repeat(5000)
  expect Session.new().ask("{zeros}45") == Session.new().ask("45")
  expect Session.new().refusal("90.{zeros}1")
    == "a latitude must be within 90 degrees of the equator"
}

test "minus zero and zero south are the equator" {
  expect Session.new().ask(each("-0", "0 S")) == """
    arc 0.00000000 m at 0°00'00.0000000"N on WGS 84
      order 4, truncation ≤ 0 m, rounding ≤ 0.0000032 m
    """
  expect Session.new().ask("distance -0").lines()[0]
    == "latitude 0°00'00.0000000\"N (0.00000000000°) at 0 m on WGS 84"
}

test "at a low order, a distance is answered up to just past the true pole" {
  var calculator = after(["order 2"])
  expect calculator.ask("distance 10001965.729314").starts_with("latitude 90°00'00.0000000\"N ")
  expect calculator.refusal("distance 10001965.729315")
    == "that's beyond the pole, which is 10001965.72931273 m from the equator"
}

test "every preset can be chosen by the name in its row" {
  index = each(0..Preset.all.size)
  name = ellipsoid.preset_rows()[index].cut(' ').0
  expect Session.new().ask("ellipsoid {name}").starts_with(Preset.all[index].title)
}

test "each refusal says what's wrong" {
  expect Session.new().refusal("45 60") == "minutes must be below 60"
  expect Session.new().refusal(each("order 1", "order 51", "order 4.5"))
    == "the order must be a whole number from 2 to 50"
  expect Session.new()
    .refusal("ellipsoid 6378137 0.5")
    .starts_with("the flattening must be strictly between")
  expect Session.new()
    .refusal("ellipsoid 6378137")
    .starts_with("expected an ellipsoid's short name")
  expect Session.new()
    .refusal(each("distance nan", "distance 5km"))
    .starts_with("expected a distance in meters")
  expect Session.new().refusal("distance -10001966")
    == "that's beyond the pole, which is 10001965.72931273 m from the equator"
  expect Session.new()
    .refusal(each("distance 5 km", "tolerance 1 mm", "order", "north"))
    .ends_with("try help")
}

test "an answer says how it compares with the tolerance" {
  query = each("60", "distance 7000000")
  expect after(["tolerance 0.001 m"]).ask(query).ends_with("\n  meets the tolerance of 0.001 m")
  expect after(["tolerance 0.001", "order 2"])
    .ask(query)
    .ends_with("\n  doesn't meet the tolerance of 0.001 m; try raise")
  expect after(["tolerance 1e-9", "raise"])
    .ask(query)
    .ends_with("\n  truncation meets the tolerance of 1e-9 m, but rounding may exceed it")
}

test "a tolerance that's exactly the sum of the bounds is met" {
  expect after(["order 3", "tolerance 0.0000432"])
    .ask("3")
    .ends_with(
      "truncation ≤ 0.00004 m, rounding ≤ 0.0000032 m\n  meets the tolerance of 0.0000432 m"
    )
}

test "a tolerance that rounding uses up isn't met, however small truncation is" {
  expect after(["order 50", "tolerance 0.0000032"])
    .ask("45")
    .ends_with(
      "rounding ≤ 0.0000032 m\n  truncation meets the tolerance of 0.0000032 m, but rounding may exceed it"
    )
}

test "raise goes as far as it must, and never lowers the order" {
  expect after(["order 2", "tolerance 0.001"]).ask("raise")
    == "WGS 84, order 4: truncation ≤ 0.0000029 m everywhere\n  meets the tolerance of 0.001 m"
  expect after(["order 9", "tolerance 0.001"]).ask("raise").starts_with("WGS 84, order 9:")
}

test "a new ellipsoid is judged against the tolerance" {
  expect after(["tolerance 0.001"]).ask("ellipsoid 6378137 0.3").ends_with("try raise")
}

test "raise needs a tolerance that some order meets" {
  expect Session.new().refusal("raise").starts_with("set a tolerance first")
  expect Session.new()
      .refusal(each("tolerance 0", "tolerance -1", "tolerance nan", "tolerance 1mm"))
    == "a tolerance must be a positive number of meters"
  message = after(["tolerance 1e-300"]).refusal("raise")
  expect message.starts_with("no order meets that tolerance; the highest, 50,")
  expect figure(message, "bound of ") == figure(Session.new().ask("order 50"), "truncation ≤ ")
}

test "each reply to a setting has the grid second, and keeps it" {
  setting = each("grid", "order 3", "ellipsoid airy", "ellipsoid 1e5 0.1", "tolerance 1", "raise")
  reply = after(["tolerance 1e5", "GRID 49n,0.9996012717 , -1e5  USFT"]).ask(setting)
  lines = reply.lines()
  expect lines.size == 3 and lines[0].ends_with(" m everywhere")
  expect lines[1] == "  grid 49°00'00.0000000\"N, 0.9996012717, -100000 usft"
}

expect after(["order 3"]).ask("grid") == Session.new().ask("order 3")
expect after(["order 3", each("grid 49", "help")]).ask("Grid Off") == Session.new().ask("order 3")
expect after(["grid 49, 1.1, 5 ft"]).ask("grid 60") == Session.new().ask("grid 60, 1, 0 m")

test "a grid's refusal says what's wrong" {
  expect Session.new().refusal("grid 49 60") == "in the grid's origin, minutes must be below 60"
  expect Session.new().refusal("grid 49, 9996") == "a grid's scale must be a number from 0.9 to 1.1"
  expect Session.new()
    .refusal("grid 0, 1, -12756275")
    .starts_with("a false northing's size can't be over twice")
  expect Session.new()
    .refusal(each("grid off, 1", "grid on"))
    .starts_with("in the grid's origin, expected")
}

test "a decimal comma in a scale is refused, and the grid stays" {
  var calculator = after(["ellipsoid airy", "grid 53 30, 1.000035"])
  line = each("grid 53 30, 1,000035", "grid 53 30,1,05", "grid 53 30, 1, -035 ft")
  expect calculator.refusal(line).contains("a decimal needs a point")
  expect calculator.ask("54").lines()[0]
    == "northing 55647.14656075 m at 54°00'00.0000000\"N on Airy 1830"
}

test "a false northing may be zero, or have a zero before its point" {
  (parts, meters) =
    each((",1,35", "35"), (", 1, 0", "0"), (", 1, 0.5", "0.5"), (", 1, -0.05", "-0.05"))
  expect Session.new().ask("grid 53 30{parts}").lines()[1]
    == "  grid 53°30'00.0000000\"N, 1, {meters} m"
}

test "only a false northing is refused for a leading zero" {
  var calculator = after(["grid 0, 1, 5"])
  expect calculator.ask("northing 007").starts_with("latitude 0°00'00.0651146\"N ")
  expect calculator.ask("distance 0035").starts_with("latitude 0°00'01.1395055\"N ")
  expect calculator.ask("order 03").starts_with("WGS 84, order 3: ")
  expect calculator.ask("tolerance 00.5").ends_with("\n  meets the tolerance of 0.5 m")
}

test "a flattening and a scale are judged as the nearest F64" {
  var calculator = Session.new()
  expect calculator.refusal("ellipsoid 6378137 0.499999999999999999").starts_with("the flattening ")
  expect calculator.ask("grid 49, 1.10000000000000000001").ends_with("N, 1.1, 0 m")
  expect calculator.refusal("grid 49, 1.1000000000000003").starts_with("a grid's scale must be ")
}

test "a grid's bound everywhere is at the further pole, and raise goes by it" {
  var calculator = after(["order 2", "tolerance 0.0015"])
  expect calculator.ask("raise").starts_with("WGS 84, order 3:")
  expect calculator.ask("grid 49") == """
    WGS 84, order 3: truncation ≤ 0.0019 m everywhere
      grid 49°00'00.0000000"N, 1, 0 m
      doesn't meet the tolerance of 0.0015 m; try raise
    """
  expect calculator.ask("raise").starts_with("WGS 84, order 4: truncation ≤ 0.0000044 m everywhere")
  expect calculator.ask("90 S").ends_with("\n  meets the tolerance of 0.0015 m")
}

test "a scale over 1 raises the bound everywhere, and one under 1 doesn't lower it" {
  (scale, bound) = each(("0.9", 0.95), ("1", 0.95), ("1.1", 1.1))
  expect figure(after(["order 2"]).ask("grid {each("90", "-90")}, {scale}"), "truncation ≤ ")
    == bound
}

test "a raise that's refused gives the grid's best bound" {
  var calculator = after(["grid 90", "tolerance 1e-300"])
  best = figure(after(["grid 90"]).ask("order 50"), "truncation ≤ ")
  expect calculator.refusal("raise").ends_with("has a bound of {best} m")
}

test "an ellipsoid is refused while the false northing would be over twice its axis" {
  var calculator = after(["grid 0, 1.1, -12756274", "grid 0, 0.9, 26246666.667 usft"])
  expect calculator.refusal("ellipsoid 3396190 1/169.894").ends_with("try grid off")
  expect calculator.ask("grid").starts_with("WGS 84, ")
  _ = calculator.ask("grid off")
  expect calculator.ask("ellipsoid 3396190 1/169.894").starts_with("a = 3396190 m")
}

// The answer's northing is within the bounds that it shows of the true one, in the grid's unit.
fn is_northing(text: Str, truth: F64, unit: Str) -> Bool {
  (figure(text, "northing ") - truth).abs() <= total_bound(text).own_unit
    and text.words().get(2) == unit
}

// The same for a latitude, in seconds of arc.
fn is_latitude(text: Str, truth: Str) -> Bool {
  steps = found_latitude(text) - latitude.parse(truth, :decimal)
  F64(steps.abs()) / 1e7 <= total_bound(text).own_unit
}

test "the British national grid" {
  var calculator = after(["ellipsoid airy", "grid 49 N, 0.9996012717, -100000 m"])
  forward = calculator.ask("52 39 27.2531 N")
  expect is_northing(forward, 306688.29595054, "m")
  expect forward.lines()[1] == "  grid 49°00'00.0000000\"N, 0.9996012717, -100000 m"
  expect calculator.type_back(forward).starts_with("latitude 52°39'27.2531000\"N ")
  expect calculator.ask("49").starts_with("northing -100000.00000000 m at ")
  expect is_latitude(calculator.ask("northing 1000000"), "58 53 15.8897823 N")
  _ = calculator.ask("ellipsoid wgs84")
  expect is_northing(calculator.ask("52 39 27.2531 N"), 306723.88833505, "m")
}

test "a southern UTM zone, where a distance is still from the equator" {
  var calculator = after(["grid 0, 0.9996, 10000000"])
  expect is_northing(calculator.ask("33 51 35.9 S"), 6253369.84784325, "m")
  expect is_latitude(calculator.ask("northing 6000000 m"), "36 08 40.9851557 S")
  expect calculator.refusal("northing 0")
    == "that's beyond the pole; this grid's northings run from 2035.05697900 m to 19997964.94302100 m"
  expect calculator.ask("distance 5000000") == Session.new().ask("distance 5000000")
}

test "a state plane zone, in either foot" {
  var calculator = after(["ellipsoid clarke1866", "grid 36 40 N, 0.999975, 0 usft"])
  expect is_northing(calculator.ask("41 52 55"), 1899534.21571521, "usft")
  query = each("northing 1000000", "northing 1000000 usft", "Northing 1e6 USFT")
  expect is_latitude(calculator.ask(query), "39 24 46.1267501 N")
  expect calculator.refusal("northing 1000000 {each("ft", "m", "km")}")
    == "this grid's northings are in usft"
  _ = calculator.ask("grid 36 40 N, 0.999975, 0 FT")
  expect is_northing(calculator.ask("41 52 55"), 1899538.01479124, "ft")
}

test "a short line has small bounds, even at order 2" {
  var calculator = after(["order 2", "tolerance 0.001", "grid 60"])
  for (query, truth) in [("60 0 30", 928.43631890), ("59 59 30", -928.43513867)] {
    text = calculator.ask(query)
    expect is_northing(text, truth, "m")
    expect text.contains("truncation ≤ 0.000044 m,") and says_met(text)
  }

  _ = calculator.ask("grid off")
  expect calculator.ask("60 0 30") == """
    arc 6655001.32911110 m at 60°00'30.0000000"N on WGS 84
      order 2, truncation ≤ 0.32 m, rounding ≤ 0.0000032 m
      doesn't meet the tolerance of 0.001 m; try raise
    """
}

test "at a low order, both the printed poles and the true ones are accepted" {
  var calculator = after(["order 2", "grid 49"])
  south = calculator.ask("90 S")
  expect (figure(south, "northing ") + 15431593.425).abs() < 0.001
  expect calculator.type_back(south).starts_with("latitude 90°00'00.0000000\"S ")
  expect is_latitude(calculator.ask("northing -15431593.36156"), "90 S")
  expect calculator.ask("northing 4572338.097").starts_with("latitude 90°00'00.0000000\"N ")

  range = calculator.refusal(each("northing 4572339", "northing -15431595"))
  expect (figure(range, " from ") + 15431593.36156).abs() < 1e-5
  expect (figure(range, " to ") - 4572338.09706).abs() < 1e-5
}

test "a northing needs a grid and a number" {
  expect Session.new().refusal("northing 5").starts_with("set a grid first")
  var calculator = after(["grid 49"])
  expect calculator.refusal("northing {each("5m", "nan", "1e999", "500,000")}")
    .starts_with("expected a northing")
  expect calculator.refusal(each("northing", "northing 5 m m")).ends_with("try help")
}

test "in feet, a tolerance is judged by the meters that are shown" {
  settings = "grid 49, 1, 0 ft"
  expect after([settings, "tolerance 0.0000047"])
    .ask("49")
    .ends_with(
      "truncation ≤ 0 ft (0 m), rounding ≤ 0.000016 ft (0.0000047 m)\n  meets the tolerance of 0.0000047 m"
    )
  expect after([settings, "tolerance 0.00000469"]).ask("49").ends_with("but rounding may exceed it")
}

test "one number is packed just while angles are" {
  var calculator = Session.new()
  expect calculator.ask("angles packed")
    == "WGS 84, order 4: truncation ≤ 0.0000029 m everywhere\n  angles packed"
  expect calculator.ask("45.30155").lines()[0]
    == "arc 5040991.23581059 m at 45°30'15.5000000\"N on WGS 84"
  expect calculator.ask("angles decimal") == "WGS 84, order 4: truncation ≤ 0.0000029 m everywhere"
  expect calculator.ask("45.30155").lines()[0]
    == "arc 5018457.05398464 m at 45°18'05.5800000\"N on WGS 84"
}

test "an answer shows how its latitude was read, and has no angles line" {
  (typed, place) = each(
    ("45", "45°00'00.0000000\"N"),
    ("45.3", "45°30'00.0000000\"N"),
    ("45.03", "45°03'00.0000000\"N"),
    ("45.301", "45°30'10.0000000\"N"),
    ("-0.0001", "0°00'01.0000000\"S"),
    ("33.51359 S", "33°51'35.9000000\"S"),
    ("12.595999999996", "13°00'00.0000000\"N"),
    ("90.0000", "90°00'00.0000000\"N"),
    ("45 30.5", "45°30'30.0000000\"N"),
    ("45:30:15.5", "45°30'15.5000000\"N"),
    ("45 30 15.5", "45°30'15.5000000\"N"),
    ("45.3°", "45°18'00.0000000\"N"),
    ("12 45.30155", "12°45'18.0930000\"N"),
  )
  settings = each("grid off", "grid 49 30", "tolerance 0.001")
  text = after([settings, "angles packed"]).ask(typed)
  expect text.contains(" at {place} on ") and text == after([settings]).ask(place)
}

test "while angles are decimal, degrees with a point may be followed by other parts" {
  (typed, place) =
    each(("45.30155 0", "45°18'05.5800000\"N"), ("45.0 30.0 15.5", "45°30'15.5000000\"N"))
  expect after(["angles packed", "angles decimal"]).ask(typed).contains(" at {place} on ")
}

test "a packed latitude is refused in the same words as it is with spaces" {
  (packed, spaced) = each(
    ("45.6", "45 60"),
    ("45.306", "45 30 60"),
    ("90.0001", "90 0 1"),
    ("-45.3 S", "-45 30 S"),
    ("grid 49.75", "grid 49 75"),
  )
  var calculator = after(["angles packed"])
  expect calculator.refusal(packed) == Session.new().refusal(spaced)
}

expect Session.new().refusal("angles grads") == "angles must be packed or decimal"
expect Session.new().refusal(each("angles", "angles packed now")).ends_with("try help")

test "other numbers aren't packed" {
  expect after(["angles packed"])
    .ask("distance 5000000.3")
    .starts_with("latitude 45°08'07.7153495\"N ")
  line = each("ellipsoid 6378137.75 0.0075", "tolerance 0.75", "grid 49, 0.9975, 0.75")
  expect after(["angles packed", line]).ask("angles decimal") == Session.new().ask(line)
}

test "a grid's origin is packed, and its other numbers and its northings aren't" {
  var calculator = after(["angles packed", "ellipsoid clarke1866"])
  expect calculator.ask("grid 36.4, 0.999975, 100.3 usft").lines()[1]
    == "  grid 36°40'00.0000000\"N, 0.999975, 100.3 usft"
  expect calculator.ask("41.5255").lines()[0]
    == "northing 1899634.51571527 usft at 41°52'55.0000000\"N on Clarke 1866"
  expect calculator.ask("northing 1000100.3").starts_with("latitude 39°24'46.1267501\"N ")
}

test "a grid doesn't move when the angles change" {
  var calculator = after(["tolerance 0.001", "grid 49.5"])
  expect calculator.ask("ANGLES Packed") == """
    WGS 84, order 4: truncation ≤ 0.0000044 m everywhere
      grid 49°30'00.0000000"N, 1, 0 m
      angles packed
      meets the tolerance of 0.001 m
    """
  expect calculator.ask("49.3").starts_with("northing 0.00000000 m at ")
  expect after(["angles packed", "grid 49.3"]).ask("angles decimal")
    == Session.new().ask("grid 49.5")
}

test "each reply to a setting has the angles just before its verdict, and keeps them" {
  setting = each(
    "grid",
    "grid 60",
    "grid off",
    "order 3",
    "ellipsoid airy",
    "ellipsoid 1e5 0.1",
    "tolerance 1",
    "raise",
  )
  var calculator = after(["angles packed", "tolerance 1e5", "grid 49"])
  expect calculator.ask(setting) == after(["tolerance 1e5", "grid 49"])
    .ask(setting)
    .replace("\n  meets", "\n  angles packed\n  meets")
  expect calculator.ask("45.3").contains(" at 45°30'00.0000000\"N on ")
}

// Reads a length back from how it prints, such as 0.0012 or 4.2e-132, in units of 1e-400.
fn printed_units(length: F64) -> big.Integer {
  shown = "{length}"
  (mantissa, exponent) = shown.cut('e')
  (whole, places) = mantissa.cut('.')
  power = (exponent else "0").to_int() else panic("expected an exponent")
  zeros = "0".repeat(400 + power - (places else "").size)
  big.Integer.parse_decimal("{whole}{places else ""}{zeros}") else panic("expected digits")
}

fn sum_by_hand(first: F64, second: F64) -> big.Integer {
  printed_units(first).add(printed_units(second))
}

fn just_below(length: F64) -> F64 { F64.from_bits(length.bits() - 1) }

test "what's printed can be typed back in" (
  shape: Shape,
  order: Order,
  place: Place,
  angles: Angles,
) {
  var calculator = after(["angles {angles.name}"])
  sample = shape.ellipsoid()
  _ = calculator.ask("ellipsoid {sample.axis} {sample.flattening}")
  _ = calculator.ask("order {order}")
  forward = calculator.ask(latitude.format(place.latitude()))
  backward = calculator.ask("distance {word_after(forward, "arc ")}")
  expect calculator.ask(word_after(backward, "latitude ")) == forward
  expect calculator.ask(word_after(backward, "(")) == forward
}

test "the verdict changes exactly at the bounds that are shown" {
  query = each("60", "-0.001", "distance 7000000", "distance -3")
  order = "order {each(2, 3, 4, 5)}"
  (truncation, rounding) = shown_bounds(after([order]).ask(query))
  sum = "{sum_by_hand(truncation, rounding)}e-400".to_float() else panic("expected a number")
  for (limit, verdict) in [
    (just_below(truncation), "doesn't meet"),
    (truncation, "truncation meets"),
    (just_below(sum), "truncation meets"),
    (sum, "meets"),
  ] {
    expect after([order, "tolerance {limit}"])
      .ask(query)
      .lines()[2]
      .starts_with("  {verdict} the tolerance of {limit} m")
  }
}

// The sum may have more digits than an F64 can hold, so this tries the tolerances on each side.
test "a tolerance near the sum of the bounds is met just when they add up to no more" (
  shape: Shape,
  order: Order,
  place: Place,
) {
  sample = shape.ellipsoid()
  settings = "ellipsoid {sample.axis} {sample.flattening}"
  for query in [
    latitude.format(place.latitude()),
    "distance {true_arc(sample, to_degrees(place.latitude()))}",
  ] {
    (truncation, rounding) = shown_bounds(after([settings, "order {order}"]).ask(query))
    for offset in 0..5 {
      limit = F64.from_bits((truncation + rounding).bits() - 2 + u64(offset))
      expect says_met(after([settings, "order {order}", "tolerance {limit}"]).ask(query))
        == (sum_by_hand(truncation, rounding).compare(printed_units(limit)) <= 0)
    }
  }
}

// A tolerance is this many tenths of a power of ten below the axis, so that it's often near a
// bound.
type Tenths = Int where 0 <= it <= 140
type Step = ellipsoid(Shape) | order(Order) | tolerance(Tenths) | raise
type Steps = List<Step> where it.size <= 8

// A session, and the test's own copy of its settings. The checks go by that copy and the printed
// text alone.
type Trial {
  calculator: Session = Session.new(),
  shape: Ellipsoid = Preset.wgs84.ellipsoid(),
  order: Int = 4,
  limit: F64? = none,
  grid: TrialGrid? = none,
}

// The false northing is kept as it was typed, since a layout's own would follow the ellipsoid.
data TrialGrid { layout: Layout, false_northing: F64 }

// Types a setting, and follows it in the copy.
fn Trial.play(edit self, step: Step) {
  match step {
    :ellipsoid(sample) => {
      next = sample.ellipsoid()
      line = "ellipsoid {next.axis} {next.flattening}"
      if @grid is some(chosen)
          and chosen.false_northing.abs() * meters_in(chosen.layout.unit) > 2.0 * next.axis {
        _ = @calculator.refusal(line)
      } else {
        @shape = next
        @set(line)
      }
    }
    :order(chosen) => {
      @order = chosen
      @set("order {chosen}")
    }
    :tolerance(tenths) => {
      meters = @shape.axis * 10.0.pow(-F64(tenths) / 10.0)
      @limit = meters
      @set("tolerance {meters}")
    }
    :raise => {
      reply = @calculator.ask("raise") catch _ { return }
      raised = word_after(reply, ", order ").to_int() else panic("expected an order")
      expect raised >= @order and reply == @summary()
      expect not reply.contains("doesn't meet") and not reply.ends_with("try raise")
      @order = raised
    }
  }
}

fn Trial.set(edit self, line: Str) {
  reply = @calculator.ask(line)
  expect reply == @summary()
}

fn Trial.set_grid(edit self, layout: Layout) {
  @grid = TrialGrid { layout, false_northing: layout.false_northing(@shape) }
  @set("grid {layout.typed(@shape)}")
}

fn Trial.summary(edit self) -> Text { @calculator.ask("grid") }

// Checks the order, the bounds and the verdict of an answer that's `error` meters from the truth.
fn Trial.check(self, text: Str, error: F64, summary: Str) {
  (truncation, rounding) = shown_bounds(text)
  expect text.contains("\n  order {@order}, ")
  expect error <= truncation + rounding
  expect truncation <= figure(summary, "truncation ≤ ")
  expect says_met(text)
    == (@limit is some(meters)
      and sum_by_hand(truncation, rounding).compare(printed_units(meters)) <= 0)
  if says_met(text) { expect error <= figure(text, "tolerance of ") }
  if says_met(summary) { expect says_met(text) }
  if text.contains("doesn't meet") { expect summary.contains("doesn't meet") }
}

test "after any settings, answers are within their bounds, and within a tolerance that's met" (
  steps: Steps,
  place: Place,
) {
  var trial = Trial {}
  for step in steps {
    trial.play(step)
    summary = trial.summary()
    distance = true_arc(trial.shape, to_degrees(place.latitude()))
    forward = trial.calculator.ask(latitude.format(place.latitude()))
    trial.check(forward, (figure(forward, "arc ") - distance).abs(), summary)

    backward = trial.calculator.ask("distance {distance}")
    reached = true_arc(trial.shape, to_degrees(found_latitude(backward)))
    trial.check(backward, (reached - distance).abs(), summary)
  }
}

type GridStep = setting(Step) | grid(Layout) | angles(Angles)
type GridSteps = List<GridStep> where it.size <= 6

test "after any settings on a grid, answers are within their bounds, and the bounds everywhere" (
  first: Layout,
  steps: GridSteps,
  place: Place,
) {
  var trial = Trial {}
  trial.set_grid(first)
  for step in steps {
    match step {
      :setting(setting) => trial.play(setting)
      :grid(layout) => trial.set_grid(layout)
      :angles(angles) => trial.set("angles {angles.name}")
    }

    summary = trial.summary()
    expect trial.calculator.ask(summary.lines()[1]) == summary
    var greatest = 0.0
    for to in [place.latitude(), -latitude.pole, latitude.pole] {
      for (text, error) in trial.ask_each_way(to) {
        trial.check(text, error, summary)
        greatest = max(greatest, printed.truncation(text).meters)
      }
    }

    expect greatest == figure(summary, "truncation ≤ ")
  }
}

// Asks each query about a place on the grid, and returns the answers with their errors in meters.
fn Trial.ask_each_way(edit self, place: Latitude) -> List<(Text, F64)> {
  TrialGrid { layout, false_northing } = @grid else panic("expected a grid")
  (origin, degrees) = (to_degrees(layout.origin.latitude()), to_degrees(place))
  offset = true_offset(@shape, origin, layout.scale.value(), degrees)
  truth = false_northing + offset / meters_in(layout.unit)
  forward = @calculator.ask(latitude.format(place))
  var answers: List<(Text, F64)> = [
    (forward, (figure(forward, "northing ") - truth).abs() * meters_in(layout.unit)),
  ]
  for backward in [
    @calculator.type_back(forward),
    @calculator.ask("northing {truth}"),
    @calculator.ask("distance {true_arc(@shape, degrees)}"),
  ] {
    found = to_degrees(found_latitude(backward))
    answers.push((backward, true_offset(@shape, found, 1.0, degrees).abs()))
  }

  answers
}

table Word    | text: Str {
  ellipsoid   | "ellipsoid"
  order       | "order"
  distance    | "distance"
  tolerance   | "tolerance"
  raise       | "raise"
  grid        | "grid"
  far_grid    | "grid -90, 1.1,"
  northing    | "northing"
  angles      | "angles"
  packed      | "packed"
  feet        | "usft"
  preset      | "airy"
  zero        | "0"
  two         | "2"
  fifty       | "50"
  nearly_half | "0.49999999999999994"
  smallest    | "5e-324"
  small       | "1e-15"
  large       | "1e15"
  largest     | "-1.7e308"
}

test "no run of commands panics" (lines: List<(Word, Word?, Word?)>, noise: Text) {
  var calculator = Session.new()
  for (first, second, third) in lines {
    _ = calculator.run("{first.text} {second?.text else ""} {third?.text else ""}") catch _ {
      continue
    }
  }

  _ = calculator.run(noise) catch _ { return }
}
