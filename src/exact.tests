import ./samples { exact_number }

test "each way to write a number" {
  expect "{exact_number(each("-1250.5", "-001250.500", "-1.2505e3", "-125050E-2"))}" == "-1250.5"
  expect "{exact_number(each("500000", "+5e5", "500000.", ".5e6"))}" == "500000"
  expect exact_number(
    each("0", "-0", "-0.0e7", "0e99999999999999999999", "-1e-99999999999999999999")
  ) == zero()
}

expect parse(each("", "-", ".", "nan", "inf", "1e999", "1,000", "5m", " 5")) is none

test "it reads just what to_float does" (text: Text) {
  expect (parse(text) is none) == (text.to_float() is none)
}

test "forty places are kept, and any number of others are dropped" {
  forty = "1234567890123456789012345678901234567891"
  expect "{exact_number("-7.{forty}{"9".repeat(each(0, 1, 10_000))}")}" == "-7.{forty}"
  expect "{exact_number("1e-40")}" == "0.{"0".repeat(39)}1"
  expect exact_number("9e-41") == zero()
}

test "it's rounded once, half away from zero, and never to minus zero" {
  expect exact_number("41234567.123456784").to_fixed(8) == "41234567.12345678"
  expect exact_number("0.000000005").to_fixed(8) == "0.00000001"
  expect exact_number("-0.000000005").to_fixed(8) == "-0.00000001"
  expect exact_number("-0.000000004{"9".repeat(50)}").to_fixed(8) == "0.00000000"
  expect exact_number("-99.5").to_fixed(0) == "-100"
}

test "sums keep digits that an F64 would lose" {
  expect "{exact_number("1e15").add(from_float(0.1)).sub(exact_number("1e-20"))}"
    == "1000000000000000.09999999999999999999"
}

test "what's shown reads back as the same number" (digits: Int, exponent: i8) {
  number = exact_number("{digits}e{exponent}")
  expect parse("{number}") == number
}

test "a float comes back unchanged, if its digits are kept" (digits: Int, exponent: u8) {
  value = F64.from_decimal(digits, Int(exponent) - 20)
  expect from_float(value).to_float() == value
}

expect exact_number("1.7e308").add(exact_number("1.7e308")).to_float() is none
