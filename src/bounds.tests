import ./samples { Place, Shape }
import ./series { Order }

expect round_up(0.0) == 0.0
expect round_up(0.12) == 0.12
expect round_up(0.12000000001) == 0.13
expect round_up(991.0) == 1000.0

test "rounding a bound raises it by at most a tenth" (digits: u32, exponent: i8) {
  bound = F64.from_decimal(digits, exponent)
  expect bound <= round_up(bound) <= bound * 1.1
}

// The bits of the floats from about 1e-250 to 1e20, which take in every bound but zero.
type BoundBits = u64 where 0x0c00_0000_0000_0000 <= it <= 0x4420_0000_0000_0000

test "rounding never lowers a bound, or swaps two, however many digits they have" (
  bits: BoundBits,
  gap: u32,
) {
  bound = F64.from_bits(bits)
  expect bound <= round_up(bound) <= bound * 1.1
  expect round_up(bound) <= round_up(F64.from_bits(bits + u64(gap) * u64(1_000_000)))
}

test "the least excess over two digits is rounded up" {
  digits = each(10, 11, 50, 99)
  for exponent in -250..=20 {
    bound = F64.from_decimal(digits, exponent)
    expect round_up(bound) == bound
    expect round_up(F64.from_bits(bound.bits() + 1)) == F64.from_decimal(digits + 1, exponent)
  }
}

test "the bounds that are shown are the series' own, rounded up" (
  shape: Shape,
  order: Order,
  place: Place,
) {
  expansion = Series.new(shape.ellipsoid(), order)
  truncation = expansion.truncation_bound(place.latitude())
  shown = Bounds.at(expansion, place.latitude())
  expect truncation <= shown.truncation <= 1.1 * truncation
  expect expansion.rounding_bound() <= shown.rounding <= 1.1 * expansion.rounding_bound()
}
