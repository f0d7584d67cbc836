// The error that a user can accept, and the order that it takes to meet it.
import big
import ./bounds { Bounds }
import ./ellipsoid { Ellipsoid }
import ./grid { Grid }
import ./series { Order, Series, max_order }

// In meters along the meridian.
pub type Tolerance = F64 where it > 0.0

pub fn parse(text: Str) -> Tolerance? { Tolerance.of(try text.to_float()) }

pub type Verdict = met | truncation_only | not_met

// Every F64 prints as a whole number of units of this decimal place.
const finest_place = 400

// The decimal that a length prints as, in those units, if it's finite.
spec fn printed_value(length: F64) -> Int? {
  (digits, exponent) = try length.decimal_digits()
  digits * big.power(10, exponent + finest_place)
}

// Someone who adds up the two printed bounds by hand gets no more than the printed tolerance.
pub spec fn adds_up_within(bounds: Bounds, limit: Tolerance) -> Bool {
  printed_value(bounds.truncation) is some(truncation)
    and printed_value(bounds.rounding) is some(rounding)
    and printed_value(limit) is some(allowed)
    and truncation + rounding <= allowed
}

pub fn judge(bounds: Bounds, limit: Tolerance) -> Verdict {
  claim (result is :not_met) == not (bounds.truncation <= limit)
  claim (result is :met) == (bounds.truncation <= limit and adds_up_within(bounds, limit))

  if not (bounds.truncation <= limit) { return :not_met }
  total = exactly(bounds.truncation).add(exactly(bounds.rounding))
  if total.compare(exactly(limit)) <= 0 { :met } else { :truncation_only }
}

// A sum of F64s is rounded in binary, and can land on the wrong side of a tolerance.
fn exactly(length: F64) -> big.Integer {
  claim printed_value(length) == result.value()

  (digits, exponent) = length.decimal_digits() else panic("a bound or a tolerance is finite")
  big.Integer.from_int(10).pow(exponent + finest_place).mul_int(digits)
}

// Returns the first order, starting at `from`, whose truncation meets the tolerance everywhere.
// One order has to serve the whole meridian, or an arc could shrink where the order changes.
pub fn lowest_order(shape: Ellipsoid, grid: Grid?, from: Order, limit: Tolerance) -> Order? {
  claim if result is some(order) { order >= from and is_enough(shape, grid, order, limit) }
  claim every order in from..(result else max_order + 1) {
    not is_enough(shape, grid, order, limit)
  }

  for order in from..=max_order {
    if is_enough(shape, grid, order, limit) { return order }
  }

  none
}

fn is_enough(shape: Ellipsoid, grid: Grid?, order: Order, limit: Tolerance) -> Bool {
  // It goes by the bound that a reply to a setting shows.
  claim result == (Bounds.greatest(Series.new(shape, order), grid).truncation <= limit)

  Bounds.greatest(Series.new(shape, order), grid).truncation <= limit
}
