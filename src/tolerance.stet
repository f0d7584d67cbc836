// The error that a user can accept, and the order that it takes to meet it.
import ./answer { Bounds }
import ./ellipsoid { Ellipsoid }
import ./latitude
import ./series { Order, Series, max_order }

// In meters along the meridian.
pub type Tolerance = F64 where it > 0.0

pub fn parse(text: Str) -> Tolerance? { Tolerance.of(try text.to_float()) }

pub type Verdict = met | truncation_only | not_met

pub fn judge(bounds: Bounds, limit: Tolerance) -> Verdict {
  claim (result is :not_met) == not (bounds.truncation <= limit)
  claim (result is :met)
    == (bounds.truncation <= limit and bounds.truncation + bounds.rounding <= limit)

  if not (bounds.truncation <= limit) { return :not_met }
  if bounds.truncation + bounds.rounding <= limit { :met } else { :truncation_only }
}

// The bounds at a pole, which hold at every latitude.
pub fn worst_bounds(shape: Ellipsoid, order: Order) -> Bounds {
  Bounds.at(Series.new(shape, order), latitude.pole)
}

// Returns the first order, starting at `from`, whose truncation meets the tolerance everywhere.
// One order has to serve the whole meridian, or an arc could shrink where the order changes.
pub fn lowest_order(shape: Ellipsoid, from: Order, limit: Tolerance) -> Order? {
  claim if result is some(order) { order >= from and is_enough(shape, order, limit) }
  claim every order in from..(result else max_order + 1) { not is_enough(shape, order, limit) }

  for order in from..=max_order {
    if is_enough(shape, order, limit) { return order }
  }

  none
}

fn is_enough(shape: Ellipsoid, order: Order, limit: Tolerance) -> Bool {
  worst_bounds(shape, order).truncation <= limit
}
