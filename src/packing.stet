// What may be sent to a collector, and what they have to pay first. An order is its committed
// lines.
import ./dealing { Line }
import ./money { Money }

// Returns how many of the line's pieces could be packed.
pub fn ready(order: [Line], line: Line) -> Int {
  claim result == if has_whole_set(order, line) { line.filled - line.shipped } else { 0 }

  is_short = line.set_number is not none
    and order.any(other => other.set_number == line.set_number and other.filled < other.quantity)
  if is_short { 0 } else { line.filled - line.shipped }
}

spec fn are_a_set(a: Line, b: Line) -> Bool {
  a.set_number is not none and a.set_number == b.set_number
}

// This is true of a line that's in no set.
spec fn has_whole_set(order: [Line], line: Line) -> Bool {
  every other in order {
    if are_a_set(line, other) { other.filled == other.quantity }
  }
}

// Returns what's still unpaid of the pieces that are shipped or ready.
pub fn to_pay(order: [Line], applied: Money) -> Money {
  claim {
    cents = order.sum(
      line => line.unit_price.units
        * if has_whole_set(order, line) { line.filled } else { line.shipped }
    )
    result.units == max(cents - applied.units, 0)
  }

  max(order.sum(line => line.unit_price * (line.shipped + ready(order, line))) - applied, 0)
}
