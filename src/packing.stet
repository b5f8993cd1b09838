// What may be sent to a collector, and what they have to pay first.
import ./money { Amount, Money }
import ./orders { CommittedLine }

// Returns how many of the line's pieces could be packed.
pub fn ready(order: [CommittedLine], line: CommittedLine) -> Int {
  claim result == if has_whole_set(order, line) { line.filled - line.shipped } else { 0 }

  is_short = line.set_number is not none
    and order.any(other => other.set_number == line.set_number and other.filled < other.quantity)
  if is_short { 0 } else { line.filled - line.shipped }
}

spec fn are_a_set(a: CommittedLine, b: CommittedLine) -> Bool {
  a.set_number is not none and a.set_number == b.set_number
}

// This is true of a line that's in no set.
spec fn has_whole_set(order: [CommittedLine], line: CommittedLine) -> Bool {
  every other in order {
    if are_a_set(line, other) { other.filled == other.quantity }
  }
}

// Returns what's still unpaid of the pieces that are shipped or ready.
pub fn to_pay(order: [CommittedLine], applied: Amount) -> Money {
  claim {
    cents = order.sum(
      line => line.unit_price.units
        * if has_whole_set(order, line) { line.filled } else { line.shipped }
    )
    result.units == max(cents - applied.units, 0)
  }

  max(order.sum(line => line.unit_price * (line.shipped + ready(order, line))) - applied, 0)
}

pub type Count = Int where it >= 1

// The pieces in one shipment, by their part's id.
pub type Parcel = Map<Int, Count>

pub type Refusal = not_ready | split_set | no_address | not_paid

// Returns the first reason that the parcel can't be sent, if there is one.
pub fn refusal(
  order: [CommittedLine],
  parcel: Parcel,
  has_address: Bool,
  applied: Amount,
) -> Refusal? {
  claim (result is :not_ready) == not is_ready(order, parcel)
  claim (result is :split_set) == (is_ready(order, parcel) and splits_a_set(order, parcel))
  claim if is_ready(order, parcel) and not splits_a_set(order, parcel) {
    if not has_address {
      result is :no_address
    } else if applied.units < cents_sent(order, parcel) {
      result is :not_paid
    } else {
      result is none
    }
  }

  // No piece is shipped twice, or before it's filled and paid for, or without the rest of its set.
  claim if result is none {
    every line in order { sent(line, parcel) <= line.filled }
  }

  claim if result is none { cents_sent(order, parcel) <= applied.units }
  claim if result is none {
    every line in order {
      every other in order {
        if parcel.has(line.part_id) and are_a_set(line, other) {
          sent(other, parcel) == other.quantity
        }
      }
    }
  }

  // Nobody who has paid what they were asked to is refused for want of money.
  claim if to_pay(order, applied) == 0 { result is not :not_paid }

  has_other_part = parcel.any((part_id, _) => not order.any(line => line.part_id == part_id))
  if has_other_part or order.any(line => packed(line, parcel) > ready(order, line)) {
    return :not_ready
  }

  begun = order.filter(line => parcel.has(line.part_id)).filter_map(line => line.set_number)
  if order.any(
    line => line.set_number is some(n) and begun.has(n) and packed(line, parcel) < line.quantity
  ) {
    return :split_set
  }

  if not has_address { return :no_address }
  if order.sum(line => line.unit_price * (line.shipped + packed(line, parcel))) > applied {
    return :not_paid
  }

  none
}

fn packed(line: CommittedLine, parcel: Parcel) -> Int { parcel.get(line.part_id) else 0 }

spec fn is_ready(order: [CommittedLine], parcel: Parcel) -> Bool {
  (every part_id, _ in parcel {
    any line in order { line.part_id == part_id }
  })
    and every line in order {
      if parcel.has(line.part_id) {
        has_whole_set(order, line) and sent(line, parcel) <= line.filled
      }
    }
}

spec fn splits_a_set(order: [CommittedLine], parcel: Parcel) -> Bool {
  any line in order {
    parcel.has(line.part_id) and any other in order {
      are_a_set(line, other) and (parcel.get(other.part_id) else 0) < other.quantity
    }
  }
}

// The line's pieces that have gone, once this parcel has.
spec fn sent(line: CommittedLine, parcel: Parcel) -> Int {
  line.shipped + (parcel.get(line.part_id) else 0)
}

spec fn cents_sent(order: [CommittedLine], parcel: Parcel) -> Int {
  order.sum(line => line.unit_price.units * sent(line, parcel))
}
