// What a close does: who keeps the good pieces, now that no more will come, and what they pay.
import ./filling { Pieces }
import ./orders { CommittedLine }
import ./pledges { Pledge }

// Good pieces, by their part's id.
pub type Stock = Map<Int, Pieces>

// Returns the orders with their lines filled afresh. They're in the order of their pledges. Each
// line keeps its shipped pieces, and the rest are dealt out.
pub fn deal(good: Stock, orders: [List<CommittedLine>]) -> List<List<CommittedLine>> {
  require orders.all(order => has_no_split_set(order))
  claim result.size == orders.size
  claim every at in 0..orders.size {
    is_dealt(unshipped(good, orders), result[..at], orders[at], result[at])
  }

  // No piece is given out twice.
  claim every part_id: Int {
    result.sum(order => filled_in(order, part_id)) <= (good.get(part_id) else 0)
  }

  // Nobody loses a shipped piece.
  claim every at, order in orders {
    result[at].size == order.size
      and every i, line in order { result[at][i].filled >= line.shipped }
  }

  // Nobody gets part of a set.
  claim every order in result {
    every line in order {
      if line.filled > 0 { set_of(order, line).all(one => one.filled == one.quantity) }
    }
  }

  // If the orders had been filled in line, a line only loses pieces if its set wasn't complete.
  claim every at in 0..orders.size {
    keeps_its_pieces(unshipped(good, orders), orders[..at], orders[at], result[at])
  }

  rest = unshipped(good, orders)
  var stock = copy rest, dealt = List<List<CommittedLine>>()
  for at, order in orders {
    invariant dealt.size == at
    invariant every part_id: Int { (stock.get(part_id) else 0) == left(rest, dealt, part_id) }
    invariant every part_id: Int {
      dealt.sum(one => filled_in(one, part_id))
        == dealt.sum(one => gained_in(one, part_id))
          + orders[..at].sum(one => shipped_in(one, part_id))
    }

    invariant every i in 0..at { is_dealt(rest, dealt[..i], orders[i], dealt[i]) }
    invariant every part_id: Int {
      left(rest, dealt, part_id) >= reaching(rest, orders[..at], part_id)
    }

    invariant every i in 0..at { keeps_its_pieces(rest, orders[..i], orders[i], dealt[i]) }

    lines = order.map(line => CommittedLine { ..line, filled: share_of(stock, order, line) })
    prove every part_id: Int { gained_in(lines, part_id) <= lacking_in(order, part_id) }
    prove every part_id: Int {
      filled_in(lines, part_id) == gained_in(lines, part_id) + shipped_in(order, part_id)
    }

    prove keeps_its_pieces(rest, orders[..at], order, lines)
    take_out(edit stock, lines)
    dealt.push(lines)
  }

  dealt
}

// Whether each of the order's sets has been shipped whole or not at all.
fn has_no_split_set(order: [CommittedLine]) -> Bool {
  order.all(
    line => line.shipped == 0
      or line.set_number is none
      or order.all(other => other.set_number != line.set_number or other.shipped == other.quantity)
  )
}

fn unshipped(good: Stock, orders: [List<CommittedLine>]) -> Stock {
  claim every part_id: Int {
    (result.get(part_id) else 0)
      == (good.get(part_id) else 0) - orders.sum(order => shipped_in(order, part_id))
  }

  var rest = copy good
  for order in orders {
    for line in order { rest[line.part_id] -= line.shipped }
  }

  rest
}

fn share_of(stock: Stock, order: [CommittedLine], line: CommittedLine) -> Pieces {
  // Nobody loses a shipped piece, or gets more than they ordered.
  claim line.shipped <= result <= line.quantity

  is_short = line.set_number is not none
    and order.any(
      other => other.set_number == line.set_number and stock[other.part_id] < other.lacking()
    )
  line.shipped + if is_short { 0 } else { min(line.lacking(), stock[line.part_id]) }
}

fn take_out(edit stock: Stock, lines: [CommittedLine]) {
  claim every part_id: Int {
    (stock.get(part_id) else 0) == ((old stock).get(part_id) else 0) - gained_in(lines, part_id)
  }

  for at, line in lines {
    invariant every part_id: Int {
      (stock.get(part_id) else 0)
        == ((old stock).get(part_id) else 0) - gained_in(lines[..at], part_id)
    }

    stock[line.part_id] -= line.filled - line.shipped
  }
}

spec fn filled_in(lines: [CommittedLine], part_id: Int) -> Int {
  lines.sum(line => if line.part_id == part_id { line.filled } else { 0 })
}

spec fn shipped_in(lines: [CommittedLine], part_id: Int) -> Int {
  lines.sum(line => if line.part_id == part_id { line.shipped } else { 0 })
}

spec fn gained_in(lines: [CommittedLine], part_id: Int) -> Int {
  lines.sum(line => if line.part_id == part_id { line.filled - line.shipped } else { 0 })
}

// The unshipped pieces of a part that none of these orders took.
spec fn left(rest: Stock, ahead: [List<CommittedLine>], part_id: Int) -> Int {
  (rest.get(part_id) else 0) - ahead.sum(order => gained_in(order, part_id))
}

spec fn keeps_its_pieces(
  rest: Stock,
  ahead: [List<CommittedLine>],
  order: [CommittedLine],
  dealt: [CommittedLine],
) -> Bool {
  dealt.size == order.size and every i, line in order {
    dealt[i].filled >= min(line.quantity, line.shipped + reaching(rest, ahead, line.part_id))
      or any one in set_of(order, line) {
        one.shipped + max(reaching(rest, ahead, one.part_id), 0) < one.quantity
      }
  }
}

// The unshipped pieces of a part that are over once each of these orders has all that it asked for.
spec fn reaching(rest: Stock, ahead: [List<CommittedLine>], part_id: Int) -> Int {
  (rest.get(part_id) else 0) - ahead.sum(order => lacking_in(order, part_id))
}

spec fn lacking_in(lines: [CommittedLine], part_id: Int) -> Int {
  lines.sum(line => if line.part_id == part_id { line.quantity - line.shipped } else { 0 })
}

// This is empty if the line is in no set.
spec fn set_of(order: [CommittedLine], line: CommittedLine) -> [CommittedLine] {
  order.filter(other => other.set_number is not none and other.set_number == line.set_number)
}

// Whether the line is in a set that can't be filled whole from what those ahead have left.
spec fn cannot_finish(
  rest: Stock,
  ahead: [List<CommittedLine>],
  order: [CommittedLine],
  line: CommittedLine,
) -> Bool {
  line.set_number is not none and any other in order {
    other.set_number == line.set_number
      and other.shipped + left(rest, ahead, other.part_id) < other.quantity
  }
}

// Each line has its shipped pieces. Such a set takes no others, and any other line takes what's
// left, up to its quantity.
spec fn is_dealt(
  rest: Stock,
  ahead: [List<CommittedLine>],
  order: [CommittedLine],
  dealt: [CommittedLine],
) -> Bool {
  dealt.size == order.size and every i, line in order {
    line.shipped <= dealt[i].filled <= line.quantity
      and dealt[i] == CommittedLine { ..line, filled: dealt[i].filled }
      and dealt[i].filled
        == if cannot_finish(rest, ahead, order, line) {
          line.shipped
        } else {
          min(line.quantity, line.shipped + left(rest, ahead, line.part_id))
        }
  }
}

// Returns the order as the close leaves it. `lines` are its own, as they were dealt.
pub fn order_after_close(order: Pledge, lines: [CommittedLine]) -> Pledge {
  // It's billed for the pieces that it gets, and for no others.
  claim result.funds.total is some(total)
    and total.units == lines.sum(line => line.filled * line.unit_price.units)
  claim result.status == if lines.all(line => line.filled == 0) { :canceled } else { order.status }
  claim result == Pledge { ..order, status: result.status, funds: result.funds }

  // The bill doesn't rise.
  claim if lines.all(line => line.filled <= line.quantity) {
    result.funds.statement().total.units <= lines.sum(line => line.quantity * line.unit_price.units)
  }

  // Its money stays on record, and all that's beyond the bill is owed back or has been refunded.
  claim {
    (before, after) = (order.funds.statement(), result.funds.statement())
    after.received == before.received
      and after.refunded == before.refunded
      and after.refund_due + after.refunded == max(after.received - after.total, 0)
  }

  total = lines.sum(line => line.unit_price * line.filled)
  if total == 0 { return order.ended(:canceled) }
  var settled = copy order
  settled.funds.reduce(total)
  settled
}
