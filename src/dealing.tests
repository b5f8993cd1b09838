import ./decision { Quantity }
import ./funds { Funds }

const ramp = 1
const flap = 2

fn line(part_id: Int, quantity: Quantity, set_number: Int? = none) -> CommittedLine {
  CommittedLine {
    pledge_id: 1,
    part_id,
    quantity,
    set_number,
    unit_price: 10,
    filled: 0,
    shipped: 0,
  }
}

fn fills(ramps: Pieces, flaps: Pieces, orders: [List<CommittedLine>]) -> List<List<Int>> {
  dealt = deal(Map.of_pairs([(ramp, ramps), (flap, flaps)]), orders)
  dealt.map(order => order.map(one => Int(one.filled)))
}

test "a set takes all of its pieces, or leaves them to those behind" {
  orders: List<List<CommittedLine>> = [
    [line(ramp, 2, 1), line(flap, 1, 1)],
    [line(ramp, 3)],
    [line(ramp, 1)],
  ]
  expect fills(4, 1, orders) == [[2, 1], [2], [0]]
  expect fills(4, 0, orders) == [[0, 0], [3], [1]]
  expect fills(1, 1, orders) == [[0, 0], [1], [0]]
  expect fills(9, 9, []) == []
}

test "what one set leaves can finish a set behind it" {
  expect fills(2, 1, [[line(ramp, 2, 1), line(flap, 2, 1)], [line(ramp, 1, 1), line(flap, 1, 1)]])
    == [[0, 0], [1, 1]]
}

test "nothing ties lines together but a set's number, even if a set has one line" {
  expect fills(1, 0, [[line(ramp, 2), line(flap, 1)]]) == [[1, 0]]
  expect fills(1, 0, [[line(ramp, 1, 1), line(flap, 1, 2)]]) == [[1, 0]]
  expect fills(1, 1, [[line(ramp, 2, 1), line(flap, 1)]]) == [[0, 1]]
}

fn sent(wanted: CommittedLine, pieces: Pieces) -> CommittedLine {
  CommittedLine { ..wanted, filled: pieces, shipped: pieces }
}

test "each line keeps its shipped pieces, and only the rest are dealt out" {
  orders: List<List<CommittedLine>> = [
    [line(ramp, 1, 1), line(flap, 1, 1)],
    [sent(line(ramp, 3), 1)],
    [sent(line(ramp, 1, 1), 1), sent(line(flap, 1, 1), 1)],
  ]
  expect fills(2, 2, orders) == [[0, 0], [1], [1, 1]]
  expect fills(3, 1, orders) == [[0, 0], [2], [1, 1]]
  expect fills(3, 2, orders) == [[1, 1], [1], [1, 1]]
  expect fills(9, 9, orders) == [[1, 1], [3], [1, 1]]
}

test "an order is billed for its pieces, and is owed the rest that it hasn't had back" {
  var funds = Funds(50, 100)
  funds.receive_deposit(50)
  funds.charge(30)
  funds.refund(20)
  order = Pledge { id: 1, run_id: 1, collector_id: 1, status: :ordered, funds }

  some_filled = order_after_close(order, [CommittedLine { ..line(ramp, 3), filled: 1 }])
  expect some_filled.status == :ordered and some_filled.funds.statement().refund_due == 20
  none_filled = order_after_close(order, [line(ramp, 3)])
  expect none_filled.status == :canceled and none_filled.funds.statement().refund_due == 30
}
