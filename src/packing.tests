import ./decision { Quantity }
import ./filling { Pieces }

// Each piece costs 10.
fn line(
  part_id: Int,
  quantity: Quantity,
  filled: Pieces,
  shipped: Pieces = 0,
  set_number: Int? = none,
) -> Line {
  Line { pledge_id: 1, part_id, quantity, set_number, unit_price: 10, filled, shipped }
}

fn all_ready(order: [Line]) -> List<Int> { order.map(one => ready(order, one)) }

test "a filled piece is ready until it's shipped, but not before its own set is whole" {
  expect all_ready([line(1, 5, filled: 3, shipped: 1), line(2, 1, filled: 0)]) == [2, 0]
  expect all_ready([line(1, 2, filled: 1, set_number: 1)]) == [0]
  expect all_ready([
    line(1, 2, filled: 2, set_number: 1),
    line(2, 2, filled: 1, set_number: 1),
    line(3, 2, filled: 2, set_number: 2),
    line(4, 2, filled: 1),
  ]) == [0, 0, 2, 1]
}

test "what's to pay is for the shipped and ready pieces, and is never below 0" {
  order = [line(1, 5, filled: 3, shipped: 1), line(2, 2, filled: 1, set_number: 1)]
  expect to_pay(order, 0) == 30 and to_pay(order, 29.99) == 0.01 and to_pay(order, 70) == 0
  expect to_pay([], 0) == 0
}
