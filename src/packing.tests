import ./decision { Quantity }
import ./filling { Pieces }

// Each piece costs 10.
fn line(
  part_id: Int,
  quantity: Quantity,
  filled: Pieces,
  shipped: Pieces = 0,
  set_number: Int? = none,
) -> CommittedLine {
  CommittedLine { pledge_id: 1, part_id, quantity, set_number, unit_price: 10, filled, shipped }
}

fn all_ready(order: [CommittedLine]) -> List<Int> { order.map(one => ready(order, one)) }

test "a filled piece is ready until it's shipped, but not before its own set is whole" {
  expect all_ready([line(1, 5, filled: 3, shipped: 1), line(2, 1, filled: 0)]) == [2, 0]
  expect all_ready([line(1, 2, filled: 1, set_number: 1)]) == [0]
  expect all_ready([
    line(1, 2, filled: 2, set_number: 1),
    line(2, 2, filled: 1, set_number: 1),
    line(3, 2, filled: 2, set_number: 2),
    line(4, 2, filled: 1),
  ]) == [0, 0, 2, 1]
}

test "what's to pay is for the shipped and ready pieces, and is never below 0" {
  order = [line(1, 5, filled: 3, shipped: 1), line(2, 2, filled: 1, set_number: 1)]
  expect to_pay(order, 0) == 30 and to_pay(order, 29.99) == 0.01 and to_pay(order, 70) == 0
  expect to_pay([], 0) == 0
}

fn refusal_of(
  order: [CommittedLine],
  pieces: [(Int, Count)],
  applied: Amount,
  has_address: Bool = true,
) -> Refusal? {
  refusal(order, Map.of_pairs(pieces), has_address, applied)
}

test "a parcel is refused for the first reason that applies" {
  order = [line(1, 2, filled: 2, set_number: 1), line(2, 1, filled: 1, set_number: 1)]
  expect refusal_of(order, [(1, 3)], 0, has_address: false) is :not_ready
  expect refusal_of(order, [(1, 1), (3, 1)], 0, has_address: false) is :not_ready
  expect refusal_of(order, [(1, 2)], 0, has_address: false) is :split_set
  expect refusal_of(order, [(1, 1), (2, 1)], 0, has_address: false) is :split_set
  expect refusal_of(order, [(1, 2), (2, 1)], 0, has_address: false) is :no_address
  expect refusal_of(order, [(1, 2), (2, 1)], 29.99) is :not_paid
  expect refusal_of(order, [(1, 2), (2, 1)], 30) is none
  expect refusal_of(order, [(1, Int.max_value())], 30) is :not_ready
  expect refusal_of([], [(1, 1)], 30) is :not_ready
}

test "a parcel needs only its own pieces paid for, and those that went before" {
  order = [line(1, 5, filled: 4, shipped: 1), line(2, 2, filled: 2, set_number: 1)]
  expect refusal_of(order, [(1, 1)], 20) is none and refusal_of(order, [(1, 1)], 19.99) is :not_paid
  expect refusal_of(order, [(2, 2)], 30) is none and refusal_of(order, [(2, 2)], 29.99) is :not_paid
  expect refusal_of(order, [(1, 4)], 70) is :not_ready
    and refusal_of(order, [(2, 1)], 70) is :split_set
}
