fn with_deposit_of_40() -> Funds {
  var funds = Funds(200, 20)
  funds.receive_deposit(40)
  funds
}

test "a deposit is rounded up to the cent" {
  expect Funds(0.01, 1).deposit_asked == 0.01 and Funds(99.99, 10).deposit_asked == 10
  expect Funds(2_000_000_000, 100).deposit_asked == 2_000_000_000
  expect Funds(50, 0).has_deposit() and not Funds(50, 1).has_deposit()
}

test "a deposit is held, and then comes off the bill" {
  var funds = with_deposit_of_40()
  expect funds.statement().held == 40
  expect funds.refund(40) fails error.Error { status: 409, .. }

  funds.charge(150)
  expect funds.statement().applied == 40 and funds.statement().balance_due == 110
  expect funds.receive_payment(110.01) fails error.Error { status: 409, .. }
  funds.receive_payment(110)
  expect funds.statement().balance_due == 0
}

test "what a small order leaves of a deposit is refunded, and so is the rest if it's canceled" {
  var funds = with_deposit_of_40()
  funds.charge(25)
  expect funds.refund(14.99) fails error.Error { status: 409, .. }
  funds.refund(15)
  expect funds.refund(15) fails error.Error { status: 409, .. }

  funds.release()
  funds.refund(25)
  expect funds.refunded == 40
}

test "a deposit that comes after the pledge has ended is owed back" {
  var funds = Funds(200, 20)
  funds.release()
  expect funds.statement().deposit_due == 0
  funds.receive_deposit(40)
  expect funds.statement().refund_due == 40
}

test "corrections stop while there's still room to pay the balance" {
  most: Amount = 2_000_000_000
  var funds = Funds(most, 0)
  funds.charge(most)
  for _ in 0..498 {
    funds.receive_payment(most)
    funds.correct(most)
  }

  funds.receive_payment(most)
  expect funds.correct(most) fails error.Error { status: 409, .. }
  funds.correct(1_000_000_000)
  expect funds.correct(0.01) fails error.Error { status: 409, .. }
  funds.receive_payment(1_000_000_000)
  expect funds.statement().balance_due == 0
}
