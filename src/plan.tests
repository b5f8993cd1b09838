import ./decision { Quantity }
import ./funds { Funds }
import ./money { Amount }
import ./quote { Tier }

const ramp = 1

fn quotes() -> Quotes {
  Map.of_pairs([(ramp, [Tier { min_quantity: 3, unit_price: 90 }])])
}

fn pledge_of(id: Int, deposit: Amount, is_paid: Bool) -> Pledge {
  var funds = Funds(deposit, 100)
  if is_paid { funds.receive_deposit(deposit) }
  Pledge { id, run_id: 1, collector_id: id, status: :pledged, funds }
}

fn ramps(pledge_id: Int, quantity: Quantity, top_price: Price) -> PledgedLine {
  PledgedLine { pledge_id, part_id: ramp, quantity, top_price, set_number: none }
}

test "pledges and lines are matched by their ids, in whatever order they come" {
  waiting = [pledge_of(9, 50, true), pledge_of(4, 20, false), pledge_of(7, 400, true)]
  plan = Plan(quotes(), waiting, [ramps(7, 3, 90), ramps(4, 5, 100), ramps(9, 1, 89.99)])
  expect plan.buyers_of(ramp) == [7] and plan.forecast_of(ramp).pledged == 4

  settled = plan.pledges_after_start()
  expect settled.map(pledge => pledge.status) == [:left_out, :lapsed, :ordered]
  expect settled.map(pledge => pledge.funds.statement().applied) == [0, 0, 270]
  expect settled.map(pledge => pledge.funds.statement().refund_due) == [50, 0, 130]
}

test "a pledge with no deposit doesn't help the others to reach a tier" {
  waiting = [pledge_of(1, 50, true), pledge_of(2, 20, false)]
  expect not Plan(quotes(), waiting, [ramps(1, 2, 90), ramps(2, 1, 90)]).decision.is_viable()
}
