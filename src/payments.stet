// The restorer records money that has changed hands. Each call names its amount, so that one which
// rests on a stale balance is refused.
import error
import json { Json }
import server/db { Tx }
import server/http { Staff }
import server/verbs { Verbs }
import ./access
import ./decision { PledgedLine }
import ./funds { Funds }
import ./money { Amount }
import ./pledges { Pledge, Summary }

pub fn add_routes(edit router: http.Router<Text>) {
  router.change("POST /pledges/:id/deposit", record_deposit)

  // A pledge has one deposit at a time. But two of its payments, refunds or corrections may be for
  // the same amount, so only a key can tell a retry from a second one.
  router.change("POST /pledges/:id/payments", record_payment, key: :required)
  router.change("POST /pledges/:id/refunds", record_refund, key: :required)
  router.change("POST /pledges/:id/corrections", record_correction, key: :required)
}

type Positive = Amount where it > 0, "must be more than zero"
data Transfer is Json { amount: Positive }

fn record_deposit(staff: Staff<Text>, edit tx: Tx, id: Int, transfer: Transfer) -> Summary {
  change_funds(staff, edit tx, id, funds => funds.receive_deposit(transfer.amount))
}

fn record_payment(staff: Staff<Text>, edit tx: Tx, id: Int, transfer: Transfer) -> Summary {
  locked = access.lock_run_of_pledge(edit tx, access.pledges_for_staff(staff), id)
  rows = access.pledges_to_change(staff, locked)
  before = error.found(tx.find<Pledge>(rows, id))

  // A cancel or a close may have lowered the bill while the money was on its way.
  may_have_crossed =
    before.status == :canceled or (before.status == :ordered and locked.run.status == :closed)
  most: Amount? = if may_have_crossed { cost_at_top_prices(staff, edit tx, id) } else { none }

  var after = copy before
  after.funds.receive_payment(transfer.amount, most)
  tx.save(rows, before, after)
  after.summary()
}

// This counts the lines that were left out too.
fn cost_at_top_prices(staff: Staff<Text>, edit tx: Tx, id: Int) -> Amount {
  lines =
    tx.all<PledgedLine>("select * from {access.lines_for_staff(staff)} where pledge_id = {id}")
  lines.sum(line => line.top_price * line.quantity)
}

fn record_refund(staff: Staff<Text>, edit tx: Tx, id: Int, transfer: Transfer) -> Summary {
  change_funds(staff, edit tx, id, funds => funds.refund(transfer.amount))
}

fn record_correction(staff: Staff<Text>, edit tx: Tx, id: Int, transfer: Transfer) -> Summary {
  change_funds(staff, edit tx, id, funds => funds.correct(transfer.amount))
}

fn change_funds(
  staff: Staff<Text>,
  edit tx: Tx,
  id: Int,
  change: fn(edit Funds) fails error.Error,
) -> Summary {
  locked = access.lock_run_of_pledge(edit tx, access.pledges_for_staff(staff), id)
  rows = access.pledges_to_change(staff, locked)
  before = error.found(tx.find<Pledge>(rows, id))
  var after = copy before
  change(edit after.funds)
  tx.save(rows, before, after)
  after.summary()
}
