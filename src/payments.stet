// The restorer records money that has changed hands. Each call names its amount, and is refused if
// that doesn't fit what's due. The exception is a late payment, which may have been sent before a
// cancel or a close lowered the bill. That's taken, and what exceeds the balance is owed back.
import error
import json { Json }
import server/db { Tx }
import server/http { Staff }
import server/verbs { Verbs }
import ./access { Run }
import ./money { Amount }
import ./pledges { Pledge, Summary, WantedLine }

pub fn add_routes(edit router: http.Router<Text>) {
  router.change("POST /pledges/:id/deposit", record_deposit)

  // A pledge has one deposit at a time. But two of its payments, refunds or corrections may be for
  // the same amount, so only a key can tell a retry from a second one.
  router.change("POST /pledges/:id/payments", record_payment, key: :required)
  router.change("POST /pledges/:id/refunds", record_refund, key: :required)
  router.change("POST /pledges/:id/corrections", record_correction, key: :required)
}

type Positive = Amount where it > 0, "must be more than zero"
data Transfer is Json { amount: Positive }

type Kind = deposit | payment | refund | correction

fn record_deposit(staff: Staff<Text>, edit tx: Tx, id: Int, transfer: Transfer) -> Summary {
  change_funds(staff, edit tx, id, :deposit, transfer.amount)
}

fn record_payment(staff: Staff<Text>, edit tx: Tx, id: Int, transfer: Transfer) -> Summary {
  change_funds(staff, edit tx, id, :payment, transfer.amount)
}

fn record_refund(staff: Staff<Text>, edit tx: Tx, id: Int, transfer: Transfer) -> Summary {
  change_funds(staff, edit tx, id, :refund, transfer.amount)
}

fn record_correction(staff: Staff<Text>, edit tx: Tx, id: Int, transfer: Transfer) -> Summary {
  change_funds(staff, edit tx, id, :correction, transfer.amount)
}

fn change_funds(staff: Staff<Text>, edit tx: Tx, id: Int, kind: Kind, amount: Amount) -> Summary {
  locked = access.lock_run_of_pledge(edit tx, access.pledges_for_staff(staff), id)
  rows = access.pledges_to_change(staff, locked)
  before = error.found(tx.find<Pledge>(rows, id))

  var after = copy before
  match kind {
    :deposit => after.funds.receive_deposit(amount)
    :payment if takes_late_payments(before, locked.run) => {
      // This counts the lines that were left out too.
      lines =
        tx.all<WantedLine>("select * from {access.lines_for_staff(staff)} where pledge_id = {id}")
      after.funds.receive_late_payment(amount, pledges.cost_at_top_prices(lines))
    }
    :payment => after.funds.receive_payment(amount)
    :refund => after.funds.refund(amount)
    :correction => after.funds.correct(amount)
  }

  tx.save(rows, before, after)
  after.summary()
}

// Whether a cancel or a close may have lowered the bill while money was on its way.
fn takes_late_payments(pledge: Pledge, run: Run) -> Bool {
  pledge.status == :canceled or (pledge.status == :ordered and run.status == :closed)
}
