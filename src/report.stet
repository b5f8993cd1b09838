// What's outstanding on a run: money in either direction, and pieces from the maker.
import json { Json }
import sql { Row }
import server/db { Tx }
import server/http { Staff }
import server/verbs { Verbs }
import ./access { Part }
import ./funds { Statement }
import ./money { Money }
import ./pledges { Pledge }
import ./runs

pub fn add_routes(edit router: http.Router<Text>) {
  router.query("GET /runs/:id/outstanding", show_outstanding)
}

data PartReport {
  part_id: Int,
  name: Text,
  run_size: Int,
  good: Int,
  rejected: Int,
  to_come: Int,
  remakes: Int,
  spare: Int,
  shipped: Int,
}

// A pledge on which money has yet to change hands.
data Balance {
  pledge_id: Int,
  collector: Text,
  deposit_due: Money,
  balance_due: Money,
  refund_due: Money,
}

// `money` adds up all of the run's pledges.
data Report is Json { parts: List<PartReport>, money: Statement, balances: List<Balance> }

data NamedPledge is Row { pledge: Pledge, name: Text }
data ShippedPart is Row { part: Part, shipped: Int }

fn show_outstanding(staff: Staff<Text>, edit tx: Tx, id: Int) -> Report {
  _ = runs.find(edit tx, id)
  rows = tx.all<NamedPledge>("""
    select pledge.*, account.name from {access.pledges_for_staff(staff)}
    join {access.accounts_for_staff(staff)} on account.id = pledge.collector_id
    where pledge.run_id = {id} order by pledge.id
    """)

  parts = tx.all<ShippedPart>("""
    select part.*, coalesce(
      (select sum(line.shipped) from {access.lines_for_staff(staff)} where line.part_id = part.id), 0) as shipped
    from {access.parts()} where part.run_id = {id} order by part.id
    """)

  report_of(parts, rows)
}

fn report_of(parts: [ShippedPart], rows: [NamedPledge]) -> Report {
  // The totals account for every cent that has come in or gone back.
  claim result.money.received.units == rows.sum(
    row => row.pledge.funds.deposit.units
      + row.pledge.funds.payments.units
      - row.pledge.funds.corrected.units
  )
  claim result.money.corrected.units == rows.sum(row => row.pledge.funds.corrected.units)
  claim result.money.refunded.units == rows.sum(row => row.pledge.funds.refunded.units)
  claim result.money.total.units == rows.sum(row => (row.pledge.funds.total else 0).units)
  claim result.money.is_balanced()

  // What's due on the run is what's due on its pledges.
  claim result.money.deposit_due.units
    == rows.sum(row => row.pledge.funds.statement().deposit_due.units)
  claim result.money.balance_due.units
    == rows.sum(row => row.pledge.funds.statement().balance_due.units)
  claim result.money.refund_due.units
    == rows.sum(row => row.pledge.funds.statement().refund_due.units)

  // Each pledge with something due is listed, with its own amounts, and nothing else is.
  claim every row in rows {
    if has_dues(row.pledge.funds.statement()) {
      any one in result.balances { shows(one, row) }
    }
  }

  claim every one in result.balances {
    any row in rows { has_dues(row.pledge.funds.statement()) and shows(one, row) }
  }

  Report {
    parts: parts.map(one => report_on(one.part, one.shipped)),
    money: funds.add_up(rows.map(row => row.pledge.funds.statement())),
    balances: rows.filter_map(row => row.balance()),
  }
}

spec fn has_dues(money: Statement) -> Bool {
  money.deposit_due > 0 or money.balance_due > 0 or money.refund_due > 0
}

spec fn shows(balance: Balance, row: NamedPledge) -> Bool {
  money = row.pledge.funds.statement()
  balance.pledge_id == row.pledge.id
    and balance.collector == row.name
    and balance.deposit_due == money.deposit_due
    and balance.balance_due == money.balance_due
    and balance.refund_due == money.refund_due
}

fn report_on(part: Part, shipped: Int) -> PartReport {
  progress = part.progress
  PartReport {
    part_id: part.id.value,
    name: part.name,
    run_size: progress.run_size,
    good: progress.good,
    rejected: progress.rejected,
    to_come: progress.to_come(),
    remakes: progress.remakes,
    spare: progress.spare(),
    shipped,
  }
}

fn NamedPledge.balance(self) -> Balance? {
  Statement { deposit_due, balance_due, refund_due, .. } = @pledge.funds.statement()
  if deposit_due == 0 and balance_due == 0 and refund_due == 0 { return none }
  Balance { pledge_id: @pledge.id, collector: @name, deposit_due, balance_due, refund_due }
}
