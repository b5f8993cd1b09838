// What's outstanding on a run: money in either direction, and pieces from the maker.
import json { Json }
import sql { Row }
import server/db { Tx }
import server/http { Staff }
import server/verbs { Verbs }
import ./access { Part }
import ./funds { Statement }
import ./money { Money }
import ./pledges { Pledge }
import ./runs

pub fn add_routes(edit router: http.Router<Text>) {
  router.query("GET /runs/:id/outstanding", show_outstanding)
}

data PartReport {
  part_id: Int,
  name: Text,
  run_size: Int,
  good: Int,
  rejected: Int,
  to_come: Int,
  remakes: Int,
  spare: Int,
}

// A pledge on which money has yet to change hands.
data Balance {
  pledge_id: Int,
  collector: Text,
  deposit_due: Money,
  balance_due: Money,
  refund_due: Money,
}

// `money` adds up all of the run's pledges.
data Report is Json { parts: List<PartReport>, money: Statement, balances: List<Balance> }

data NamedPledge is Row { pledge: Pledge, name: Text }

fn show_outstanding(staff: Staff<Text>, edit tx: Tx, id: Int) -> Report {
  _ = runs.find(edit tx, id)
  rows = tx.all<NamedPledge>("""
    select pledge.*, account.name from {access.pledges_for_staff(staff)}
    join {access.accounts_for_staff(staff)} on account.id = pledge.collector_id
    where pledge.run_id = {id} order by pledge.id
    """)

  Report {
    parts: runs.parts_of(edit tx, id).map(part => report_on(part)),
    money: funds.add_up(rows.map(row => row.pledge.funds.statement())),
    balances: rows.filter_map(row => row.balance()),
  }
}

fn report_on(part: Part) -> PartReport {
  progress = part.progress
  PartReport {
    part_id: part.id.value,
    name: part.name,
    run_size: progress.run_size,
    good: progress.good,
    rejected: progress.rejected,
    to_come: progress.to_come(),
    remakes: progress.remakes,
    spare: progress.spare(),
  }
}

fn NamedPledge.balance(self) -> Balance? {
  Statement { deposit_due, balance_due, refund_due, .. } = @pledge.funds.statement()
  if deposit_due == 0 and balance_due == 0 and refund_due == 0 { return none }
  Balance { pledge_id: @pledge.id, collector: @name, deposit_due, balance_due, refund_due }
}
