// How a run stops taking pledges. The restorer watches its forecast, and starts it once it's
// viable, or else cancels it. A run that has started is closed when no more pieces will come.
import error
import json { Json }
import server/db { Tx }
import server/http { Staff }
import server/verbs { Verbs }
import ./access { Locked, Part, Run }
import ./batches { Fill }
import ./dealing
import ./decision { PledgedLine }
import ./orders { CommittedLine, is_committed }
import ./plan { PartForecast, Plan }
import ./pledges { Pledge }
import ./runs { RunView }

pub fn add_routes(edit router: http.Router<Text>) {
  // Deciding or dealing out the largest run can take longer than a request is usually allowed.
  router.with(http.Options { cpu: 5s }, group => {
    group.query("GET /runs/:id/forecast", show_forecast)
    group.change("POST /runs/:id/start", commit_run)
    group.change("POST /runs/:id/close", close_run)
  })

  router.change("POST /runs/:id/cancel", cancel_run)
}

fn plan_for(staff: Staff<Text>, edit tx: Tx, run: Run) -> Plan {
  runs.check_open(run)
  run_id = run.id.value
  waiting = tx.all<Pledge>("""
    select * from {access.pledges_for_staff(staff)} where run_id = {run_id} and status = 'pledged'
    order by id
    """)

  ids = waiting.map(pledge => pledge.id)
  lines = tx.all<PledgedLine>(
    "select * from {access.lines_for_staff(staff)} where pledge_id = any({ids})"
  )
  Plan(runs.quotes_of(edit tx, run_id), waiting, lines)
}

data Forecast is Json { is_viable: Bool, awaiting_deposit: Int, parts: List<PartForecast> }

fn show_forecast(staff: Staff<Text>, edit tx: Tx, id: Int) -> Forecast {
  plan = plan_for(staff, edit tx, runs.find(edit tx, id))
  Forecast {
    is_viable: plan.decision.is_viable(),
    awaiting_deposit: plan.waiting.count(pledge => not pledge.funds.has_deposit()),
    parts: forecast_parts(edit tx, id, plan),
  }
}

fn forecast_parts(edit tx: Tx, run_id: Int, plan: Plan) -> List<PartForecast> {
  runs.parts_of(edit tx, run_id).map(part => plan.forecast_of(part.id.value))
}

// Each part's run size, in the forecast's order.
type RunSizes = Text
  where it.split(',').all(size => not size.is_empty() and size.bytes.all(byte => byte.is_digit())),
    "must be whole numbers from 0, with commas between"

// An empty `run_sizes` is refused, since taking it as left out would start the run unchecked.
data Expected { run_sizes: RunSizes? = none }
Expected is http.Query { null_is_none = false }

// A number that's too large to read matches no part.
fn matches(run_sizes: RunSizes, parts: [PartForecast]) -> Bool {
  run_sizes.split(',').map(size => size.to_int()) == parts.map(part => some(part.run_size))
}

fn commit_run(staff: Staff<Text>, edit tx: Tx, id: Int, expected: Expected) -> RunView {
  locked = access.lock_run(edit tx, id)
  plan = plan_for(staff, edit tx, locked.run)
  if expected.run_sizes is some(sizes) and not matches(sizes, forecast_parts(edit tx, id, plan)) {
    fail error.conflict("Those aren't the run sizes that would be made.", code: "forecast_changed")
  }

  if not plan.decision.is_viable() {
    fail error.conflict(
      "No part has enough buyers at a price that they accept.",
      code: "not_viable",
    )
  }

  for part_id, terms in plan.decision.terms {
    tx.must_change("""
      update {access.parts_to_change(staff, locked)}
      set run_size = {terms.quantity}, unit_price = {terms.unit_price} where id = {part_id}
      """)
    tx.must_change("""
      update {access.lines_to_change(staff, locked)} set unit_price = {terms.unit_price}
      where part_id = {part_id} and pledge_id = any({plan.buyers_of(part_id)})
      """)
  }

  for at, settled in plan.settled() {
    tx.save(access.pledges_to_change(staff, locked), plan.waiting[at], settled)
  }

  tx.must_change("update {access.runs_for_staff(staff)} set status = 'started' where id = {id}")
  runs.view(edit tx, id)
}

// A run that has started can still be canceled, as when the maker backs out, until someone has been
// given a piece.
fn cancel_run(staff: Staff<Text>, edit tx: Tx, id: Int) -> RunView {
  locked = access.lock_run(edit tx, id)
  if locked.run.status == :canceled {
    fail error.conflict("This run has already been canceled.", code: "already_canceled")
  }

  if locked.run.status == :closed {
    fail error.conflict("This run has been closed.", code: "already_closed")
  }

  parts = runs.parts_of(edit tx, id)
  if parts.any(part => part.progress.good > 0) {
    fail error.conflict("Some of this run's orders have been filled.", code: "already_filling")
  }

  rows = access.pledges_to_change(staff, locked)
  live = tx.all<Pledge>(
    "select * from {rows} where run_id = {id} and status in ('pledged', 'ordered') order by id"
  )
  for pledge in live { tx.save(rows, pledge, pledge.ended(:canceled)) }

  tx.execute("""
    update {access.lines_to_change(staff, locked)} set unit_price = null
    where part_id = any({parts.map(part => part.id.value)}) and {is_committed}
    """)
  tx.must_change("""
    update {access.parts_to_change(staff, locked)} set run_size = 0, unit_price = null, remakes = 0
    where run_id = {id}
    """)
  tx.must_change("update {access.runs_for_staff(staff)} set status = 'canceled' where id = {id}")
  runs.view(edit tx, id)
}

fn close_run(staff: Staff<Text>, edit tx: Tx, id: Int) -> RunView {
  locked = access.lock_run(edit tx, id)
  runs.check_started(locked.run)

  parts = runs.parts_of(edit tx, id)
  rows = access.pledges_to_change(staff, locked)
  ordered =
    tx.all<Pledge>("select * from {rows} where run_id = {id} and status = 'ordered' order by id")
  lines = tx.all<CommittedLine>("""
    select * from {access.lines_for_staff(staff)}
    where part_id = any({parts.map(part => part.id.value)}) and {is_committed}
    """)
    .group_by(line => line.pledge_id)

  orders = ordered.map(pledge => lines[pledge.id])
  dealt = dealing.deal(Map.of(parts, part => (part.id.value, part.progress.good)), orders)
  for part in parts { close_part(staff, locked, edit tx, part, orders, dealt) }
  for at, pledge in ordered { tx.save(rows, pledge, dealing.settle(pledge, dealt[at])) }

  // The database goes by these to check the dealing, since a shipment may be voided afterward.
  tx.execute("""
    update {access.lines_to_change(staff, locked)} set shipped_at_close = shipped
    where part_id = any({parts.map(part => part.id.value)}) and shipped > 0
    """)
  tx.must_change("update {access.runs_for_staff(staff)} set status = 'closed' where id = {id}")
  runs.view(edit tx, id)
}

// `dealt` has the same lines as `orders`, filled as the close leaves them.
fn close_part(
  staff: Staff<Text>,
  locked: Locked,
  edit tx: Tx,
  part: Part,
  orders: [List<CommittedLine>],
  dealt: [List<CommittedLine>],
) {
  var fills = List<Fill>(), taken = 0
  for at, order in dealt {
    i = order.find_where(line => line.part_id == part.id.value) else continue
    taken += order[i].filled
    pieces = order[i].filled - orders[at][i].filled
    if pieces != 0 { fills.push(Fill { pledge_id: order[i].pledge_id, pieces }) }
  }

  batches.save_fills(staff, locked, edit tx, part.id.value, fills)
  progress = part.progress.closed(taken)
  tx.save(access.parts_to_change(staff, locked), part, Part { ..part, progress })
}
