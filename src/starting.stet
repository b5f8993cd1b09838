// The restorer watches an open run's forecast, and starts it once it's viable. That makes orders of
// its pledges.
import error
import json { Json }
import server/db { Tx }
import server/http { Staff }
import server/verbs { Verbs }
import ./access
import ./decision { PledgedLine }
import ./plan { PartForecast, Plan }
import ./pledges { Pledge }
import ./runs { RunView }

pub fn add_routes(edit router: http.Router<Text>) {
  // Deciding the largest run can take longer than a request is usually allowed.
  router.with(http.Options { cpu: 5s }, group => {
    group.query("GET /runs/:id/forecast", show_forecast)
    group.change("POST /runs/:id/start", start_run)
  })
}

fn plan_for(staff: Staff<Text>, edit tx: Tx, run_id: Int) -> Plan {
  waiting = tx.all<Pledge>("""
    select * from {access.pledges_for_staff(staff)} where run_id = {run_id} and status = 'pledged'
    order by id
    """)

  ids = waiting.map(pledge => pledge.id)
  lines = tx.all<PledgedLine>(
    "select * from {access.lines_for_staff(staff)} where pledge_id = any({ids})"
  )
  Plan(runs.quotes_of(edit tx, run_id), waiting, lines)
}

data Forecast is Json { is_viable: Bool, awaiting_deposit: Int, parts: List<PartForecast> }

fn show_forecast(staff: Staff<Text>, edit tx: Tx, id: Int) -> Forecast {
  runs.check_open(runs.find(edit tx, id))
  plan = plan_for(staff, edit tx, id)
  Forecast {
    is_viable: plan.decision.is_viable(),
    awaiting_deposit: plan.waiting.count(pledge => not pledge.funds.has_deposit()),
    parts: forecast_parts(edit tx, id, plan),
  }
}

fn forecast_parts(edit tx: Tx, run_id: Int, plan: Plan) -> List<PartForecast> {
  runs.parts_of(edit tx, run_id).map(part => plan.forecast_of(part.id.value))
}

// Each part's run size, in the forecast's order.
type RunSizes = Text
  where it.split(',').all(size => not size.is_empty() and size.bytes.all(byte => byte.is_digit())),
    "must be whole numbers from 0, with commas between"

// An empty `run_sizes` is refused, since taking it as left out would start the run unchecked.
data Expected { run_sizes: RunSizes? = none }
Expected is http.Query { null_is_none = false }

// A number that's too large to read matches no part.
fn matches(run_sizes: RunSizes, parts: [PartForecast]) -> Bool {
  run_sizes.split(',').map(size => size.to_int()) == parts.map(part => some(part.run_size))
}

fn start_run(staff: Staff<Text>, edit tx: Tx, id: Int, expected: Expected) -> RunView {
  locked = access.lock_run(edit tx, id)
  runs.check_open(locked.run)
  plan = plan_for(staff, edit tx, id)
  if expected.run_sizes is some(sizes) and not matches(sizes, forecast_parts(edit tx, id, plan)) {
    fail error.conflict("Those aren't the run sizes that would be made.", code: "forecast_changed")
  }

  if not plan.decision.is_viable() {
    fail error.conflict(
      "No part has enough buyers at a price that they accept.",
      code: "not_viable",
    )
  }

  for part_id, terms in plan.decision.terms {
    tx.must_change("""
      update {access.parts_to_change(staff, locked)}
      set run_size = {terms.quantity}, unit_price = {terms.unit_price} where id = {part_id}
      """)
    tx.must_change("""
      update {access.lines_to_change(staff, locked)} set unit_price = {terms.unit_price}
      where part_id = {part_id} and pledge_id = any({plan.buyers_of(part_id)})
      """)
  }

  for at, pledge in plan.pledges_after_start() {
    tx.save(access.pledges_to_change(staff, locked), plan.waiting[at], pledge)
  }

  tx.must_change("update {access.runs_for_staff(staff)} set status = 'started' where id = {id}")
  runs.view(edit tx, id)
}
