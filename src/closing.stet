// The restorer closes a run that has started, when no more pieces will come. Each order is then
// billed for just the pieces that it gets.
import server/db { Tx }
import server/http { Staff }
import server/verbs { Verbs }
import ./access { Locked, Part }
import ./batches { Fill }
import ./dealing
import ./orders { CommittedLine, is_committed }
import ./pledges { Pledge }
import ./runs { RunView }

pub fn add_routes(edit router: http.Router<Text>) {
  // Dealing out the largest run can take longer than a request is usually allowed.
  router.with(http.Options { cpu: 5s }, group => group.change("POST /runs/:id/close", close_run))
}

fn close_run(staff: Staff<Text>, edit tx: Tx, id: Int) -> RunView {
  locked = access.lock_run(edit tx, id)
  runs.check_started(locked.run)

  parts = runs.parts_of(edit tx, id)
  rows = access.pledges_to_change(staff, locked)
  ordered =
    tx.all<Pledge>("select * from {rows} where run_id = {id} and status = 'ordered' order by id")
  lines = tx.all<CommittedLine>("""
    select * from {access.lines_for_staff(staff)}
    where part_id = any({parts.map(part => part.id.value)}) and {is_committed}
    """)
    .group_by(line => line.pledge_id)

  orders = ordered.map(pledge => lines[pledge.id])
  dealt = dealing.deal(Map.of(parts, part => (part.id.value, part.progress.good)), orders)
  for part in parts { close_part(staff, locked, edit tx, part, orders, dealt) }
  for at, pledge in ordered {
    tx.save(rows, pledge, dealing.order_after_close(pledge, dealt[at]))
  }

  // The database goes by these to check the dealing, since a shipment may be voided afterward.
  tx.execute("""
    update {access.lines_to_change(staff, locked)} set shipped_at_close = shipped
    where part_id = any({parts.map(part => part.id.value)}) and shipped > 0
    """)
  tx.must_change("update {access.runs_for_staff(staff)} set status = 'closed' where id = {id}")
  runs.view(edit tx, id)
}

// `dealt` has the same lines as `orders`, filled as the close leaves them.
fn close_part(
  staff: Staff<Text>,
  locked: Locked,
  edit tx: Tx,
  part: Part,
  orders: [List<CommittedLine>],
  dealt: [List<CommittedLine>],
) {
  var fills = List<Fill>(), taken = 0
  for at, order in dealt {
    i = order.find_where(line => line.part_id == part.id.value) else continue
    taken += order[i].filled
    pieces = order[i].filled - orders[at][i].filled
    if pieces != 0 { fills.push(Fill { pledge_id: order[i].pledge_id, pieces }) }
  }

  batches.save_fills(staff, locked, edit tx, part.id.value, fills)
  progress = part.progress.closed(taken)
  tx.save(access.parts_to_change(staff, locked), part, Part { ..part, progress })
}
