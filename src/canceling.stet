// The restorer cancels a run that won't be made, and all of its money is then owed back.
import error
import server/db { Tx }
import server/http { Staff }
import server/verbs { Verbs }
import ./access
import ./orders { is_committed }
import ./pledges { Pledge }
import ./runs { RunView }

pub fn add_routes(edit router: http.Router<Text>) {
  router.change("POST /runs/:id/cancel", cancel_run)
}

// A run that has started can still be canceled, as when the maker backs out, until someone has been
// given a piece.
fn cancel_run(staff: Staff<Text>, edit tx: Tx, id: Int) -> RunView {
  locked = access.lock_run(edit tx, id)
  if locked.run.status == :canceled {
    fail error.conflict("This run has already been canceled.", code: "already_canceled")
  }

  if locked.run.status == :closed {
    fail error.conflict("This run has been closed.", code: "already_closed")
  }

  parts = runs.parts_of(edit tx, id)
  if parts.any(part => part.progress.good > 0) {
    fail error.conflict("Some of this run's orders have been filled.", code: "already_filling")
  }

  rows = access.pledges_to_change(staff, locked)
  live = tx.all<Pledge>(
    "select * from {rows} where run_id = {id} and status in ('pledged', 'ordered') order by id"
  )
  for pledge in live { tx.save(rows, pledge, pledge.ended(:canceled)) }

  tx.execute("""
    update {access.lines_to_change(staff, locked)} set unit_price = null
    where part_id = any({parts.map(part => part.id.value)}) and {is_committed}
    """)
  tx.must_change("""
    update {access.parts_to_change(staff, locked)} set run_size = 0, unit_price = null, remakes = 0
    where run_id = {id}
    """)
  tx.must_change("update {access.runs_for_staff(staff)} set status = 'canceled' where id = {id}")
  runs.view(edit tx, id)
}
