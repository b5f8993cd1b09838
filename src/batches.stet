// The restorer records each batch that the maker delivers, and its good pieces fill the orders.
import error
import json { Json }
import sql { Row }
import server/db { Page, Tx }
import server/http { Created, Staff }
import server/verbs { Verbs }
import ./access { Locked, Part }
import ./filling { Batch, Pieces }
import ./runs { Paging }

pub fn add_routes(edit router: http.Router<Text>) {
  // Two batches may be alike, so only a key can tell a retry from a second one.
  router.change("POST /parts/:part_id/batches", add_batch, key: :required)
  router.query("GET /parts/:part_id/batches", list_batches)
}

data PartBatch is Row { part_id: Int, batch: Batch }

// The pieces of one batch that go to one order.
data Fill { pledge_id: Int, pieces: Int }

data Delivered is Json { fills: List<Fill>, to_come: Int, remakes: Int, spare: Int }

fn add_batch(staff: Staff<Text>, edit tx: Tx, part_id: Int, batch: Batch) -> Created<Delivered> {
  if batch.good == 0 and batch.rejected == 0 {
    fail error.bad_request("A batch has at least one piece.", code: "empty_batch")
  }

  locked = access.lock_run_of_part(edit tx, part_id)
  part = error.found(tx.find<Part>(access.parts(), part_id))
  if part.unit_price is none {
    fail error.conflict("This part isn't being made.", code: "not_being_made")
  }

  progress = part.progress.after(batch)
    else fail error.conflict("That's too many pieces to count.", code: "too_many_pieces")
  tx.insert(access.batches_to_change(staff, locked), PartBatch { part_id, batch })
  tx.save(access.parts_to_change(staff, locked), part, Part { ..part, progress })
  Created(Delivered {
    fills: fill_orders(staff, locked, edit tx, part_id, batch.good),
    to_come: progress.to_come(),
    remakes: progress.remakes,
    spare: progress.spare(),
  })
}

data Unfilled is Row { pledge_id: Int, need: Pieces }

fn fill_orders(
  staff: Staff<Text>,
  locked: Locked,
  edit tx: Tx,
  part_id: Int,
  good: Pieces,
) -> List<Fill> {
  lines = access.lines_to_change(staff, locked)
  queue = tx.all<Unfilled>("""
    select pledge_id, quantity - filled as need from {lines}
    where part_id = {part_id} and unit_price is not null and filled < quantity order by pledge_id
    """)

  var fills = List<Fill>()
  for place, pieces in filling.share_out(queue.map(order => order.need), good) {
    if pieces == 0 { continue }
    pledge_id = queue[place].pledge_id
    tx.must_change("""
      update {lines} set filled = filled + {pieces}
      where pledge_id = {pledge_id} and part_id = {part_id}
      """)
    fills.push(Fill { pledge_id, pieces })
  }

  fills
}

data BatchView is Json, Row {
  id: Int,
  good: Int,
  rejected: Int,
  is_remake: Bool,
  received_at: Moment,
}

fn list_batches(staff: Staff<Text>, edit tx: Tx, part_id: Int, paging: Paging) -> Page<BatchView> {
  _ = error.found(tx.find<Part>(access.parts(), part_id))
  tx.page<BatchView>(
    access.batches_for_staff(staff).where("part_id = {part_id}"),
    "id",
    paging.page(),
  )
}
