// The restorer records each batch that the maker delivers, and its good pieces fill the orders.
// One that was a mistake is voided.
import error
import json { Json }
import sql { Row }
import server/db { Page, Tx }
import server/http { Created, Staff }
import server/verbs { Verbs }
import ./access { Locked, Part }
import ./filling { Batch, Need, Pieces }
import ./orders { is_committed }
import ./paging { Paging }
import ./runs

pub fn add_routes(edit router: http.Router<Text>) {
  // Two batches may be alike, so only a key can tell a retry from a second one.
  router.change("POST /parts/:part_id/batches", add_batch, key: :required)
  router.change("POST /parts/:part_id/batches/:batch_id/void", void_batch)
  router.query("GET /parts/:part_id/batches", list_batches)
}

data PartBatch is Row { part_id: Int, batch: Batch }

// The pieces of one part that an order gains. They're negative if it loses some.
pub data Fill { pledge_id: Int, pieces: Int }

data Delivered is Json { fills: List<Fill>, to_come: Int, remakes: Int, spare: Int }

fn add_batch(staff: Staff<Text>, edit tx: Tx, part_id: Int, batch: Batch) -> Created<Delivered> {
  if batch.good == 0 and batch.rejected == 0 {
    fail error.bad_request("A batch has at least one piece.", code: "empty_batch")
  }

  locked = access.lock_run_of_part(edit tx, part_id)
  part = error.found(tx.find<Part>(access.parts(), part_id))
  if locked.run.status != :started or part.unit_price is none {
    fail error.conflict("This part isn't being made.", code: "not_being_made")
  }

  progress = part.progress.after(batch)
    else fail error.conflict("That's too many pieces to count.", code: "too_many_pieces")
  tx.insert(access.batches_to_change(staff, locked), PartBatch { part_id, batch })
  tx.save(access.parts_to_change(staff, locked), part, Part { ..part, progress })
  Created(Delivered {
    fills: fill_orders(staff, locked, edit tx, part_id, progress.good),
    to_come: progress.to_come(),
    remakes: progress.remakes,
    spare: progress.spare(),
  })
}

data Voided is Json { to_come: Int, remakes: Int, spare: Int }

fn void_batch(staff: Staff<Text>, edit tx: Tx, part_id: Int, batch_id: Int) -> Voided {
  locked = access.lock_run_of_part(edit tx, part_id)
  batches = access.batches_to_change(staff, locked).where("part_id = {part_id}")
  is_void = error.found(tx.one<Bool>("select is_void from {batches} where id = {batch_id}"))
  runs.check_started(locked.run)
  if is_void {
    fail error.conflict("This batch is already void.", code: "already_void")
  }

  tx.must_change("update {batches} set is_void = true where id = {batch_id}")

  // The remakes depend on the order of the batches, so one can't just be subtracted.
  part = error.found(tx.find<Part>(access.parts(), part_id))
  others = tx.all<Batch>("select * from {batches} where not is_void order by id")
  progress = filling.progress_after(part.progress.run_size, others)
    else panic("they were counted before, with one more")
  tx.save(access.parts_to_change(staff, locked), part, Part { ..part, progress })
  _ = fill_orders(staff, locked, edit tx, part_id, progress.good)
  Voided { to_come: progress.to_come(), remakes: progress.remakes, spare: progress.spare() }
}

data Queued is Row { pledge_id: Int, need: Need, filled: Pieces }

// Shares out all of the part's good pieces, and returns what each order gained or lost. It
// fails if they're fewer than have been shipped, as they may be after a batch's void.
pub fn fill_orders(
  staff: Staff<Text>,
  locked: Locked,
  edit tx: Tx,
  part_id: Int,
  good: Pieces,
) -> List<Fill> {
  queue = tx.all<Queued>("""
    select * from {access.lines_for_staff(staff)}
    where part_id = {part_id} and {is_committed} order by pledge_id
    """)

  shares = filling.share_out(queue.map(order => order.need), good) else fail error.conflict(
    "That would leave fewer good pieces than have been shipped.",
    code: "already_shipped",
  )

  var fills = List<Fill>()
  for place, share in shares {
    Queued { pledge_id, filled, .. } = queue[place]
    if share != filled { fills.push(Fill { pledge_id, pieces: share - filled }) }
  }

  save_fills(staff, locked, edit tx, part_id, fills)
  fills
}

// This is one statement, since a part may have thousands of orders.
pub fn save_fills(staff: Staff<Text>, locked: Locked, edit tx: Tx, part_id: Int, fills: [Fill]) {
  (ids, pieces) = (fills.map(fill => fill.pledge_id), fills.map(fill => fill.pieces))
  tx.execute("""
    update {access.lines_to_change(staff, locked)}
    set filled = filled + ({pieces}::int8[])[array_position({ids}::int8[], pledge_id)]
    where part_id = {part_id} and pledge_id = any({ids})
    """)
}

data BatchView is Json, Row {
  id: Int,
  good: Int,
  rejected: Int,
  is_remake: Bool,
  is_void: Bool,
  received_at: Moment,
}

fn list_batches(staff: Staff<Text>, edit tx: Tx, part_id: Int, paging: Paging) -> Page<BatchView> {
  _ = error.found(tx.find<Part>(access.parts(), part_id))
  tx.page<BatchView>(
    access.batches_for_staff(staff).where("part_id = {part_id}"),
    "id",
    paging.page(),
  )
}
