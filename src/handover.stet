// The restorer hands an order to another account, as when its collector has sold the machine.
import error
import json { Json }
import server/db { Tx }
import server/http { Staff }
import server/verbs { Verbs }
import ./access
import ./pledges { AddressedPledge, Pledge, Summary }

pub fn add_routes(edit router: http.Router<Text>) {
  router.change("POST /pledges/:id/handover", record_handover)
}

data Handover is Json { collector_id: Int }

fn record_handover(staff: Staff<Text>, edit tx: Tx, id: Int, handover: Handover) -> Summary {
  locked = access.lock_run_of_pledge(edit tx, access.pledges_for_staff(staff), id)
  accounts = access.accounts_for_staff(staff)
  if tx.one<Int>("select id from {accounts} where id = {handover.collector_id}") is none {
    fail error.bad_request("There's no such account.", code: "unknown_account")
  }

  rows = access.pledges_to_change(staff, locked)
  before = error.found(tx.find<AddressedPledge>(rows, id))
  after = handed_to(before, handover.collector_id)
    else fail error.conflict("Only an order can be handed over.", code: "not_ordered")
  tx.save(rows, before, after)
  after.pledge.summary()
}

// Returns none if the pledge isn't an order.
fn handed_to(order: AddressedPledge, collector_id: Int) -> AddressedPledge? {
  claim (result is not none) == (order.pledge.status == :ordered)

  // It keeps its run, its status, every cent, and the id that gives it its lines and its place.
  claim if result is some(after) { after.pledge == Pledge { ..order.pledge, collector_id } }

  // Nobody is left with another's address, and a collector who keeps the order keeps theirs.
  claim if result is some(after) {
    after.address
      == if after.pledge.collector_id == order.pledge.collector_id { order.address } else { none }
  }

  if order.pledge.status != :ordered { return none }
  if order.pledge.collector_id == collector_id { return order }
  AddressedPledge { pledge: Pledge { ..order.pledge, collector_id }, address: none }
}
